// The studio's settings, for admins.
import editing { Draft }
import text_search
import widgets/combobox { Combobox }
import widgets/toasts
import ../../share/opening { Weekday, Weekdays }
import ../../src/studio_settings
import ./layout { Field, Shell }

view SettingsScreen() at "/settings" in Shell {
  live saved = await Server.studio_settings.current()
  live zones = await Server.studio_settings.time_zones()
  live weekdays = await Server.studio_settings.opening_days()
  var draft = Draft.of(@saved)
  live typed_zone = @draft.time_zone.text()

  <title>"Settings"</title>
  <h1>"Settings"</h1>
  <form
    class="card short-form"
    edits={edit @draft}
    key="studio"
    on.submit={
      await Server.studio_settings.update(form)
      toasts.show("The settings are saved.", kind: :success)
    }
  >
    <hgroup>
      <h2>"Time to finish"</h2>
      <p class="muted">
        "The fewest open days that a departing member gets once a piece is out of the kiln. Anyone who has already given a leaving date keeps the numbers that they had."
      </p>
    </hgroup>
    <div class="field-pair">
      <Field label="Days for glazing" type="number" value={edit @draft.glazing_days}/>
      <Field label="Days for collecting" type="number" value={edit @draft.collecting_days}/>
    </div>
    <hgroup>
      <h2>"Time zone"</h2>
      <p class="muted">"A day ends at midnight here. Type a city to search."</p>
    </hgroup>
    <div>
      <Combobox
        aria-label="Time zone"
        form-part={edit @draft.time_zone}
        text={@typed_zone}
        options={@zones.filter(zone => text_search.contains(zone.replace("_", " "), @typed_zone))}
        on.input={@draft.time_zone.set(value)}
        on.pick={@draft.time_zone.set(value)}
      >
        view row(zone) { {zone} }
      </Combobox>
    </div>
    <footer><button class="primary">"Save"</button></footer>
  </form>
  <OpeningDaysForm saved={@weekdays}/>
}

view OpeningDaysForm(saved: Weekdays) {
  var draft = Draft.of(saved)

  <form
    class="card short-form"
    edits={edit @draft}
    key="opening-days"
    on.submit={
      await Server.studio_settings.set_opening_days(form)
      toasts.show("The opening days are saved.", kind: :success)
    }
  >
    <hgroup>
      <h2>"Opening days"</h2>
      <p class="muted">
        "Only these count for glazing and collecting. A change applies to everyone from tomorrow, and members whose plans change are told."
      </p>
    </hgroup>
    <div class="weekdays" role="group" aria-label="Opening days">
      for weekday in Weekday.all {
        <label>
          <input type="checkbox" value={weekday.name} checked={edit @draft}/> {weekday.title}
        </label>
      }
    </div>
    <footer><button>"Save the opening days"</button></footer>
  </form>
}
