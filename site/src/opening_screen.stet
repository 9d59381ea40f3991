// The opening days, and the closures that aren't over.
import icons { Icon }
import widgets/dialog
import ../../share/days { Day, date_of, distance_text, range_text }
import ../../share/opening { weekdays_text }
import ../../src/account
import ../../src/closures { ListedClosure }
import ./layout { Field, FormButtons, FormDialog, Shell }

view OpeningScreen() at "/opening" in Shell {
  live me = await Server.account.me()
  live timetable = await Server.closures.timetable()
  var is_posting = false

  <title>"Opening days"</title>
  <header>
    <hgroup>
      <h1>"Opening days"</h1>
      <p>"The studio opens {weekdays_text(@timetable.weekdays)}."</p>
    </hgroup>
    if @me.is_staff {
      <button class="primary" on.click={@is_posting = true}>
        <Icon name={icons.plus}/>
        "Post a closure"
      </button>
    }
  </header>
  if @is_posting {
    <PostClosureDialog today={@timetable.today} on.close={@is_posting = false}/>
  }
  if @timetable.from_tomorrow != @timetable.weekdays {
    <p class="alert">"From tomorrow, it opens {weekdays_text(@timetable.from_tomorrow)}."</p>
  }

  <section>
    <h2>"Closures"</h2>
    if @timetable.closures.is_empty() { <p class="empty">"No closures are posted."</p> }
    <ul class="list closures">
      for closure in @timetable.closures {
        <ClosureRow closure={closure} today={@timetable.today} is_staff={@me.is_staff}/>
      }
    </ul>
  </section>
}

view ClosureRow(closure: ListedClosure, today: Day, is_staff: Bool) {
  live dates = range_text(closure.first, closure.last, today)
  live has_begun = closure.first <= today

  <li>
    <div>
      <h3>
        {@dates}
        <span class="muted">
          if @has_begun { " closed now" } else { " {distance_text(closure.first, today)}" }
        </span>
      </h3>
      if not closure.note.is_blank() { <small>{closure.note}</small> }
    </div>
    if is_staff and closure.last > today {
      <button
        aria-label="Call off the closure for {@dates}"
        on.click={
          question = if @has_begun {
            "End the closure for {@dates} after today?"
          } else {
            "Call off the closure for {@dates}?"
          }
          if await dialog.confirm(question, accept: "Call it off") {
            await Server.closures.call_off(closure.id)
          }
        }
      >
        "Call off"
      </button>
    }
  </li>
}

view PostClosureDialog(today: Day, on.close) {
  <FormDialog title="Post a closure" on.close={on.close()}>
    <form
      on.submit={
        await Server.closures.post(form)
        on.close()
      }
    >
      <p class="muted">
        "Anyone who has given a leaving date has these days made up, and is told if their plan changes."
      </p>
      <div class="field-pair">
        <Field label="First day" name="from" type="date" min="{date_of(today)}" required/>
        <Field label="Last day" name="until" type="date" min="{date_of(today)}" required/>
      </div>
      <Field label="Note (optional)" name="note" placeholder="Spring holiday" autocomplete="off"/>
      <FormButtons accept="Post" on.close={on.close()}/>
    </form>
  </FormDialog>
}
