// The buttons that only staff have for a shelf.
import calls
import editing { Draft }
import icons { Icon }
import widgets/dialog
import widgets/toasts
import ../../src/departures
import ../../src/shelves { ShelfView }
import ../../src/upkeep { ShownShelf }
import ./layout { Field, FormButtons, FormDialog }

pub view ReleaseButton(shelf: ShownShelf, owner_name: Text) {
  live decision = calls.deciding_on(shelf)

  fn release() {
    names = shelf.pieces.map(piece => Text(piece.description.name))
    detail = if names.is_empty() {
      "It's empty, and can go to someone else."
    } else {
      "These will be recorded as left behind: {names.join(", ")}."
    }

    if await dialog.confirm("Release {owner_name}'s shelf?", detail: detail, accept: "Release") {
      await Server.upkeep.release(@decision.seen)
      toasts.show("{owner_name}'s shelf is released.", kind: :success)
    }
  }

  <button aria-label="Release {owner_name}'s shelf" on.click={await release()}>
    <Icon name={icons.archive}/>
    "Release shelf"
  </button>
}

pub view WelcomeBackButton(shelf: ShelfView) {
  live decision = calls.deciding_on(shelf.last_day)

  <button on.click={await Server.departures.stay(shelf.owner_id, @decision.seen)}>
    "Welcome {shelf.owner_name} back"
  </button>
}

pub view LabelButton(shelf: ShelfView) {
  var is_open = false

  <button class="ghost" on.click={@is_open = true}><Icon name={icons.tag}/>"Label"</button>
  if @is_open { <LabelDialog shelf={shelf} on.close={@is_open = false}/> }
}

view LabelDialog(shelf: ShelfView, on.close) {
  var draft = Draft.of(shelf.label)

  <FormDialog title="Which shelf is {shelf.owner_name}'s?" on.close={on.close()}>
    <form
      edits={edit @draft}
      key={shelf.owner_id}
      on.submit={
        await Server.upkeep.set_label(shelf.owner_id, form)
        on.close()
      }
    >
      <Field label="Shelf label" value={edit @draft} placeholder="B4" autocomplete="off"/>
      <FormButtons accept="Save" on.close={on.close()}/>
    </form>
  </FormDialog>
}
