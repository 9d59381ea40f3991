// One piece on a shelf, with its steps and what can be done to it.
import calls
import icons { Icon }
import widgets/menus { Menu, MenuItem }
import widgets/toasts
import ../../share/days { Day, date_text }
import ../../share/opening { Calendar }
import ../../share/pottery { Outcome }
import ../../src/pieces
import ../../src/shelves { PlannedPiece }
import ./piece_forms { EditPieceDialog }
import ./pot { Pot }
import ./steps { Steps }

pub view PieceCard(
  owner_id: Text,
  piece: PlannedPiece,
  today: Day,
  calendar: Calendar,
  on.add_more,
) {
  live id = piece.shown.id
  live stage = piece.shown.stage
  live description = piece.shown.description
  live name = @description.name
  live decision = calls.deciding_on(piece.shown)
  var is_editing = false

  fn take_off(outcome: Outcome) {
    (piece_id, text) = (copy @id, "{@name}: {outcome.title.lower_ascii()}")
    await Server.pieces.take_off(owner_id, @decision.seen, outcome)
    offer_undo(owner_id, piece_id, text)
  }

  <article class="card piece" aria-label={@name}>
    <header>
      <Pot shape={@description.shape} stage={@stage}/>
      <div class="piece-title">
        <h3>{@name}</h3>
        <small>
          "Begun {date_text(piece.begun_on, today)}"
          if not @description.note.is_blank() { " · {@description.note}" }
        </small>
      </div>
      <div class="row">
        if piece.may_mark_glazed {
          <button
            aria-label="Mark {@name} glazed"
            on.click={await Server.pieces.mark_glazed(owner_id, @id)}
          >
            <Icon name={icons.paintbrush}/>
            "Mark glazed"
          </button>
        }
        if @stage is :finished {
          <button aria-label="Mark {@name} collected" on.click={await take_off(:collected)}>
            <Icon name={icons.package_check}/>
            "Mark collected"
          </button>
        }
        <Menu class="ghost icon" aria-label="More for {@name}">
          view label() { <Icon name={icons.ellipsis}/> }
          <MenuItem on.click={@is_editing = true}>"Edit"</MenuItem>
          <MenuItem on.click={on.add_more()}>"Add more like this"</MenuItem>
          if @stage is :glazed {
            <MenuItem on.click={await Server.pieces.mark_unglazed(owner_id, @id)}>
              "It isn't glazed yet"
            </MenuItem>
          }
          if @stage is not :finished {
            <MenuItem on.click={await take_off(:collected)}>"Taken home unfinished"</MenuItem>
          }
          <MenuItem on.click={await take_off(:discarded)}>"Broken or recycled"</MenuItem>
        </Menu>
      </div>
    </header>
    if piece.plan.collecting is :not_earned {
      <p class="alert warning">
        "This was begun after the last day of membership, so it earns no extra days."
      </p>
    }
    <Steps plan={piece.plan} stage={@stage} today={today} calendar={calendar}/>
  </article>
  if @is_editing {
    <EditPieceDialog owner_id={owner_id} piece={piece.shown} on.close={@is_editing = false}/>
  }
}

// This is outside the card, which has gone by the time that Undo is pressed.
action offer_undo(owner_id: Text, id: Text, text: Text) {
  overlap if running

  if await toasts.show_with_button(text, "Undo") { await Server.pieces.put_back(owner_id, id) }
}
