// A shelf. Members open their own, and staff open anyone's.
import icons { Icon }
import ../../share/days { month_and_day }
import ../../src/pieces
import ../../src/shelves { ShelfView }
import ./calendar { ExtraDays }
import ./layout { Shell }
import ./leaving_panel { LeavingPanel }
import ./piece_card { PieceCard }
import ./piece_forms { RecordPieceDialog }
import ./pot { Pot }

view MyShelf() at "/shelf" in Shell {
  live shelf = await Server.shelves.one(none)

  <ShelfPage shelf={@shelf}/>
}

view MembersShelf(owner_id: Text) at "/shelves/{owner_id}" in Shell {
  live shelf = await Server.shelves.one(owner_id)

  <ShelfPage shelf={@shelf}/>
}

view ShelfPage(shelf: ShelfView) {
  live title = if shelf.is_mine { "My shelf" } else { "{shelf.owner_name}'s shelf" }
  var is_recording = false

  <title>{@title}</title>
  <header>
    <hgroup>
      <h1>{@title}</h1>
      <p>{shelf.pieces.size.with_noun("piece", "pieces")}</p>
    </hgroup>
    <button class="primary" on.click={@is_recording = true}>
      <Icon name={icons.plus}/>
      "Record a piece"
    </button>
  </header>
  if @is_recording {
    <RecordPieceDialog
      owner_id={shelf.owner_id}
      today={shelf.today}
      on.close={@is_recording = false}
    />
  }

  <LeavingPanel shelf={shelf}/>
  <div class="with-aside">
    <div class="stack">
      if shelf.pieces.is_empty() { <EmptyShelf/> }
      for piece in shelf.pieces key piece.shown.id {
        <PieceCard owner_id={shelf.owner_id} piece={piece} today={shelf.today}/>
      }
      if not shelf.past.is_empty() { <PastPieces shelf={shelf}/> }
    </div>
    <aside class="stack">
      if shelf.last_day is some(last_day) {
        <ExtraDays
          plans={shelf.pieces.map(piece => piece.plan)}
          last_day={last_day}
          today={shelf.today}
          clear_on={shelf.clear_on}
        />
      }
    </aside>
  </div>
}

view EmptyShelf() {
  <div class="empty">
    <div class="pot-row">
      <Pot shape={:vase} stage={:raw}/>
      <Pot shape={:bowl} stage={:bisqued}/>
      <Pot shape={:mug} stage={:finished}/>
    </div>
    <p>"Nothing is on this shelf. Record each piece, and its steps and dates appear here."</p>
  </div>
}

view PastPieces(shelf: ShelfView) {
  <details>
    <summary>"Off the shelf ({shelf.past.size})"</summary>
    <ul class="list small-pots past-pieces">
      for past in shelf.past key past.shown.id {
        name = past.shown.description.name
        <li>
          <Pot shape={past.shown.description.shape} stage={past.shown.stage}/>
          <div>{name} <small>"{past.outcome.title}, {month_and_day(past.on)}"</small></div>
          <button
            class="ghost small"
            aria-label="Put {name} back"
            on.click={await Server.pieces.put_back(shelf.owner_id, past.shown.id)}
          >
            "Put back"
          </button>
        </li>
      }
    </ul>
  </details>
}
