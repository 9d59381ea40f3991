// A shelf. Members open their own, and staff open anyone's.
import icons { Icon }
import ../../share/days { date_text, day_text }
import ../../src/pieces { ShownPiece }
import ../../src/shelves { ShelfView }
import ./calendar { ExtraDays }
import ./closed_notice { ClosedNotice }
import ./layout { Shell }
import ./leaving_panel { LeavingPanel }
import ./piece_card { PieceCard }
import ./piece_forms { AddMoreDialog, RecordPieceDialog }
import ./pot { Pot }
import ./staff_tools { LabelButton, ReleaseButton, WelcomeBackButton }

view MyShelf() at "/shelf" in Shell {
  live shelf = await Server.shelves.one(none)

  <ShelfPage shelf={@shelf}/>
}

view MembersShelf(owner_id: Text) at "/shelves/{owner_id}" in Shell {
  live shelf = await Server.shelves.one(owner_id)

  <ShelfPage shelf={@shelf}/>
}

view ShelfPage(shelf: ShelfView) {
  // This dialog is outside the piece's card, so it can say so if the piece has left the shelf.
  var adding_like: ShownPiece? = none

  <ShelfHeader shelf={shelf}/>
  <ClosedNotice reopens_on={shelf.calendar.reopens_on(shelf.today)} today={shelf.today}/>
  if shelf.released_on is some(day) {
    <div class="banner">
      <Icon name={icons.archive}/>
      <p>
        <b>"This shelf was released on {day_text(day, shelf.today)}. "</b>
        "Staff can open it again for a returning member."
      </p>
      if shelf.may_manage { <WelcomeBackButton shelf={shelf}/> }
    </div>
  } else {
    <LeavingPanel shelf={shelf}/>
  }
  <div class="with-aside">
    <div class="stack">
      if shelf.pieces.is_empty() and shelf.released_on is none { <EmptyShelf/> }
      for piece in shelf.pieces key piece.shown.id {
        <PieceCard
          owner_id={shelf.owner_id}
          piece={piece}
          today={shelf.today}
          calendar={shelf.calendar}
          on.add_more={@adding_like = piece.shown}
        />
      }
      if not shelf.past.is_empty() { <PastPieces shelf={shelf}/> }
    </div>
    <aside class="stack">
      if shelf.last_day is some(last_day) and shelf.released_on is none {
        <ExtraDays
          plans={shelf.pieces.map(piece => piece.plan)}
          last_day={last_day}
          today={shelf.today}
          clear_on={shelf.clear_on}
          calendar={shelf.calendar}
        />
      }
      if not shelf.updates.is_empty() { <Updates shelf={shelf}/> }
    </aside>
  </div>
  if @adding_like is some(original) {
    <AddMoreDialog owner_id={shelf.owner_id} original={original} on.close={@adding_like = none}/>
  }
}

view ShelfHeader(shelf: ShelfView) {
  live title = if shelf.is_mine { "My shelf" } else { "{shelf.owner_name}'s shelf" }
  var is_recording = false

  <title>{@title}</title>
  <header>
    <hgroup>
      <h1>{@title}</h1>
      <p>
        if not shelf.label.is_blank() { "Shelf {shelf.label} · " }
        {shelf.pieces.size.with_noun("piece", "pieces")}
      </p>
    </hgroup>
    if shelf.released_on is none {
      if shelf.may_manage { <LabelButton shelf={shelf}/> }
      if shelf.to_release is some(shown) {
        <ReleaseButton shelf={shown} owner_name={shelf.owner_name}/>
      }
      <button class="primary" on.click={@is_recording = true}>
        <Icon name={icons.plus}/>
        "Record a piece"
      </button>
    }
  </header>
  if @is_recording {
    <RecordPieceDialog
      owner_id={shelf.owner_id}
      today={shelf.today}
      last_day={shelf.last_day}
      on.close={@is_recording = false}
    />
  }
}

view EmptyShelf() {
  <div class="empty">
    <div class="pot-row">
      <Pot shape={:vase} stage={:raw}/>
      <Pot shape={:bowl} stage={:bisqued}/>
      <Pot shape={:mug} stage={:finished}/>
    </div>
    <p>"Nothing is on this shelf. Record each piece, and its steps and dates appear here."</p>
  </div>
}

view PastPieces(shelf: ShelfView) {
  <details>
    <summary>"Off the shelf ({shelf.past.size})"</summary>
    <ul class="list small-pots past-pieces">
      for past in shelf.past key past.shown.id {
        name = past.shown.description.name
        <li>
          <Pot shape={past.shown.description.shape} stage={past.shown.stage}/>
          <div>{name} <small>"{past.outcome.title}, {date_text(past.on, shelf.today)}"</small></div>
          if past.may_put_back {
            <button
              class="ghost small"
              aria-label="Put {name} back"
              on.click={await Server.pieces.put_back(shelf.owner_id, past.shown.id)}
            >
              "Put back"
            </button>
          }
        </li>
      }
    </ul>
  </details>
}

view Updates(shelf: ShelfView) {
  <div class="card stack">
    <h2>"Updates"</h2>
    <ul class="updates" tabindex="0" aria-label="Updates">
      for i, update in shelf.updates key i {
        <li>
          <small>{date_text(update.on, shelf.today)}</small>
          <b>{update.headline}</b>
          for j, line in update.lines key j { <p>{line}</p> }
        </li>
      }
    </ul>
  </div>
}
