import server/scenarios { anonymous, kill, start }
import ../share/days { date_of }
import ./account { joined, signed_in }
import ./helpers { march, own_id, piece_named, record_piece, shelf_of, take_off_piece }
import ./main { play }
import ./shelves

with scenarios

test "a piece is only marked glazed between its firings, and that can be undone" {
  play(() => {
    ann = joined("ann")
    glazing = Server.pieces.mark_glazed(own_id(ann), record_piece(ann, "Raw", :raw))
    expect ann.send(glazing) fails e and e.message == "That piece hasn't had its first firing yet."

    mug = record_piece(ann, "Mug", :bisqued)
    ann.send(Server.pieces.mark_glazed(own_id(ann), mug))
    expect piece_named(ann, "Mug").shown.stage is :glazed
    expect ann.send(Server.pieces.mark_glazed(own_id(ann), mug)) fails e
      and e.message == "That piece is already glazed."
    ann.send(Server.pieces.mark_unglazed(own_id(ann), mug))
    expect piece_named(ann, "Mug").shown.stage is :bisqued

    undoing = Server.pieces.mark_unglazed(own_id(ann), record_piece(ann, "Done", :finished))
    expect ann.send(undoing) fails e and e.message.contains("already had its second firing")
  })
}

test "a piece can't be begun tomorrow" {
  play(() => {
    expect record_piece(joined("ann"), "Mug", :raw, begun_on: march(2)) fails e
      and e.message == "Record a piece once you've begun it."
  })
}

test "a piece that's taken off can be put back, once" {
  play(() => {
    ann = joined("ann")
    (_, mug) = (record_piece(ann, "Bowl", :raw), record_piece(ann, "Mug", :finished))
    expect take_off_piece(ann, "Mug", :left_behind) fails e and e.kind is :invalid
    take_off_piece(ann, "Mug", :collected)
    expect shelf_of(ann).pieces.map(it => it.shown.description.name) == ["Bowl"]
    expect shelf_of(ann).past.map(it => (it.outcome, it.on)) == [(Outcome.collected, march(1))]

    ann.send(Server.pieces.put_back(own_id(ann), mug))
    expect ann.send(Server.pieces.put_back(own_id(ann), mug)) fails e and e.kind is :not_found
    expect shelf_of(ann).pieces.size == 2 and shelf_of(ann).past.is_empty()
  })
}

test "a piece isn't taken off from a screen that shows it at an earlier stage" {
  play(() => {
    ann = joined("ann")
    mug = record_piece(ann, "Mug", :bisqued)
    seen = Seen.of(piece_named(ann, "Mug").shown)
    ann.send(Server.pieces.mark_glazed(own_id(ann), mug))
    expect signed_in("admin").send(Server.pieces.take_off(own_id(ann), seen, :discarded)) fails e
      and e.code == "changed_elsewhere"
  })
}

test "a piece is recorded once, even if it's sent again after the server is killed" {
  play(() => {
    ann = joined("ann")
    same_call = ann.with_header("idempotency-key", "first-mug")
    recording =
      Server.pieces.record(own_id(ann), Description { name: "Mug" }, :raw, date_of(march(1)))
    _ = same_call.send(recording)
    kill()
    start([])
    _ = same_call.send(recording)
    expect shelf_of(ann).pieces.size == 1
  })
}

test "only its owner and staff can open a shelf or touch its pieces" {
  play(() => {
    (ann, bo, sam) = (joined("ann"), joined("bo"), signed_in("admin"))
    glazing = Server.pieces.mark_glazed(own_id(ann), record_piece(ann, "Mug", :bisqued))
    opening = Server.shelves.one(own_id(ann))
    expect bo.send(opening) fails e and e.kind is :not_found
    expect bo.send(glazing) fails e and e.kind is :not_found
    expect anonymous().send(opening) fails e and e.kind is :signed_out

    sam.send(glazing)
    expect sam.send(opening).pieces[0].shown.stage is :glazed
    expect sam.send(Server.shelves.one("nobody")) fails e and e.kind is :not_found
  })
}

test "a full shelf takes no more pieces" {
  var shelf = Shelf {}
  mug = Piece { id: "", description: Description { name: "Mug" }, begun_on: 0, progress: :raw(0) }
  for i in 0..200 {
    check_has_room(shelf)
    shelf.add(Piece { ..mug, id: "{i}" })
  }

  expect check_has_room(shelf) fails e and e.message.starts_with("A shelf holds 200 pieces.")
}
