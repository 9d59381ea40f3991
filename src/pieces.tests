import tasks
import server/scenarios { TestClient, anonymous, checkpoint }
import ../share/days { date_of }
import ../share/plan { between }
import ./account { joined, signed_in }
import ./helpers {
  adding_like, cancel_firing, change_settings, latest, leave_on, mail_to, march, marking_done,
  names_on_shelf, own_id, piece_named, post_firing, record_piece, restart_server, shelf_of,
  skip_days, take_off_piece, taking_off, wait_for_mail,
}
import ./main { play }
import ./shelves

with scenarios

test "a piece is only marked glazed between its firings, and that can be undone" {
  play(() => {
    ann = joined("ann")
    glazing = Server.pieces.mark_glazed(own_id(ann), record_piece(ann, "Raw", :raw))
    expect ann.send(glazing) fails e and e.message == "That piece hasn't had its first firing yet."

    mug = record_piece(ann, "Mug", :bisqued)
    ann.send(Server.pieces.mark_glazed(own_id(ann), mug))
    expect piece_named(ann, "Mug").shown.stage is :glazed
    expect ann.send(Server.pieces.mark_glazed(own_id(ann), mug)) fails e
      and e.message == "That piece is already glazed."
    ann.send(Server.pieces.mark_unglazed(own_id(ann), mug))
    expect piece_named(ann, "Mug").shown.stage is :bisqued

    undoing = Server.pieces.mark_unglazed(own_id(ann), record_piece(ann, "Done", :finished))
    expect ann.send(undoing) fails e and e.message.contains("already had its second firing")
  })
}

test "a piece can't be begun tomorrow" {
  play(() => {
    expect record_piece(joined("ann"), "Mug", :raw, begun_on: march(2)) fails e
      and e.message == "Record a piece once you've begun it."
  })
}

test "a piece that's taken off can be put back, once" {
  play(() => {
    ann = joined("ann")
    (_, mug) = (record_piece(ann, "Bowl", :raw), record_piece(ann, "Mug", :finished))
    expect take_off_piece(ann, "Mug", :left_behind) fails e and e.kind is :invalid
    take_off_piece(ann, "Mug", :collected)
    expect shelf_of(ann).pieces.map(it => it.shown.description.name) == ["Bowl"]
    expect shelf_of(ann).past.map(it => (it.outcome, it.on)) == [(Outcome.collected, march(1))]

    ann.send(Server.pieces.put_back(own_id(ann), mug))
    expect ann.send(Server.pieces.put_back(own_id(ann), mug)) fails e and e.kind is :not_found
    expect shelf_of(ann).pieces.size == 2 and shelf_of(ann).past.is_empty()
  })
}

test "a piece isn't taken off from a screen that shows it at an earlier stage" {
  play(() => {
    ann = joined("ann")
    mug = record_piece(ann, "Mug", :bisqued)
    discarding = taking_off(ann, "Mug", :discarded)
    ann.send(Server.pieces.mark_glazed(own_id(ann), mug))
    expect signed_in("admin").send(discarding) fails e and e.code == "changed_elsewhere"
  })
}

test "a piece is recorded once, even if it's sent again after the server is killed" {
  play(() => {
    ann = joined("ann")
    same_call = ann.with_header("idempotency-key", "first-mug")
    recording =
      Server.pieces.record(own_id(ann), Description { name: "Mug" }, :raw, date_of(march(1)))
    _ = same_call.send(recording)
    restart_server()
    _ = same_call.send(recording)
    expect shelf_of(ann).pieces.size == 1
  })
}

test "only its owner and staff can open a shelf or touch its pieces" {
  play(() => {
    (ann, bo, sam) = (joined("ann"), joined("bo"), signed_in("admin"))
    glazing = Server.pieces.mark_glazed(own_id(ann), record_piece(ann, "Mug", :bisqued))
    opening = Server.shelves.one(own_id(ann))
    expect bo.send(opening) fails e and e.kind is :not_found
    expect bo.send(glazing) fails e and e.kind is :not_found
    expect anonymous().send(opening) fails e and e.kind is :signed_out

    sam.send(glazing)
    expect sam.send(opening).pieces[0].shown.stage is :glazed
    expect sam.send(Server.shelves.one("nobody")) fails e and e.kind is :not_found
  })
}

test "a full shelf takes no more pieces" {
  var shelf = Shelf {}
  mug = Piece { id: "", description: Description { name: "Mug" }, begun_on: 0, progress: :raw(0) }
  for i in 0..200 {
    check_has_room(shelf)
    shelf.add(Piece { ..mug, id: "{i}" })
  }

  expect check_has_room(shelf) fails e and e.message.starts_with("A shelf holds 200 pieces.")
}

// ## Adding more like a piece

test "more like a piece have its note, start date and days, and are fired separately" {
  play(() => {
    (sam, ann) = (signed_in("admin"), joined("ann"))
    mug = Description { name: "Mug", note: "Speckled clay" }
    _ = ann.send(Server.pieces.record(own_id(ann), mug, :raw, date_of(march(1))))
    for day in [march(7), march(14)] { post_firing(sam, :bisque, day) }
    for day in [march(19), march(26)] { post_firing(sam, :glaze, day) }
    leave_on(ann, march(6))
    skip_days(2)
    ann.send(adding_like(ann, "Mug", 2))

    usual = (between(march(8), march(12)), between(march(20), march(26)))
    expect names_on_shelf(ann) == ["Mug", "Mug 2", "Mug 3"] and shelf_of(ann).clear_on == march(27)
    for piece in shelf_of(ann).pieces {
      expect piece.shown.description.note == "Speckled clay" and piece.begun_on == march(1)
      expect (piece.plan.glazing, piece.plan.collecting) == usual
    }

    skip_days(4)
    sam.send(marking_done(sam, march(7), left_out: [piece_named(ann, "Mug 3").shown.id]))
    later = (between(march(15), march(19)), between(march(27), march(33)))
    expect shelf_of(ann).pieces.map(it => (it.plan.glazing, it.plan.collecting))
      == [usual, usual, later]
    expect shelf_of(ann).clear_on == march(34)
  })
}

test "a piece that staff add gets its days from today, and its owner isn't told" {
  play(() => {
    (sam, ann) = (signed_in("admin"), joined("ann"))
    _ = record_piece(ann, "Vase", :finished)
    leave_on(ann, march(10))
    skip_days(7)
    since = checkpoint()
    sam.send(adding_like(ann, "Vase", 1))
    wait_for_mail()
    expect piece_named(ann, "Vase").plan.collecting == between(march(2), march(10))
    expect piece_named(ann, "Vase 2").plan.collecting == between(march(9), march(15))
    expect shelf_of(ann).clear_on == march(16)
    expect latest(ann) == "nothing" and mail_to("ann", since) == []
  })
}

test "a new piece gets nothing from a delay that the original had" {
  play(() => {
    (sam, ann) = (signed_in("admin"), joined("ann"))
    _ = record_piece(ann, "Mug", :raw)
    for day in [march(2), march(9)] { post_firing(sam, :bisque, day) }
    leave_on(ann, march(20))
    cancel_firing(sam, march(2))
    skip_days(2)
    ann.send(adding_like(ann, "Mug", 1))
    expect shelf_of(ann).pieces.map(it => it.plan.glazing)
      == [between(march(10), march(27)), between(march(10), march(20))]
  })
}

test "a new piece is like the original as it's now saved, and not as it was shown" {
  play(() => {
    ann = joined("ann")
    mug = record_piece(ann, "Mug", :bisqued, begun_on: march(-9))
    adding = adding_like(ann, "Mug", 1)
    jar = Description { name: "Jar", shape: :jar, note: "Lidded" }
    _ = ann.send(
      Server.pieces.describe(own_id(ann), mug, Edit.of(Description { name: "Mug" }, jar))
    )
    ann.send(Server.pieces.mark_glazed(own_id(ann), mug))
    ann.send(adding)

    added = piece_named(ann, "Jar 2")
    expect added.shown.description == Description { ..jar, name: "Jar 2" }
    expect added.shown.stage is :glazed and added.begun_on == march(-9)
  })
}

test "new pieces take the lowest numbers that are free on their own shelf" {
  play(() => {
    (ann, bo) = (joined("ann"), joined("bo"))
    for name in ["Bowl", "Bowl 3", "Bowl 4"] { _ = record_piece(ann, name, :raw) }
    take_off_piece(ann, "Bowl 4", :discarded)
    ann.send(adding_like(ann, "Bowl 3", 2))
    expect names_on_shelf(ann) == ["Bowl", "Bowl 3", "Bowl 2", "Bowl 4"]

    long = "abcdefghij".repeat(6)
    _ = (record_piece(bo, long, :raw), record_piece(bo, "Bowl", :raw))
    for name in [long[..], "Bowl"] { bo.send(adding_like(bo, name, 1)) }
    expect names_on_shelf(bo) == [long, "Bowl", "{long[..58]} 2", "Bowl 2"]
  })
}

// Gives an empty shelf this many mugs.
fn fill_shelf(member: TestClient, size: Int) {
  _ = record_piece(member, "Mug", :raw)
  for held in 1..size by 20 {
    member.send(adding_like(member, "Mug", min(20, size - held)))
  }
}

test "if they wouldn't all fit, none is added" {
  play(() => {
    ann = joined("ann")
    fill_shelf(ann, 197)
    expect ann.send(adding_like(ann, "Mug", 4)) fails e
      and e.message == "A shelf holds 200 pieces, so only 3 more would fit. None were added."
    expect shelf_of(ann).pieces.size == 197

    ann.send(adding_like(ann, "Mug", 3))
    expect ann.send(adding_like(ann, "Mug", 1)) fails e and e.message.contains("no more would fit")
    expect names_on_shelf(ann)[1..] == List.filled_by(199, i => "Mug {i + 2}")
  })
}

test "a full shelf refuses a piece that's put back or recorded, and more like one" {
  play(() => {
    ann = joined("ann")
    putting_back = Server.pieces.put_back(own_id(ann), record_piece(ann, "Bowl", :raw))
    take_off_piece(ann, "Bowl", :collected)
    fill_shelf(ann, 200)

    is_full = "A shelf holds 200 pieces. Take some off it first."
    expect ann.send(putting_back) fails e and e.message == is_full
    expect record_piece(ann, "Jar", :raw) fails e and e.message == is_full
    expect ann.send(adding_like(ann, "Mug", 1)) fails e
      and e.message == "A shelf holds 200 pieces, so no more would fit. None were added."
    expect shelf_of(ann).pieces.size == 200
    expect shelf_of(ann).past.map(it => it.shown.description.name) == ["Bowl"]
  })
}

test "none is added for a bad count, a stranger, or a piece that has left the shelf" {
  play(() => {
    (ann, bo) = (joined("ann"), joined("bo"))
    mug = record_piece(ann, "Mug", :finished)
    (adding, before) = (adding_like(ann, "Mug", 1), shelf_of(ann))
    for count in [0, 21] {
      body = "\{\"owner_id\":\"{own_id(ann)}\",\"id\":\"{mug}\",\"count\":{count}}"
      reply = ann.post("/_calls/pieces/add_like", body)
      expect reply.status() == 400 and reply.contains("Choose from 1 to 20.")
    }

    expect bo.send(adding) fails e and e.message == "There's no such shelf."
    expect shelf_of(ann) == before and shelf_of(bo).pieces.is_empty()

    take_off_piece(ann, "Mug", :collected)
    collected = shelf_of(ann)
    expect ann.send(adding) fails e and e.message == "That piece is no longer on the shelf."
    expect shelf_of(ann) == collected
  })
}

test "a former member can't add pieces that would earn days, but staff can" {
  play(() => {
    (sam, ann) = (signed_in("admin"), joined("ann"))
    _ = record_piece(ann, "Mug", :finished)
    leave_on(ann, march(1))
    ann.send(adding_like(ann, "Mug", 1))
    skip_days(1)
    expect ann.send(adding_like(ann, "Mug", 1)) fails e
      and e.message.starts_with("Your membership has ended. Ask staff")
    sam.send(adding_like(ann, "Mug", 1))

    _ = record_piece(ann, "Late", :finished, begun_on: march(2))
    ann.send(adding_like(ann, "Late", 1))
    expect names_on_shelf(ann) == ["Mug", "Mug 2", "Mug 3", "Late", "Late 2"]
    expect piece_named(ann, "Late 2").plan.collecting is :not_earned
  })
}

test "none is added while a new time zone has put the original's start date in the future" {
  play(() => {
    (admin, ann) = (signed_in("admin"), joined("ann"))
    _ = record_piece(ann, "Mug", :raw)
    change_settings(admin, time_zone: "Pacific/Honolulu")
    expect ann.send(adding_like(ann, "Mug", 1)) fails e
      and e.message.contains("Mon, Mar 1, hasn't come yet")
    skip_days(1)
    ann.send(adding_like(ann, "Mug", 1))
  })
}

test "when several ask at once, each gets all their pieces or none, and no name is repeated" {
  play(() => {
    simulate(only: [], () => {
      (sam, ann) = (signed_in("admin"), joined("ann"))
      fill_shelf(ann, 192)
      adding = adding_like(ann, "Mug", 3)
      callers = [copy ann, copy sam, copy ann]
      replies = tasks.map_index(3, i => callers[i].post_call(adding))
      expect replies.count(reply => reply.status() == 200) == 2
      expect replies.any(reply => reply.contains("only 2 more would fit"))
      expect names_on_shelf(ann)[1..] == List.filled_by(197, i => "Mug {i + 2}")
    })
  })
}

test "if the original is collected as more are added, they're all added first or none is" {
  play(() => {
    (sam, ann) = (signed_in("admin"), joined("ann"))
    _ = record_piece(ann, "Mug", :finished)
    sent = [
      sam.new_call(adding_like(ann, "Mug", 2)),
      ann.new_call(taking_off(ann, "Mug", :collected)),
    ]
    replies = simulate(only: [], () => tasks.map_index(2, i => sent[i].send()))
    expect replies[1].status() == 200
    if replies[0].status() == 200 {
      expect names_on_shelf(ann) == ["Mug 2", "Mug 3"]
    } else {
      expect replies[0].contains("no longer on the shelf") and names_on_shelf(ann).is_empty()
    }
  })
}

test "all of the pieces are saved or none is, even if the server crashes" {
  play(() => {
    ann = joined("ann")
    _ = record_piece(ann, "Mug", :raw)
    adding = adding_like(ann, "Mug", 20)
    reply = simulate(() => ann.post_call(adding))
    size = shelf_of(ann).pieces.size
    expect size == 21 or (size == 1 and reply.end is not :status(200))
  })
}
