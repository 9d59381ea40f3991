import tasks
import test_tabs { css }
import server/scenarios { TestClient, becomes_true }
import ../share/days { Day, date_of }
import ../share/plan { between }
import ./account { joined, signed_in }
import ./helpers {
  cancel_firing, finish_firing, firing_on, leave_on, march, marking_done, own_id, piece_named,
  post_firing, record_piece, shelf_of, skip_days, take_off_piece,
}
import ./main { play }

with scenarios

test "a firing takes the pieces that were waiting for its kind by its day" {
  play(() => {
    (sam, ann) = (signed_in("admin"), joined("ann"))
    _ = (record_piece(ann, "Raw", :raw), record_piece(ann, "Glazed", :glazed))
    post_firing(sam, :bisque, march(2))
    expect finish_firing(sam, march(2)) fails e
      and e.message == "That firing isn't until Tue, Mar 2."

    skip_days(2)
    _ = record_piece(ann, "Too late", :raw)
    finish_firing(sam, march(2))
    expect shelf_of(ann).pieces.map(it => it.shown.stage.name).join(" ") == "bisqued glazed raw"
  })
}

test "a piece has as many days after a cancellation, a full kiln and a late unloading" {
  play(() => {
    (sam, ann) = (signed_in("admin"), joined("ann"))
    mug = record_piece(ann, "Mug", :raw)
    leave_on(ann, march(10))
    for day in [march(2), march(4), march(6)] { post_firing(sam, :bisque, day) }
    expect piece_named(ann, "Mug").plan.glazing == between(march(3), march(10))

    cancel_firing(sam, march(2))
    expect piece_named(ann, "Mug").plan.glazing == between(march(5), march(12))

    skip_days(3)
    sam.send(marking_done(sam, march(4), left_out: [mug]))
    expect piece_named(ann, "Mug").plan.glazing == between(march(7), march(14))

    skip_days(5)
    finish_firing(sam, march(6))
    expect piece_named(ann, "Mug").plan.glazing == between(march(10), march(17))
  })
}

test "a piece that's left out of the first firing it was due in loses no days" {
  play(() => {
    (sam, ann) = (signed_in("admin"), joined("ann"))
    mug = record_piece(ann, "Mug", :glazed)
    leave_on(ann, march(20))
    for day in [march(1), march(8)] { post_firing(sam, :glaze, day) }
    expect piece_named(ann, "Mug").plan.collecting == between(march(2), march(20))
    sam.send(marking_done(sam, march(1), left_out: [mug]))
    expect piece_named(ann, "Mug").plan.collecting == between(march(9), march(27))
  })
}

test "a cancellation can post a later firing, and its preview is what then happens" {
  play(() => {
    (sam, ann, bo) = (signed_in("admin"), joined("ann"), joined("bo"))
    _ = (record_piece(ann, "Mug", :glazed), record_piece(bo, "Bowl", :glazed))
    leave_on(ann, march(3))
    post_firing(sam, :glaze, march(5))
    id = firing_on(sam, march(5))
    expect sam.send(Server.firings.delays_if_canceled(id, none)).map(it => it.becomes) == [none]
    expect sam.send(Server.firings.delays_if_canceled(id, date_of(march(9))))
      == [Delay { owner_id: own_id(ann), owner_name: "ann", was: march(13), becomes: march(17) }]

    expect sam.send(Server.firings.cancel(id, date_of(march(5)))) fails e
      and e.message == "Choose a day after Fri, Mar 5."
    sam.send(Server.firings.cancel(id, date_of(march(9))))
    expect shelf_of(ann).clear_on == march(17)
  })
}

test "a piece that's recorded while the kiln's list is open isn't taken to have been fired" {
  play(() => {
    (sam, ann) = (signed_in("admin"), joined("ann"))
    post_firing(sam, :bisque, march(1))
    from_old_screen = marking_done(sam, march(1))
    _ = record_piece(ann, "Mug", :raw)
    expect sam.send(from_old_screen) fails e and e.message.contains("Check the list again.")
    expect piece_named(ann, "Mug").shown.stage is :raw
  })
}

// Ann's Mug is glazed, and glaze firings are posted for Mar 5 and 19. She takes it off on one day,
// and puts it back on another, which is where this leaves the clock.
fn take_mug_home(sam: TestClient, ann: TestClient, last_day: Day, off_on: Day, back_on: Day) {
  mug = record_piece(ann, "Mug", :glazed)
  leave_on(ann, last_day)
  for day in [march(5), march(19)] { post_firing(sam, :glaze, day) }
  skip_days(off_on - march(1))
  take_off_piece(ann, "Mug", :collected)
  skip_days(back_on - off_on)
  ann.send(Server.pieces.put_back(own_id(ann), mug))
}

test "a piece that was at home on a firing's day misses it, even if it isn't marked done yet" {
  (last_day, collect_until) = each((march(10), march(26)), (march(31), march(31)))
  play(() => {
    (sam, ann) = (signed_in("admin"), joined("ann"))
    take_mug_home(sam, ann, last_day, march(2), march(6))
    expect sam.send(Server.firings.load(firing_on(sam, march(5)))).shelves.is_empty()

    waiting = copy piece_named(ann, "Mug")
    expect waiting.plan.second_firing == :booked(march(19))
    expect waiting.plan.collecting == between(march(20), collect_until)
    expect shelf_of(ann).clear_on == collect_until + 1

    skip_days(1)
    finish_firing(sam, march(5))
    expect piece_named(ann, "Mug") == waiting and shelf_of(ann).clear_on == collect_until + 1
  })
}

test "a piece that was on its shelf for some of a firing's day is still on its list" {
  (off_on, back_on) = each((march(2), march(5)), (march(5), march(6)), (march(6), march(6)))
  play(() => {
    (sam, ann) = (signed_in("admin"), joined("ann"))
    take_mug_home(sam, ann, march(10), off_on, back_on)
    expect sam.send(Server.firings.load(firing_on(sam, march(5)))).shelves.size == 1

    skip_days(march(7) - back_on)
    finish_firing(sam, march(5))
    expect piece_named(ann, "Mug").shown.stage is :finished
    expect piece_named(ann, "Mug").plan.collecting == between(march(8), march(14))
  })
}

test "a firing that's canceled while a piece is at home still counts as a delay" {
  play(() => {
    (sam, ann) = (signed_in("admin"), joined("ann"))
    mug = record_piece(ann, "Mug", :glazed)
    leave_on(ann, march(31))
    for day in [march(5), march(26)] { post_firing(sam, :glaze, day) }
    take_off_piece(ann, "Mug", :collected)
    cancel_firing(sam, march(5))
    skip_days(24)
    ann.send(Server.pieces.put_back(own_id(ann), mug))
    expect piece_named(ann, "Mug").plan.collecting == between(march(27), march(52))
    expect shelf_of(ann).clear_on == march(53)
  })
}

test "if one person marks a firing done as another cancels it, just one of those happens" {
  play(() => {
    simulate(only: [], () => {
      (sam, ann) = (signed_in("admin"), joined("ann"))
      _ = record_piece(ann, "Mug", :raw)
      post_firing(sam, :bisque, march(1))
      both = [marking_done(sam, march(1)), Server.firings.cancel(firing_on(sam, march(1)), none)]
      replies = tasks.map_index(2, i => sam.post_call(both[i]))
      expect replies.count(reply => reply.status() == 200) == 1
      expect replies.any(reply => reply.contains("That firing has already been"))
      expect (piece_named(ann, "Mug").shown.stage is :bisqued) == (replies[0].status() == 200)
    })
  })
}

test "a firing is saved for every shelf or for none, even if the server crashes" {
  play(() => {
    (sam, ann, bo) = (signed_in("admin"), joined("ann"), joined("bo"))
    _ = (record_piece(ann, "Mug", :raw), record_piece(bo, "Mug", :raw))
    post_firing(sam, :bisque, march(1))
    marking = marking_done(sam, march(1))
    _ = simulate(() => sam.post_call(marking))
    is_done = sam.send(Server.kiln.schedule()).planned.is_empty()
    for member in [ann, bo] {
      expect (piece_named(member, "Mug").shown.stage is :bisqued) == is_done
    }
  })
}

test "a member can't open a load, mark it done or cancel it" {
  play(() => {
    (sam, ann) = (signed_in("admin"), joined("ann"))
    post_firing(sam, :bisque, march(1))
    expect ann.send(Server.firings.load(firing_on(ann, march(1)))) fails e and e.kind is :forbidden
    expect ann.send(marking_done(sam, march(1))) fails e and e.kind is :forbidden
    expect cancel_firing(ann, march(1)) fails e and e.kind is :forbidden
  })
}

// ## Through the page

test "staff leave a piece out of a firing, and its owner sees it in the next" with test_tabs {
  play(() => {
    (sam, ann, bo) = (signed_in("admin"), joined("ann"), joined("bo"))
    _ = (record_piece(ann, "Mug", :raw), record_piece(ann, "Vase", :raw))
    _ = (record_piece(bo, "Bowl", :raw), record_piece(bo, "Plate", :glazed))
    for day in [march(1), march(8)] { post_firing(sam, :bisque, day) }
    leave_on(bo, march(30))
    (office, home) = (sam.open_tab("/kiln"), ann.open_tab("/kiln"))
    expect office.texts(css("li a")) == ["3 pieces", "0 pieces"]
    expect home.texts(css(".own-pieces")) == ["Yours: Mug, Vase"] and home.count(css("li a")) == 0

    office.click("Open the bisque firing on Mar 1")
    expect office.texts(css(".load-piece")) == ["Bowl", "Mug", "Vase"]
    office.click("ann's Vase")
    office.click("Mark done with 2 pieces")
    office.click("Yes, it's done")
    expect office.texts(css("li a")) == ["1 piece"]
    expect office.texts(css(".settled li")) == ["Bisque firing, Mon, Mar 1 Done"]
    expect becomes_true(5s, () => home.is_visible("Yours: Vase"))
  })
}

test "a piece that's unticked stays that way when staff come back to the list" with test_tabs {
  play(() => {
    (sam, ann) = (signed_in("admin"), joined("ann"))
    _ = (record_piece(ann, "Mug", :raw), record_piece(ann, "Vase", :raw))
    post_firing(sam, :bisque, march(1))
    office = sam.open_tab("/kiln/{firing_on(sam, march(1))}")
    office.click("ann's Vase")
    office.click("ann")
    office.back()
    expect not office.is_checked("ann's Vase") and office.is_visible("Mark done with 1 piece")
  })
}

type Errand = tick_mug | tick_vase | look_at_shelf | untick_in_other_firing | reload | reopen_tab

test "a firing takes just what staff last ticked, whatever else they do meanwhile" (
  errands: [Errand; 6],
) with test_tabs {
  set_time_limit(2m)
  play(() => {
    (sam, ann) = (signed_in("admin"), joined("ann"))
    _ = (record_piece(ann, "Mug", :raw), record_piece(ann, "Vase", :raw))
    for day in [march(1), march(2)] { post_firing(sam, :bisque, day) }
    skip_days(1)

    var office = sam.open_tab("/kiln"), is_loaded = [true, true]
    office.click("Open the bisque firing on Mar 1")
    for errand in errands {
      match errand {
        :tick_mug | :tick_vase => {
          i = if errand is :tick_mug { 0 } else { 1 }
          office.click(["ann's Mug", "ann's Vase"][i])
          is_loaded[i] = not is_loaded[i]
        }
        :look_at_shelf => {
          office.click("ann")
          office.back()
        }
        :untick_in_other_firing => {
          office.click("Kiln")
          office.click("Open the bisque firing on Mar 2")
          office.click("ann's Mug")
          office.click("Kiln")
          office.click("Open the bisque firing on Mar 1")
        }
        :reload => office.reload()
        :reopen_tab => {
          office.close()
          office = sam.open_tab("/kiln/{firing_on(sam, march(1))}")
        }
      }
    }

    office.click(css("button.primary"))
    office.click("Yes, it's done")
    expect shelf_of(ann).pieces.map(it => it.shown.stage is :bisqued) == is_loaded.list()
  })
}

test "staff see whom a cancellation delays, and the member's days move" with test_tabs {
  play(() => {
    (sam, ann) = (signed_in("admin"), joined("ann"))
    _ = record_piece(ann, "Mug", :glazed)
    leave_on(ann, march(3))
    post_firing(sam, :glaze, march(5))
    (office, home) = (sam.open_tab("/kiln/{firing_on(sam, march(5))}"), ann.open_tab("/shelf"))
    expect office.is_visible("1 piece so far. It can be marked done from Fri, Mar 5.")

    office.click("Cancel this firing")
    expect office.texts(css(".delays li")) == ["ann Mar 13 → no date"]
    office.type("Fire instead on (optional)", "2027-03-09")
    expect office.texts(css(".delays li")) == ["ann Mar 13 → Mar 17"]
    office.click("Cancel the firing")
    expect office.texts(css(".settled li")) == ["Glaze firing, Fri, Mar 5 Canceled"]
    expect not office.has_text(css("body"), "already been canceled")
    expect becomes_true(5s, () => home.texts(css(".runs li")) == ["Collect Mar 10–16"])
  })
}

test "a day that a firing can't be moved to has no preview" with test_tabs {
  play(() => {
    (sam, ann) = (signed_in("admin"), joined("ann"))
    _ = record_piece(ann, "Mug", :glazed)
    leave_on(ann, march(3))
    post_firing(sam, :glaze, march(5))
    office = sam.open_tab("/kiln/{firing_on(sam, march(5))}")
    office.click("Cancel this firing")
    office.type("Fire instead on (optional)", each("2027-03-02", "2027-03-05", "9999-12-31"))
    expect office.count(css(".delays li")) == 0 and office.count(css("dialog .warning")) == 1
    expect not office.is_visible("This delays nobody who is leaving.")
  })
}

test "a firing that nobody marked done is flagged, and doesn't hold up today's" with test_tabs {
  play(() => {
    (sam, ann) = (signed_in("admin"), joined("ann"))
    _ = record_piece(ann, "Mug", :raw)
    for day in [march(1), march(2), march(3)] { post_firing(sam, :bisque, day) }
    skip_days(1)
    office = sam.open_tab("/kiln")
    expect office.texts(css("li .badge")) == ["Not marked done yet"]
    expect office.texts(css("li a")) == ["1 piece", "1 piece", "0 pieces"]
    finish_firing(sam, march(2))
    expect piece_named(ann, "Mug").shown.stage is :bisqued
  })
}
