import test_tabs { css }
import server/scenarios { TestClient, anonymous }
import ../share/days { date_of }
import ../share/plan { between }
import ../share/pottery { Description }
import ./account { joined, signed_in }
import ./helpers {
  cancel_firing, change_settings, finish_firing, leave_on, march, marking_done, move_firing, own_id,
  piece_named, post_firing, record_piece, set_last_day_for, shelf_of, skip_days, steps_shown,
  take_off_piece,
}
import ./main { play }
import ./pieces

with scenarios

test "the shelf is kept for the slowest piece, and the preview says so without saving" {
  play(() => {
    (sam, ann) = (signed_in("admin"), joined("ann"))
    _ = (record_piece(ann, "Raw", :raw), record_piece(ann, "Done", :finished))
    previewing = Server.departures.preview(own_id(ann), date_of(march(10)))
    expect ann.send(previewing).clear_on is none

    // The raw piece is glazed from the 10th to the 14th, and collected from the 17th to the 23rd.
    post_firing(sam, :bisque, march(9))
    post_firing(sam, :glaze, march(16))
    expect ann.send(previewing).clear_on == march(24) and shelf_of(ann).last_day is none
    leave_on(ann, march(10))
    expect shelf_of(ann).clear_on == march(24)
  })
}

test "only its owner and staff can preview a date, and a stranger can't tell that the shelf exists" {
  play(() => {
    (sam, ann, bo) = (signed_in("admin"), joined("ann"), joined("bo"))
    _ = record_piece(ann, "Mug", :finished)
    previewing = Server.departures.preview(own_id(ann), date_of(march(2)))
    expect ann.send(previewing).clear_on == march(9) and sam.send(previewing).clear_on == march(9)
    expect anonymous().send(previewing) fails e and e.kind is :signed_out
    for id in [own_id(ann), "nobody"] {
      expect bo.send(Server.departures.preview(id, date_of(march(2)))) fails e
        and e.kind is :not_found
        and e.message == "There's no such shelf."
    }
  })
}

test "an empty shelf can be cleared the day after the last day" {
  play(() => {
    ann = joined("ann")
    leave_on(ann, march(1))
    expect shelf_of(ann).clear_on == march(2)
  })
}

test "a member can change or withdraw their date until it has passed, and then only staff can" {
  play(() => {
    (sam, ann) = (signed_in("admin"), joined("ann"))
    expect leave_on(ann, march(0)) fails e and e.message.starts_with("That day has passed.")
    leave_on(ann, march(1))
    ann.send(Server.departures.stay(own_id(ann), Seen.of(some(march(1)))))
    leave_on(ann, march(2))
    skip_days(1)
    expect shelf_of(ann).may_change_last_day

    skip_days(1)
    staying = Server.departures.stay(own_id(ann), Seen.of(some(march(2))))
    expect not shelf_of(ann).may_change_last_day
    expect leave_on(ann, march(9)) fails e and e.kind is :forbidden
    expect ann.send(staying) fails e and e.kind is :forbidden
    sam.send(staying)
    expect shelf_of(ann).last_day is none
  })
}

test "a date from an old screen doesn't replace a newer one" {
  play(() => {
    (sam, ann) = (signed_in("admin"), joined("ann"))
    leave_on(ann, march(20))
    expect sam.send(
      Server.departures.set_last_day(own_id(ann), Seen.of(none), date_of(march(5)))
    ) fails e and e.code == "changed_elsewhere"
    expect sam.send(Server.departures.stay(own_id(ann), Seen.of(some(march(5))))) fails e
      and e.code == "changed_elsewhere"
  })
}

test "a former member's new piece earns no days, and only staff can give it an earlier date" {
  play(() => {
    (sam, ann) = (signed_in("admin"), joined("ann"))
    leave_on(ann, march(1))
    skip_days(1)
    expect record_piece(ann, "Backdated", :finished, begun_on: march(1)) fails e
      and e.message.contains("Ask staff")

    late = record_piece(ann, "Late", :bisqued, begun_on: march(2))
    expect piece_named(ann, "Late").plan.glazing is :not_earned
    expect ann.send(Server.pieces.mark_glazed(own_id(ann), late)) fails e and e.kind is :forbidden
    expect shelf_of(ann).clear_on == march(2)

    forgotten = Description { name: "Forgotten" }
    _ = sam.send(Server.pieces.record(own_id(ann), forgotten, :finished, date_of(march(1))))
    expect shelf_of(ann).clear_on == march(10)
  })
}

test "when the glazing days are over, only staff can mark a piece glazed, and nobody can undo it" {
  play(() => {
    (sam, ann) = (signed_in("admin"), joined("ann"))
    (mug, bowl) = (record_piece(ann, "Mug", :bisqued), record_piece(ann, "Bowl", :bisqued))
    leave_on(ann, march(2))
    skip_days(5)
    ann.send(Server.pieces.mark_glazed(own_id(ann), mug))

    skip_days(1)
    glazing = Server.pieces.mark_glazed(own_id(ann), bowl)
    expect not piece_named(ann, "Bowl").may_mark_glazed
    expect ann.send(glazing) fails e and e.kind is :forbidden
    sam.send(glazing)
    expect sam.send(Server.pieces.mark_unglazed(own_id(ann), bowl)) fails e
      and e.message.contains("glazing days are over")
  })
}

test "a former member can only put a piece back on the day that it was taken off" {
  play(() => {
    (sam, ann) = (signed_in("admin"), joined("ann"))
    putting_back = Server.pieces.put_back(own_id(ann), record_piece(ann, "Mug", :raw))
    leave_on(ann, march(1))
    skip_days(1)
    take_off_piece(ann, "Mug", :collected)
    ann.send(putting_back)

    take_off_piece(ann, "Mug", :collected)
    skip_days(1)
    expect not shelf_of(ann).past[0].may_put_back
    expect ann.send(putting_back) fails e and e.message.contains("ask staff")
    sam.send(putting_back)
  })
}

test "a piece earns nothing for the weeks that it spent at home while the kiln was fired" {
  play(() => {
    (sam, ann) = (signed_in("admin"), joined("ann"))
    mug = record_piece(ann, "Mug", :raw)
    for day in [march(2), march(3), march(28)] { post_firing(sam, :bisque, day) }
    cancel_firing(sam, march(2))
    take_off_piece(ann, "Mug", :collected)
    skip_days(2)
    finish_firing(sam, march(3))

    skip_days(24)
    ann.send(Server.pieces.put_back(own_id(ann), mug))
    leave_on(ann, march(27))
    expect piece_named(ann, "Mug").plan.glazing == between(march(29), march(33))
  })
}

test "a piece that's put back before it has missed a firing keeps what a cancellation gave it" {
  play(() => {
    (sam, ann) = (signed_in("admin"), joined("ann"))

    // Today's firing is over before the mug is recorded, so that's not one that it missed.
    post_firing(sam, :bisque, march(1))
    finish_firing(sam, march(1))
    mug = record_piece(ann, "Mug", :raw)
    leave_on(ann, march(20))
    for day in [march(2), march(9)] { post_firing(sam, :bisque, day) }
    cancel_firing(sam, march(2))
    take_off_piece(ann, "Mug", :discarded)

    skip_days(4)
    ann.send(Server.pieces.put_back(own_id(ann), mug))
    expect piece_named(ann, "Mug").plan.glazing == between(march(10), march(27))
  })
}

test "a smaller allowance takes nothing from someone who has already given a date" {
  play(() => {
    (admin, ann, bo) = (signed_in("admin"), joined("ann"), joined("bo"))
    _ = (record_piece(ann, "Mug", :finished), record_piece(bo, "Mug", :finished))
    leave_on(ann, march(1))
    change_settings(admin, collecting_days: 2)
    leave_on(ann, march(2))
    leave_on(bo, march(2))
    expect shelf_of(ann).clear_on == march(9) and shelf_of(bo).clear_on == march(4)
  })
}

// ## Changing the date

test "correcting a former member's last day doesn't bring back days that have run out" {
  play(() => {
    (sam, ann) = (signed_in("admin"), joined("ann"))
    _ = record_piece(ann, "Mug", :bisqued)
    leave_on(ann, march(3))
    skip_days(19)
    set_last_day_for(sam, ann, march(2))
    plan = piece_named(ann, "Mug").plan
    expect plan.glazing is :missed and plan.collecting == between(march(7), march(13))
    expect shelf_of(ann).clear_on == march(14)
  })
}

test "leaving a day sooner keeps the day that was promised, and adds none" with test_tabs {
  play(() => {
    ann = joined("ann")
    _ = record_piece(ann, "Mug", :finished)
    leave_on(ann, march(20))
    skip_days(18)
    tab = ann.open_tab("/shelf")
    tab.click("Change the last day")
    tab.type("Last day as a member", "2027-03-19")
    expect tab.has_text(css("dialog .alert"), "could be cleared from Sun, Mar 21.")
    tab.click("Save the date")
    expect steps_shown(tab) == "Done | Done | Done | Until Mar 20"
    expect shelf_of(ann).last_day == march(19) and shelf_of(ann).clear_on == march(21)
  })
}

test "a last day that's brought a long way forward leaves the allowance, counted from the change" {
  play(() => {
    ann = joined("ann")
    _ = record_piece(ann, "Mug", :finished)
    leave_on(ann, march(122))  // June 30
    skip_days(40)

    // Everyone has been signed out by April 10.
    (sam, ann_again) = (signed_in("admin"), signed_in("ann"))
    set_last_day_for(sam, ann_again, march(31))
    expect piece_named(ann_again, "Mug").plan.collecting == between(march(2), march(48))
    expect shelf_of(ann_again).clear_on == march(49)
  })
}

test "a last day that's put further into the past takes back no days that were promised" {
  play(() => {
    (sam, ann) = (signed_in("admin"), joined("ann"))
    _ = record_piece(ann, "Mug", :bisqued)
    leave_on(ann, march(20))
    skip_days(21)
    set_last_day_for(sam, ann, march(5))
    plan = piece_named(ann, "Mug").plan
    expect plan.glazing is :missed and plan.collecting == between(march(21), march(27))
    expect shelf_of(ann).clear_on == march(28)
  })
}

test "a date that's withdrawn and given again is a first notice" {
  play(() => {
    ann = joined("ann")
    _ = record_piece(ann, "Mug", :finished)
    leave_on(ann, march(20))
    skip_days(18)
    ann.send(Server.departures.stay(own_id(ann), Seen.of(some(march(20)))))
    leave_on(ann, march(19))
    expect shelf_of(ann).clear_on == march(27)
  })
}

// ## Which delays add days

// Returns staff, and a member whose glazed mug is due in a firing on March 5.
fn awaiting_glaze_firing() -> (TestClient, TestClient) {
  (sam, ann) = (signed_in("admin"), joined("ann"))
  _ = record_piece(ann, "Mug", :glazed)
  post_firing(sam, :glaze, march(5))
  (sam, ann)
}

test "a delay that was over before the notice adds no days" with test_tabs {
  play(() => {
    (sam, _) = awaiting_glaze_firing()
    move_firing(sam, march(5), march(19))
    skip_days(18)
    finish_firing(sam, march(19))

    skip_days(13)
    ann = signed_in("ann")
    leave_on(ann, march(122))  // June 30
    expect steps_shown(ann.open_tab("/shelf")) == "Done | Done | Done | Until Jun 30"
    expect shelf_of(ann).clear_on == march(123)
  })
}

test "only the part of a delay that follows the notice counts, even once the date is changed" {
  play(() => {
    (sam, ann) = awaiting_glaze_firing()
    move_firing(sam, march(5), march(19))
    skip_days(11)
    leave_on(ann, march(31))
    expect piece_named(ann, "Mug").plan.collecting == between(march(20), march(38))

    skip_days(7)
    finish_firing(sam, march(19))
    expect piece_named(ann, "Mug").plan.collecting == between(march(20), march(38))

    skip_days(6)
    leave_on(ann, march(41))
    expect piece_named(ann, "Mug").plan.collecting == between(march(20), march(48))
  })
}

test "all of a delay that follows the notice counts" {
  play(() => {
    (sam, ann) = awaiting_glaze_firing()
    leave_on(ann, march(31))
    expect piece_named(ann, "Mug").plan.collecting == between(march(6), march(31))
    move_firing(sam, march(5), march(19))
    expect piece_named(ann, "Mug").plan.collecting == between(march(20), march(45))

    skip_days(18)
    finish_firing(sam, march(19))
    expect piece_named(ann, "Mug").plan.collecting == between(march(20), march(45))
  })
}

type Holdup = canceled | left_out | done_late

test "a first firing's delay counts from the notice too, whatever held the piece up" {
  holdup = each(Holdup.canceled, Holdup.left_out, Holdup.done_late)
  play(() => {
    (sam, ann) = (signed_in("admin"), joined("ann"))
    mug = record_piece(ann, "Mug", :raw)
    post_firing(sam, :bisque, march(5))
    skip_days(4)
    if holdup is :canceled { cancel_firing(sam, march(5)) }
    if holdup is :left_out { sam.send(marking_done(sam, march(5), left_out: [mug])) }

    skip_days(7)
    leave_on(ann, march(31))
    expect piece_named(ann, "Mug").plan.glazing.days() == 19

    skip_days(7)
    post_firing(sam, :bisque, march(19))
    finish_firing(sam, if holdup is :done_late { march(5) } else { march(19) })
    expect piece_named(ann, "Mug").plan.glazing == between(march(20), march(38))
  })
}
