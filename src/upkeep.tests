import tasks
import test_tabs { css }
import server/scenarios { wait }
import ../share/days { date_of }
import ../share/pottery { Description }
import ./account { joined, signed_in }
import ./helpers {
  cancel_firing, finish_firing, leave_on, march, own_id, post_firing, record_piece, refusal,
  releasing, restart_server, shelf_of, skip_days, take_off_piece,
}
import ./main { play }
import ./people
import ./departures
import ./shelves

with scenarios

test "a shelf is kept through both firings and every extra day, and no longer" {
  play(() => {
    (sam, ann) = (signed_in("admin"), joined("ann"))
    expect refusal(sam, releasing(ann)).ends_with("its owner isn't leaving.")
    mug = record_piece(ann, "Mug", :raw)
    leave_on(ann, march(1))
    post_firing(sam, :bisque, march(2))

    skip_days(1)
    expect refusal(sam, releasing(ann)).ends_with("“Mug” awaits a firing.")
    finish_firing(sam, march(2))
    expect refusal(sam, releasing(ann)).ends_with("a piece needs a firing that isn't posted.")

    skip_days(1)
    ann.send(Server.pieces.mark_glazed(own_id(ann), mug))
    post_firing(sam, :glaze, march(4))
    cancel_firing(sam, march(4))
    skip_days(10)
    expect refusal(sam, releasing(ann)).ends_with("“Mug” awaits a firing.")

    post_firing(sam, :glaze, march(13))
    finish_firing(sam, march(13))
    restart_server()
    skip_days(7)
    expect refusal(sam, releasing(ann)) == "That shelf can't be released until Sun, Mar 21."
    skip_days(1)
    sam.send(releasing(ann))
    expect shelf_of(ann).pieces.is_empty() and shelf_of(ann).past[0].outcome is :left_behind
    expect refusal(sam, releasing(ann)) == "That shelf has already been released."
  })
}

test "collecting the last piece frees the shelf early" {
  play(() => {
    (sam, ann) = (signed_in("admin"), joined("ann"))
    _ = record_piece(ann, "Mug", :finished)
    leave_on(ann, march(1))
    take_off_piece(ann, "Mug", :collected)
    expect refusal(sam, releasing(ann)).ends_with("until Tue, Mar 2.")
    skip_days(1)
    expect ann.send(releasing(ann)) fails e and e.kind is :forbidden
    sam.send(releasing(ann))
  })
}

test "an old screen can't release a shelf that has a piece for the kiln, or one it didn't show" {
  play(() => {
    (sam, ann) = (signed_in("admin"), joined("ann"))
    leave_on(ann, march(1))
    skip_days(1)
    from_old_screen = releasing(ann)
    _ = record_piece(ann, "Late", :raw, begun_on: march(2))
    expect sam.send(from_old_screen) fails e and e.message.ends_with("“Late” awaits a firing.")

    post_firing(sam, :bisque, march(2))
    finish_firing(sam, march(2))
    expect sam.send(from_old_screen) fails e and e.code == "changed_elsewhere"
    sam.send(releasing(ann))
  })
}

test "if a piece is recorded as its shelf is released, just one of those happens" {
  play(() => {
    simulate(only: [], () => {
      (sam, ann) = (signed_in("admin"), joined("ann"))
      leave_on(ann, march(1))
      skip_days(1)
      calls = [
        sam.new_call(releasing(ann)),
        ann.new_call(
          Server.pieces.record(own_id(ann), Description { name: "Mug" }, :raw, date_of(march(2)))
        ),
      ]
      replies = tasks.map_index(2, i => calls[i].send())
      expect replies.count(reply => reply.status() == 200) == 1
      expect (shelf_of(ann).released_on is none) == (shelf_of(ann).pieces.size == 1)
      expect shelf_of(ann).past.is_empty()
    })
  })
}

test "a released shelf takes nothing until staff welcome its owner back" {
  play(() => {
    (sam, ann) = (signed_in("admin"), joined("ann"))
    mug = record_piece(ann, "Mug", :finished)
    leave_on(ann, march(1))
    skip_days(8)
    sam.send(releasing(ann))
    putting_back = Server.pieces.put_back(own_id(ann), mug)
    expect sam.send(putting_back) fails e and e.message.contains("has been released")
    expect record_piece(ann, "Bowl", :raw, march(9)) fails e
      and e.message.contains("has been released")

    returning = Server.departures.stay(own_id(ann), Seen.of(some(march(1))))
    expect ann.send(returning) fails e and e.kind is :forbidden
    sam.send(returning)
    ann.send(putting_back)
  })
}

test "a label belongs to one shelf until that's released" {
  play(() => {
    (sam, ann, bo) = (signed_in("admin"), joined("ann"), joined("bo"))
    labeling = Server.upkeep.set_label(own_id(bo), Edit.of("", "b4"))
    _ = sam.send(Server.upkeep.set_label(own_id(ann), Edit.of("", "B4")))
    expect sam.send(labeling) fails e and e.message == "Someone else has shelf b4."
    expect bo.send(labeling) fails e and e.kind is :forbidden

    leave_on(ann, march(1))
    skip_days(1)
    sam.send(releasing(ann))
    expect sam.send(labeling) == "b4"
  })
}

test "an invitation isn't deleted while that person has pieces on their shelf" {
  play(() => {
    sam = signed_in("admin")
    sam.send(Server.people.invite("Cy", "cy@example.com", :member))
    id = sam.send(Server.people.list()).first_where(it => it.is_invited)?.id else never
    _ = sam.send(Server.pieces.record(id, Description { name: "Mug" }, :raw, date_of(march(1))))
    expect sam.send(Server.people.withdraw(id)) fails e
      and e.message.contains("pieces on their shelf")

    take_off_piece(sam, "Mug", :discarded, owner_id: id)
    sam.send(Server.people.withdraw(id))
    expect sam.send(Server.shelves.one(id)) fails e and e.kind is :not_found
  })
}

// ## Through the page

test "staff label a shelf, release it, and welcome its owner back" with test_tabs {
  play(() => {
    ann = joined("ann")
    _ = record_piece(ann, "Mug", :finished)
    leave_on(ann, march(1))
    office = signed_in("admin").open_tab("/shelves/{own_id(ann)}")
    office.click("Label")
    office.type("Shelf label", "B4")
    office.click("Save")
    expect office.is_visible("Shelf B4 · 1 piece") and not office.is_visible("Release ann's shelf")

    skip_days(8)
    home = ann.open_tab("/shelf")
    expect not home.is_visible("Label") and not home.is_visible("Release ann's shelf")
    office.click("Release ann's shelf")
    expect office.is_visible("These will be recorded as left behind: Mug.")
    office.click("Release")
    wait(3s)
    expect home.is_visible("This shelf was released on Tue, Mar 9.")
    expect not home.is_visible("Record a piece") and not home.is_visible("Welcome ann back")

    office.click("Welcome ann back")
    wait(3s)
    expect home.is_visible("Record a piece")
  })
}

test "a release that's overtaken by a glazed piece is refused, and says why" with test_tabs {
  play(() => {
    (sam, ann) = (signed_in("admin"), joined("ann"))
    mug = record_piece(ann, "Mug", :bisqued)
    leave_on(ann, march(1))
    skip_days(13)
    office = sam.open_tab("/shelves/{own_id(ann)}")
    office.click("Release ann's shelf")
    office.set_network(:late_request(2s))
    office.click("Release")
    sam.send(Server.pieces.mark_glazed(own_id(ann), mug))
    wait(5s)
    expect office.has_text(css("body"), "can't be released, because “Mug” awaits a firing.")
    expect shelf_of(ann).released_on is none
  })
}

test "the question about a release is withdrawn if a piece is glazed meanwhile" with test_tabs {
  play(() => {
    (sam, ann) = (signed_in("admin"), joined("ann"))
    mug = record_piece(ann, "Mug", :bisqued)
    leave_on(ann, march(1))
    skip_days(13)
    office = sam.open_tab("/today")
    office.click("Release ann's shelf")
    sam.send(Server.pieces.mark_glazed(own_id(ann), mug))
    wait(5s)
    expect office.count(css("dialog")) == 0 and office.is_visible("No shelf is ready to release.")
    expect office.has_text(css("body"), "This page changed before you")
    expect shelf_of(ann).released_on is none
  })
}
