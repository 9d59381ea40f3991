import tasks
import test_tabs { css }
import server/scenarios { checkpoint, wait }
import ../share/plan { between, open_days }
import ./account { joined, signed_in }
import ./helpers {
  call_off_closure, change_settings, close_studio, finish_firing, latest, leave_on, mail_to, march,
  move_firing, open_on, own_id, piece_named, post_firing, record_piece, releasing, shelf_of,
  skip_days, wait_for_mail,
}
import ./main { play }
import ./people { invited }
import ./pieces

with scenarios

test "a closure puts off a member's days, and calling it off brings them forward" {
  play(() => {
    ((sam, _), ann) = (invited("sam", :staff), joined("ann"))
    _ = record_piece(ann, "Mug", :bisqued)
    for day in [march(8), march(15)] { post_firing(sam, :glaze, day) }
    leave_on(ann, march(3))
    expect piece_named(ann, "Mug").plan.glazing == between(march(2), march(6))

    skip_days(3)
    since = checkpoint()
    close_studio(sam, march(5), march(10))
    wait_for_mail()
    line = "Mug: glaze Mar 2–12 (5 open days), second firing Mar 15, collect Mar 16–22."
    expect latest(ann)
      == "The studio is closed Mar 5–10. {line} Your shelf can be cleared from Tue, Mar 23."
    expect mail_to("ann", since) == [latest(ann)]

    skip_days(3)
    call_off_closure(sam, march(5))
    expect piece_named(ann, "Mug").plan.glazing == open_days(5, march(2), march(9))
    expect latest(ann).starts_with(
      "The closure for Mar 5–10 now ends on Sun, Mar 7. Mug: glaze Mar 2–9 (5 open days),"
    )
    expect ann.send(Server.closures.timetable()).closures.map(it => it.last) == [march(7)]
  })
}

test "a closure is made up for a notice that was given on its day, but not on the next" {
  play(() => {
    (sam, ann, bo) = (signed_in("admin"), joined("ann"), joined("bo"))
    _ = (record_piece(ann, "Mug", :finished), record_piece(bo, "Mug", :finished))
    close_studio(sam, march(10), march(19))
    leave_on(ann, march(31))
    skip_days(1)
    leave_on(bo, march(31))
    expect piece_named(ann, "Mug").plan.collecting == open_days(30, march(2), march(41))
    expect piece_named(bo, "Mug").plan.collecting == open_days(20, march(2), march(31))

    call_off_closure(sam, march(10))
    expect ann.send(Server.closures.timetable()).closures.is_empty()
    for member in [ann, bo] {
      expect latest(member)
        .starts_with("The closure for Mar 10–19 is called off. Mug: collect Mar 2–31.")
    }
  })
}

test "a closure that misses a step is no news, until a moved firing puts the step into it" {
  play(() => {
    (sam, ann) = (signed_in("admin"), joined("ann"))
    post_firing(sam, :glaze, march(5))
    _ = record_piece(ann, "Mug", :glazed)
    leave_on(ann, march(3))
    close_studio(sam, march(13), march(21))
    expect piece_named(ann, "Mug").plan.collecting == between(march(6), march(12))
    expect latest(ann) == "nothing"

    move_firing(sam, march(5), march(10))
    expect piece_named(ann, "Mug").plan.collecting == open_days(7, march(11), march(26))
  })
}

test "a closure begins today or later, ends within two years, and overlaps no other" {
  play(() => {
    (sam, ann) = (signed_in("admin"), joined("ann"))
    close_studio(sam, march(10), march(19))
    was = ann.send(Server.closures.timetable())
    expect close_studio(ann, march(2), march(3)) fails e and e.kind is :forbidden
    expect call_off_closure(ann, march(10)) fails e and e.kind is :forbidden
    expect close_studio(sam, march(0), march(3)) fails e and e.message == "That day has passed."
    expect close_studio(sam, march(4), march(3)) fails e and e.message.contains("before it begins")
    expect close_studio(sam, march(30), march(733)) fails e and e.message.contains("two years")
    for (first, last) in [(19, 22), (5, 10), (12, 13), (5, 22)] {
      expect close_studio(sam, march(first), march(last)) fails e
        and e.message == "The studio is already closed Mar 10–19."
    }

    expect ann.send(Server.closures.timetable()) == was
    close_studio(sam, march(20), march(732))
    close_studio(sam, march(1), march(9))
    expect ann.send(Server.closures.timetable()).closures.map(it => it.first)
      == [march(1), march(10), march(20)]
  })
}

test "a closure that's over isn't listed, and an old screen can't call it off" {
  play(() => {
    sam = signed_in("admin")
    close_studio(sam, march(1), march(2))
    id = sam.send(Server.closures.timetable()).closures[0].id
    skip_days(2)
    expect sam.send(Server.closures.timetable()).closures.is_empty()
    expect sam.send(Server.closures.call_off(id)) fails e and e.message.contains("already over")
  })
}

test "of several closures that overlap and are posted at once, just one is saved" {
  play(() => {
    staff = [signed_in("admin"), invited("sam", :staff).0, invited("sue", :staff).0]
    are_saved = tasks.map([0, 1, 2], i => {
      close_studio(staff[i], march(5 + i), march(9)) catch e {
        expect e.message.starts_with("The studio is already closed")
        return false
      }

      true
    })

    expect are_saved.count(it => it) == 1
    expect staff[0].send(Server.closures.timetable()).closures.size == 1
  })
}

test "on a closed day, pieces are still marked and fired, and shelves released" {
  play(() => {
    (sam, ann, bo) = (signed_in("admin"), joined("ann"), joined("bo"))
    close_studio(sam, march(1), march(9))
    ann.send(Server.pieces.mark_glazed(own_id(ann), record_piece(ann, "Mug", :bisqued)))
    post_firing(sam, :glaze, march(2))
    leave_on(bo, march(1))
    skip_days(1)
    finish_firing(sam, march(2))
    sam.send(releasing(bo))
    expect piece_named(ann, "Mug").shown.stage is :finished and shelf_of(bo).released_on == march(2)
  })
}

test "a closure is made up even if a new time zone has put the day back to before the notice" {
  play(() => {
    (admin, ann) = (signed_in("admin"), joined("ann"))
    _ = record_piece(ann, "Mug", :finished)
    leave_on(ann, march(31))
    change_settings(admin, time_zone: "Pacific/Honolulu")
    expect shelf_of(ann).today == march(0)

    close_studio(admin, march(10), march(19))
    expect piece_named(ann, "Mug").plan.collecting == open_days(30, march(2), march(41))
  })
}

// ## Through the page

test "everyone sees the opening days and the closures, which staff post and call off"
    with test_tabs {
  play(() => {
    office = invited("sam", :staff).0.open_tab("/opening")
    home = joined("ann").open_tab("/shelf")
    home.click("Opening")
    expect home.is_visible("No closures are posted.") and not home.is_visible("Post a closure")

    open_on(signed_in("admin"), [:saturday, :sunday])
    office.click("Post a closure")
    office.type("First day", "2027-03-10")
    office.type("Last day", "2027-03-09")
    office.type("Note (optional)", "New floor")
    office.click("Post")
    expect office.is_visible("A closure can't end before it begins.")
    office.type("Last day", "2027-03-19")
    office.click("Post")
    wait(3s)
    expect home.is_visible("The studio opens every day.")
    expect home.is_visible("From tomorrow, it opens on Saturday and Sunday.")
    expect home.texts(css(".closures h3")) == ["Mar 10–19 in 9 days"]
      and home.is_visible("New floor")
    expect home.count(css(".closures button")) == 0

    skip_days(1)
    office.click("Call off the closure for Mar 10–19")
    office.click("Call it off")
    wait(3s)
    expect home.is_visible("The studio opens on Saturday and Sunday.")
    expect home.is_visible("No closures are posted.") and home.count(css(".alert")) == 0
  })
}
