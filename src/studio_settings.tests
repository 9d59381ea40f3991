import test_tabs { css }
import server/scenarios { checkpoint }
import ../share/days { date_of }
import ../share/plan { between, open_days }
import ./account { joined, signed_in }
import ./departures
import ./firings
import ./helpers {
  change_settings, firing_on, latest, leave_on, mail_to, march, move_firing, open_on, own_id,
  piece_named, post_firing, record_piece, shelf_of, skip_days, wait_for_mail,
}
import ./main { play }
import ./people { invited }
import ./kiln

with scenarios

test "an admin sets the allowances, and the time zone decides what day it is" with test_tabs {
  play(() => {
    admin = signed_in("admin")
    tab = admin.open_tab("/settings")
    tab.type("Days for glazing", "0")
    tab.click("Save")
    expect tab.is_visible("Choose from 1 to 60 days.")

    tab.type("Days for glazing", "3")
    tab.type("Time zone", "Atlantis")
    tab.click("Save")
    expect tab.is_visible("Choose a time zone from the list.")

    tab.type("Time zone", "honolulu")
    tab.click("Pacific/Honolulu")
    tab.click("Save")
    expect admin.send(Server.studio_settings.current())
      == Settings { time_zone: "Pacific/Honolulu", glazing_days: 3, collecting_days: 7 }

    expect admin.send(Server.kiln.schedule()).today == march(0)
  })
}

test "staff can't change the settings" {
  play(() => {
    (sam, _) = invited("sam", :staff)
    change = Edit.of(Settings(Studio {}), Settings(Studio { time_zone: "Asia/Tokyo" }))
    expect sam.send(Server.studio_settings.update(change)) fails e and e.kind is :forbidden
  })
}

// ## Opening days

test "opening at weekends moves each step to open days, and its owner is told" with test_tabs {
  play(() => {
    (admin, ann, bo) = (signed_in("admin"), joined("ann"), joined("bo"))
    post_firing(admin, :bisque, march(7))
    for day in [march(19), march(33)] { post_firing(admin, :glaze, day) }
    _ = (record_piece(ann, "Mug", :raw), record_piece(bo, "Bowl", :raw))
    leave_on(ann, march(6))
    expect piece_named(ann, "Mug").plan.glazing == between(march(8), march(12))

    (tab, since) = (admin.open_tab("/settings"), checkpoint())
    for weekday in Weekday.all[..5] { tab.click(weekday.title) }
    tab.click("Save the opening days")
    wait_for_mail()
    plan = piece_named(ann, "Mug").plan
    expect plan.glazing == open_days(5, march(13), march(27))
    expect plan.second_firing == :booked(march(33))
    expect plan.collecting == open_days(7, march(34), march(55))

    line = "Mug: first firing Mar 7, glaze Mar 13–27 (5 open days), second firing Apr 2, collect Apr 3–24 (7 open days)."
    expect ann.open_tab("/shelf").texts(css(".updates li > *")) == [
      "Mar 1",
      "From Tue, Mar 2, the studio opens on Saturday and Sunday.",
      line,
      "Your shelf can be cleared from Sun, Apr 25.",
    ]
    expect mail_to("ann", since) == [latest(ann)]
    expect latest(bo) == "nothing" and mail_to("bo", since) == []
  })
}

test "a last day that's closed promises the next open day, as the preview says" {
  play(() => {
    ann = joined("ann")
    open_on(signed_in("admin"), [:tuesday, :thursday, :saturday])
    _ = record_piece(ann, "Mug", :finished)
    expect ann.send(Server.departures.preview(own_id(ann), date_of(march(31)))).clear_on
      == march(33)
    leave_on(ann, march(31))
    expect piece_named(ann, "Mug").plan.collecting == open_days(14, march(2), march(32))
    expect shelf_of(ann).clear_on == march(33) and shelf_of(ann).last_day == march(31)
  })
}

test "a moved firing leaves a piece as many open days, as the preview says" {
  play(() => {
    (admin, ann) = (signed_in("admin"), joined("ann"))
    open_on(admin, [:tuesday, :thursday, :saturday])
    _ = record_piece(ann, "Mug", :glazed)
    post_firing(admin, :glaze, march(4))
    leave_on(ann, march(30))
    expect piece_named(ann, "Mug").plan.collecting == open_days(11, march(6), march(30))

    delays =
      admin.send(Server.firings.delays_if_canceled(firing_on(admin, march(4)), date_of(march(13))))
    expect delays.map(it => (it.was, it.becomes)) == [(some(march(31)), some(march(40)))]
    move_firing(admin, march(4), march(13))
    expect piece_named(ann, "Mug").plan.collecting == open_days(11, march(16), march(39))
  })
}

test "new opening days leave today and earlier days as they were" {
  chosen_on = each(4, 7)
  play(() => {
    (admin, ann) = (signed_in("admin"), joined("ann"))
    _ = record_piece(ann, "Mug", :bisqued)
    leave_on(ann, march(3))
    skip_days(chosen_on - 1)
    open_on(admin, [:saturday, :sunday])
    plan = piece_named(ann, "Mug").plan
    if chosen_on == 4 {
      expect plan.glazing == open_days(5, march(2), march(7))
    } else {
      expect plan.glazing is :missed and plan.collecting == open_days(7, march(7), march(28))
    }
  })
}

test "a member is told if their days are swapped for others, though their dates stay the same" {
  play(() => {
    (admin, ann) = (signed_in("admin"), joined("ann"))
    open_on(admin, [:tuesday, :thursday, :saturday])
    _ = record_piece(ann, "Mug", :finished)
    leave_on(ann, march(30))
    open_on(admin, [:saturday, :tuesday, :thursday, :tuesday])
    expect latest(ann) == "nothing"

    was = piece_named(ann, "Mug").plan
    open_on(admin, [:tuesday, :wednesday, :saturday])
    expect piece_named(ann, "Mug").plan == was
    expect latest(ann)
      .contains("on Tuesday, Wednesday and Saturday. Mug: collect Mar 2–30 (13 open days).")
  })
}

test "the opening days are kept when other settings are saved, and a slip can be undone" {
  play(() => {
    (admin, ann) = (signed_in("admin"), joined("ann"))
    _ = record_piece(ann, "Mug", :finished)
    leave_on(ann, march(1))
    open_on(admin, [:sunday])
    change_settings(admin, glazing_days: 2)
    expect piece_named(ann, "Mug").plan.collecting == open_days(7, march(7), march(49))

    open_on(admin, Weekday.all.list())
    expect piece_named(ann, "Mug").plan.collecting == between(march(2), march(8))
  })
}

test "only an admin chooses the opening days, and has to choose one" with test_tabs {
  play(() => {
    (admin, (sam, _)) = (signed_in("admin"), invited("sam", :staff))
    usual = admin.send(Server.studio_settings.opening_days())
    choosing = Server.studio_settings.set_opening_days(Edit.of(usual, [:monday]))
    expect sam.send(choosing) fails e and e.kind is :forbidden

    // Counting open days would never end, so the server doesn't leave this to the page.
    no_days = `{"change":{"was":["monday"],"now":[]}}`
    refusal = admin.post("/_calls/studio_settings/set_opening_days", no_days)
    expect refusal.status() == 400 and refusal.contains("Choose at least one day.")

    tab = admin.open_tab("/settings")
    for weekday in Weekday.all { tab.click(weekday.title) }
    tab.click("Save the opening days")
    expect tab.is_visible("Choose at least one day.")
    expect admin.send(Server.studio_settings.opening_days()) == Weekday.all.list()
  })
}
