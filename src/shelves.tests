// The shelf's screen.
import test_tabs { css, role }
import server/scenarios { wait }
import ../share/days { date_of }
import ../share/pottery { Stage }
import ./account { joined, signed_in }
import ./helpers {
  close_studio, open_on, firing_on, leave_on, march, own_id, skip_days, post_firing, record_piece,
  shelf_of, steps_shown, names_on_shelf, take_off_piece, adding_like,
}
import ./main { play }
import ./closures

with scenarios, test_tabs

test "a member records a piece, and sees which firing it will be in" {
  play(() => {
    sam = signed_in("admin")
    post_firing(sam, :glaze, march(2))
    post_firing(sam, :bisque, march(4))
    tab = joined("ann").open_tab("/")
    expect tab.address() == "/shelf" and tab.is_visible("0 pieces")

    tab.click("Record a piece")
    tab.type("Name", " ")
    tab.click("Put it on the shelf")
    expect tab.is_visible("Name the piece, in up to 60 characters.")
    tab.type("Name", "Tall mug")
    tab.type("Begun on", "2027-02-20")
    tab.click("Put it on the shelf")
    expect tab.is_visible("1 piece") and tab.is_visible("Begun Feb 20")
    expect steps_shown(tab) == "Thu, Mar 4 | Once fired | Once glazed | Once fired"
  })
}

test "a member glazes a piece, takes that back, and renames it" {
  play(() => {
    ann = joined("ann")
    _ = record_piece(ann, "Mug", :bisqued)
    tab = ann.open_tab("/shelf")
    expect steps_shown(tab) == "Done | Any day | Once glazed | Once fired"
    tab.click("Mark Mug glazed")
    expect steps_shown(tab) == "Done | Done | No date yet | Once fired"

    tab.click("More for Mug")
    tab.click("It isn't glazed yet")
    expect steps_shown(tab) == "Done | Any day | Once glazed | Once fired"

    tab.click("More for Mug")
    tab.click("Edit")
    tab.type("Name", "Cup")
    tab.click("Save")
    expect tab.texts(css(".piece h3")) == ["Cup"]
  })
}

test "a member collects a piece, and can undo that" {
  play(() => {
    ann = joined("ann")
    _ = record_piece(ann, "Mug", :finished)
    tab = ann.open_tab("/shelf")
    tab.click("Mark Mug collected")
    expect tab.is_visible("0 pieces")
    tab.click("Undo")
    expect tab.is_visible("1 piece")

    wait(1s)
    tab.click("More for Mug")
    tab.click("Broken or recycled")
    tab.click("Off the shelf (1)")
    expect tab.is_visible("Broken or recycled, Mar 1")
    tab.click("Put Mug back")
    expect tab.is_visible("1 piece")
  })
}

test "a piece is recorded once, whatever the network does" {
  play(() => {
    ann = joined("ann")
    tab = ann.open_tab("/shelf")
    tab.click("Record a piece")
    tab.type("Name", "Mug")
    tab.set_network(each(:lost_request(1), :lost_reply(1), :repeat(5s)))
    tab.click("Put it on the shelf")
    wait(45s)
    expect shelf_of(ann).pieces.size == 1
  })
}

test "its owner or staff add more like a piece, at any stage" {
  play(() => {
    (sam, ann) = (signed_in("admin"), joined("ann"))
    stage = Stage.all[each(0..4)]
    _ = (record_piece(ann, "Mug", stage), record_piece(ann, "Bowl", :raw))
    tab = if each(true, false) {
      ann.open_tab("/shelf")
    } else {
      sam.open_tab("/shelves/{own_id(ann)}")
    }

    tab.click("More for Mug")
    tab.click("Add more like this")
    expect tab.is_visible("Add more like Mug") and tab.value("How many") == "1"
    tab.type("How many", "2")
    tab.click("Add")
    expect tab.texts(css(".piece h3")) == ["Mug", "Bowl", "Mug 2", "Mug 3"]
    expect tab.is_visible("Added 2 pieces at the end of the shelf.")
      and tab.count(css("dialog")) == 0
    expect shelf_of(ann).pieces.map(it => it.shown.stage) == [stage, :raw, stage, stage]

    tab.click("More for Mug 2")
    tab.click("Add more like this")
    tab.click("Add")
    expect tab.texts(css(".piece h3")) == ["Mug", "Bowl", "Mug 2", "Mug 3", "Mug 4"]
  })
}

test "the form for adding more takes 1 to 20, and starts at 1 again" {
  play(() => {
    ann = joined("ann")
    _ = record_piece(ann, "Mug", :raw)
    tab = ann.open_tab("/shelf")
    tab.click("More for Mug")
    tab.click("Add more like this")
    tab.type("How many", each("0", "21", "1.5", ""))
    tab.click("Add")
    expect tab.count(css("dialog .field-error")) == 1 and names_on_shelf(ann) == ["Mug"]

    tab.click("Never mind")
    tab.click("More for Mug")
    tab.click("Add more like this")
    expect tab.value("How many") == "1"
    tab.type("How many", "20")
    tab.click("Add")
    expect tab.is_visible("21 pieces")
  })
}

test "the form for adding more says so if the original has left the shelf meanwhile" {
  play(() => {
    ann = joined("ann")
    _ = record_piece(ann, "Mug", :finished)
    tab = ann.open_tab("/shelf")
    tab.click("More for Mug")
    tab.click("Add more like this")
    take_off_piece(ann, "Mug", :collected)
    wait(3s)
    expect tab.count(css(".piece")) == 0
    tab.click("Add")
    expect tab.has_text(css("dialog"), "That piece is no longer on the shelf.")
    expect shelf_of(ann).pieces.is_empty()
  })
}

test "more are added once, whatever the network does" {
  play(() => {
    ann = joined("ann")
    _ = record_piece(ann, "Mug", :raw)
    tab = ann.open_tab("/shelf")
    tab.click("More for Mug")
    tab.click("Add more like this")
    tab.set_network(each(:lost_request(1), :lost_reply(1), :repeat(5s)))
    tab.click("Add")
    wait(45s)
    expect names_on_shelf(ann) == ["Mug", "Mug 2"]
  })
}

test "a member gives a leaving date, and sees their extra days" {
  play(() => {
    (sam, ann) = (signed_in("admin"), joined("ann"))
    _ = (record_piece(ann, "Mug", :raw), record_piece(ann, "Bowl", :glazed))
    post_firing(sam, :bisque, march(4))
    for day in [march(5), march(11)] { post_firing(sam, :glaze, day) }

    tab = ann.open_tab("/shelf")
    tab.click("Give a leaving date")
    tab.type("Last day as a member", "2027-03-06")
    expect tab.has_text(css("dialog"), "the shelf could be cleared from Fri, Mar 19.")
    tab.click("Save the date")

    expect steps_shown(tab)
      == "Thu, Mar 4 | Mar 5–9 | Thu, Mar 11 | Mar 12–18 | Done | Done | Fri, Mar 5 | Mar 6–12"
    expect tab.texts(css(".leaving dt + dd")) == ["Sat, Mar 6", "Still a member", "Fri, Mar 19"]
    expect tab.texts(css(".runs li")) == ["Glaze Mar 7–9", "Collect Mar 7–18"]
    expect tab.count(css(".day.member")) == 6
    expect tab.texts(css(".day.glazing")) == ["7", "8", "9"]
    expect tab.count(css(".day.collecting")) == 12
    expect tab.is_visible(role(:img, "Thu, Mar 11: collect, firing"))
      and tab.is_visible(role(:img, "Fri, Mar 19: shelf cleared"))

    tab.click("Change the last day")
    tab.click("Not leaving after all")
    expect tab.is_visible("Give a leaving date")
  })
}

test "a leaving date that would be refused has no preview" {
  play(() => {
    tab = joined("ann").open_tab("/shelf")
    tab.click("Give a leaving date")
    tab.type("Last day as a member", "2027-03-06")
    expect tab.has_text(css("dialog"), "could be cleared")
    tab.type("Last day as a member", each("9999-12-31", "2027-02-28"))
    expect not tab.has_text(css("dialog"), "could be cleared") and tab.count(role(:alert)) == 0
    expect tab.count(css("dialog .warning")) == 1
  })
}

test "a former member's screen counts down their days" {
  play(() => {
    ann = joined("ann")
    _ = record_piece(ann, "Mug", :bisqued)
    leave_on(ann, march(2))
    skip_days(2)
    tab = ann.open_tab("/shelf")
    expect tab.texts(css(".leaving dt + dd")) == ["Tue, Mar 2", "Glazing only", "No date yet"]
    expect steps_shown(tab) == "Done | Until Mar 6 | No date yet | 7 days"
    expect tab.is_visible("4 days left") and tab.is_visible("Mark Mug glazed")
    expect not tab.is_visible("Change the last day")

    skip_days(4)
    expect tab.texts(css(".leaving dt + dd")) == ["Tue, Mar 2", "Collecting only", "Sun, Mar 14"]
    expect steps_shown(tab) == "Done | Time ran out | Skipped | Until Mar 13"
    expect not tab.is_visible("Mark Mug glazed")

    skip_days(7)
    expect tab.texts(css(".leaving dt + dd")) == ["Tue, Mar 2", "No visit", "Sun, Mar 14"]
    expect tab.is_visible("None are left.")
  })
}

test "a former member is told that a new piece earns no days" {
  play(() => {
    ann = joined("ann")
    leave_on(ann, march(1))
    skip_days(1)
    tab = ann.open_tab("/shelf")
    tab.click("Record a piece")
    expect tab.has_text(css("dialog"), "begun after Mon, Mar 1 earns no extra days.")
    tab.type("Name", "Late mug")
    tab.click("Put it on the shelf")
    expect tab.has_text(css(".piece"), "This was begun after the last day of membership")
    expect steps_shown(tab) == "No date yet | No extra days | Skipped | No extra days"
  })
}

test "every screen fits a phone, even with the longest names" {
  set_time_limit(2m)
  play(() => {
    (sam, ann) = (signed_in("admin"), joined("annemarie-van-der-westhuizen"))
    _ = (record_piece(ann, "W".repeat(60), :raw), record_piece(ann, "Bowl", :finished))
    post_firing(sam, :bisque, march(1))
    leave_on(ann, march(1))
    sam.send(Server.closures.post(date_of(march(3)), date_of(march(400)), "W".repeat(200)))
    skip_days(1)
    tab = sam.open_tab("/today")
    tab.resize(360, 740)
    (shelf, firing) = (own_id(ann), firing_on(sam, march(1)))
    paths: List<Text> = [
      "/today",
      "/kiln",
      "/kiln/{firing}",
      "/shelves",
      "/shelves/{shelf}",
      "/people",
      "/opening",
      "/settings",
    ]
    for path in paths {
      tab.visit(path)
      expect not tab.overflows_horizontally(css("html"))
    }

    tab.visit("/shelves/{shelf}")
    tab.click("More for {"W".repeat(60)}")
    tab.click("Add more like this")
    expect not tab.overflows_horizontally(css("dialog"))
    tab.click("Never mind")

    // An admin's header has the most links.
    for width in [650, 800, 1030] {
      tab.resize(width, 740)
      expect not tab.overflows_horizontally(css("html"))
    }
  })
}

test "the last day of membership counts, and so does the last day for collecting" {
  play(() => {
    (sam, ann) = (signed_in("admin"), joined("ann"))
    _ = (record_piece(ann, "Mug", :finished), record_piece(ann, "Jar", :glazed))
    post_firing(sam, :glaze, march(20))
    leave_on(ann, march(1))
    tab = ann.open_tab("/shelf")
    expect tab.is_visible("Still a member")

    skip_days(7)
    expect steps_shown(tab).starts_with("Done | Done | Done | Until Mar 8 |")
    expect tab.is_visible("today is the last day") and tab.is_visible("Collecting only")
    expect tab.is_visible("Next: collect from Sun, Mar 21")

    skip_days(1)
    expect steps_shown(tab).starts_with("Done | Done | Done | Time ran out |")
    expect tab.is_visible("No visit") and tab.texts(css(".runs li")) == ["Collect Mar 21–27"]
  })
}

test "the calendar for a distant leaving date shows the weeks around it" {
  play(() => {
    ann = joined("ann")
    leave_on(ann, march(150))
    tab = ann.open_tab("/shelf")
    expect tab.count(css(".day")) == 14 and tab.is_visible("None are needed.")
    expect tab.is_visible(role(:img, "Wed, Jul 28: member"))
    expect tab.is_visible(role(:img, "Thu, Jul 29: shelf cleared"))
  })
}

test "a calendar that ends before the plan does says so" {
  play(() => {
    (sam, ann) = (signed_in("admin"), joined("ann"))
    open_on(sam, [:wednesday])
    _ = record_piece(ann, "Mug", :bisqued)
    post_firing(sam, :glaze, march(33))
    leave_on(ann, march(3))
    tab = ann.open_tab("/shelf")
    expect tab.texts(css(".runs li")).last() == "Collect Apr 7 – May 19 (7 open days)"
    expect tab.count(css(".day")) == 70 and tab.is_visible(role(:img, "Sun, May 9: closed"))
    expect tab.texts(css(".calendar + .runs-on"))
      == ["The calendar ends on Sun, May 9, but the plan runs on."]

    // It still does while another piece leaves the shelf with no day for clearing.
    _ = record_piece(ann, "Bowl", :raw)
    wait(3s)
    expect shelf_of(ann).clear_on is none and tab.count(css(".runs-on")) == 1
  })
}

test "a calendar that shows the whole plan doesn't say that it runs on" {
  play(() => {
    (sam, ann) = (signed_in("admin"), joined("ann"))
    _ = record_piece(ann, "Mug", :raw)
    leave_on(ann, march(6))
    tab = ann.open_tab("/shelf")
    expect tab.count(css(".day")) == 14 and tab.count(css(".runs-on")) == 0

    for day in [march(7), march(14)] { post_firing(sam, :bisque, day) }
    for day in [march(19), march(26)] { post_firing(sam, :glaze, day) }
    skip_days(2)
    ann.send(adding_like(ann, "Mug", 2))
    wait(3s)
    expect tab.is_visible(role(:img, "Sat, Mar 27: shelf cleared"))
    expect tab.count(css(".runs-on")) == 0
  })
}

test "the plan runs on if just the day for clearing is past the calendar's end" {
  play(() => {
    (sam, ann) = (signed_in("admin"), joined("ann"))
    _ = record_piece(ann, "Mug", :glazed)
    clear_on = march(each(70, 71))
    post_firing(sam, :glaze, clear_on - 8)
    leave_on(ann, march(1))
    tab = ann.open_tab("/shelf")
    expect shelf_of(ann).clear_on == clear_on and tab.count(css(".day")) == 70
    expect tab.count(css(".runs-on")) == if clear_on == march(71) { 1 } else { 0 }
  })
}

test "the plan runs on if just a firing is past the calendar's end" {
  play(() => {
    (sam, ann) = (signed_in("admin"), joined("ann"))
    leave_on(ann, march(1))
    skip_days(1)
    for stage in [Stage.raw, :glazed] { _ = record_piece(ann, stage.name, stage, march(2)) }
    post_firing(sam, each(:bisque, :glaze), march(80))
    expect shelf_of(ann).clear_on is none
    expect ann.open_tab("/shelf").texts(css(".runs-on"))
      == ["The calendar ends on Sun, Mar 14, but the plan runs on."]
  })
}

test "a shelf marks closed days, offers none of them, and counts those that are open" {
  play(() => {
    (sam, ann) = (signed_in("admin"), joined("ann"))
    _ = record_piece(ann, "Mug", :bisqued)
    post_firing(sam, :glaze, march(8))
    leave_on(ann, march(3))
    skip_days(3)
    open_on(sam, [:saturday, :sunday])
    tab = ann.open_tab("/shelf")
    expect steps_shown(tab) == "Done | Until Mar 7 | Mon, Mar 8 | Mar 13 – Apr 3"
    expect tab.is_visible("3 of 5 open days left") and tab.is_visible("7 open days")
    expect tab.texts(css(".runs li"))
      == ["Glaze Mar 4–7 (3 open days)", "Collect Mar 13 – Apr 3 (7 open days)"]
    expect tab.texts(css(".day.glazing")) == ["4", "6", "7"]
    expect tab.texts(css(".day.collecting")) == ["13", "14", "20", "21", "27", "28", "3"]
    expect tab.is_visible(role(:img, "Wed, Mar 3: member"))
    expect tab.is_visible(role(:img, "Fri, Mar 5: closed"))
    expect tab.is_visible(role(:img, "Mon, Mar 8: closed, firing"))

    skip_days(3)
    expect tab.is_visible("today is the last of 5 open days")
  })
}

test "on a closed day, every shelf and Today say when the studio opens, and nobody is expected" {
  play(() => {
    (sam, ann, bo) = (signed_in("admin"), joined("ann"), joined("bo"))
    _ = (record_piece(ann, "Mug", :bisqued), record_piece(bo, "Bowl", :finished))
    for day in [march(8), march(15)] { post_firing(sam, :glaze, day) }
    leave_on(ann, march(3))
    skip_days(3)
    close_studio(sam, march(5), march(10))
    skip_days(3)
    (home, staying, office) =
      (ann.open_tab("/shelf"), bo.open_tab("/shelf"), sam.open_tab("/today"))
    notice = "The studio is closed today. It opens again on Thu, Mar 11 (in 4 days)."
    expect home.texts(css(".closed-notice")) == [notice]
    expect staying.texts(css(".closed-notice")) == [notice]
    expect office.texts(css(".closed-notice")) == [notice]
    expect home.is_visible("No visit") and home.is_visible("Next: glaze from Thu, Mar 11")
    expect steps_shown(staying) == "Done | Done | Done | Any open day"
    expect office.is_visible("Nobody is expected while the studio is closed.")
    expect office.count(css(".visitors li")) == 0

    skip_days(4)
    expect home.count(css(".closed-notice")) == 0 and office.count(css(".closed-notice")) == 0
    expect home.is_visible("Glazing only")
    expect office.texts(css(".visitors .badge")) == ["Glaze until Mar 12"]
  })
}

test "clicking and typing at random breaks nothing" {
  set_time_limit(2m)
  play(() => {
    (sam, ann) = (signed_in("admin"), joined("ann"))
    for stage in Stage.all { _ = record_piece(ann, stage.name, stage) }
    post_firing(sam, :bisque, march(1))
    leave_on(ann, march(3))
    client = if each(true, false) { ann } else { sam }
    client.open_tab("/").run_random_steps(60)
  })
}
