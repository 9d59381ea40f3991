// How dates are written, wherever someone reads one.
import test_tabs { css }
import server/scenarios { TestClient, checkpoint, wait }
import ../share/days { date_of }
import ../share/pottery { Stage }
import ./account { joined, signed_in }
import ./helpers {
  cancel_firing, close_studio, firing_on, latest, leave_on, mail_to, march, marking_done,
  move_firing, open_on, own_id, post_firing, record_piece, refusal, releasing, set_last_day_for,
  shelf_of, skip_days, steps_shown, take_off_piece, wait_for_mail,
}
import ./main { play }
import ./kiln
import ./firings

with scenarios, test_tabs

fn on(year: Int, month: Int, day: Int) -> Day { day_of(time.Date { year, month, day }) }

test "a firing that's posted for next year is told and shown with its year" {
  play(() => {
    (sam, ann) = (signed_in("admin"), joined("ann"))
    _ = record_piece(ann, "Mug", :glazed)
    leave_on(ann, march(2))
    since = checkpoint()
    post_firing(sam, :glaze, on(2028, 3, 5))
    wait_for_mail()
    expect latest(ann)
      == "A glaze firing is posted for Sun, Mar 5, 2028. Mug: second firing Mar 5, 2028, collect Mar 6–12, 2028. Your shelf can be cleared from Mon, Mar 13, 2028."
    expect mail_to("ann", since) == [latest(ann)]
    expect steps_shown(ann.open_tab("/shelf")) == "Done | Done | Sun, Mar 5, 2028 | Mar 6–12, 2028"
    expect sam.open_tab("/shelves").texts(css("tbody tr"))
      == ["ann Leaving 1 1 Tue, Mar 2 Mon, Mar 13, 2028"]
  })
}

test "days that began last year are told with both years" {
  play(() => {
    skip_days(19)
    _ = record_piece(joined("ann"), "Mug", :bisqued)
    skip_days(on(2028, 3, 1) - march(20))
    (sam, ann) = (signed_in("admin"), signed_in("ann"))
    leave_on(ann, on(2028, 3, 25))
    post_firing(sam, :glaze, on(2028, 3, 28))
    expect latest(ann)
      == "A glaze firing is posted for Tue, Mar 28. Mug: glaze Mar 21, 2027 – Mar 25, 2028, second firing Mar 28, collect Mar 29 – Apr 4. Your shelf can be cleared from Wed, Apr 5."
  })
}

const digits = ascii_set("0123456789")

// The dates in a text that a reader would put in the wrong year. The scene below has December 2027
// and the first months of 2028, so a date's month says which year it's really in.
fn misleading_dates(text: Str, today: Day) -> List<Text> {
  var found = List<Text>()
  for (month, year) in [("Dec", 2027), ("Jan", 2028), ("Feb", 2028), ("Mar", 2028), ("Apr", 2028)] {
    if year == date_of(today).year { continue }
    for part in text.split_text("{month} ").list()[1..] {
      numbers = part.bytes.skip(0, digits)
      rest = part[numbers..]
      after_range = rest.strip_prefix("–").map(it => it[it.bytes.skip(0, digits)..]) else rest

      // In "Jan 26 – Feb 2, 2028", one year does for both. A calendar's square has a colon.
      has_year = after_range.starts_with(", {year}") or (year == 2028 and rest.starts_with(" – "))
      if numbers > 0 and not has_year and not rest.starts_with(":") {
        found.push("{month} {part.first_bytes(20)}")
      }
    }
  }

  found
}

// All that staff can read, on every screen and in each dialog that has a date. Updates keep their
// words, so those are left out.
fn read_screens(sam: TestClient, members: [TestClient], firing_id: Str) -> Text {
  tab = sam.open_tab("/today")
  var text = ""
  for path in ["/today", "/kiln", "/shelves", "/opening", "/people", "/settings"] {
    tab.visit(path)
    text += tab.screen()
  }

  tab.visit("/kiln/{firing_id}")
  tab.click("Cancel this firing")
  text += tab.screen()
  for member in members {
    tab.visit("/shelves/{own_id(member)}")
    if tab.count(css("summary")) > 0 { tab.click(css("summary")) }
    var shown = tab.screen()
    for words in tab.texts(css(".updates b, .updates p")) { shown = shown.replace(words, "") }
    text += shown
    if shelf_of(member).released_on is not none { continue }
    for button in ["Change the last day", "Record a piece"] {
      tab.click(button)
      text += tab.texts(css("dialog")).join("\n")
      tab.click("Never mind")
    }
  }

  text
}

test "around New Year, no screen, update, email or refusal leaves out another year" {
  set_time_limit(2m)
  (start, today) = (on(2027, 12, 24), on(2027, 12, 24) + each(2, 7, 8, 20))
  play(() => {
    skip_days(start - march(1))
    (sam, ann, bo, cy) = (signed_in("admin"), joined("ann"), joined("bo"), joined("cy"))
    for stage in Stage.all {
      _ = (
        record_piece(ann, stage.title, stage, start),
        record_piece(bo, stage.title, stage, start),
      )
    }

    _ = record_piece(ann, "Cracked", :raw, start)
    take_off_piece(ann, "Cracked", :discarded)
    for member in [copy ann, copy cy] { leave_on(member, start) }
    for day in [start, on(2028, 1, 15), on(2028, 1, 16)] { post_firing(sam, :bisque, day) }
    for day in [start + 1, on(2028, 1, 25), on(2028, 4, 2)] { post_firing(sam, :glaze, day) }
    cancel_firing(sam, start)
    close_studio(sam, on(2027, 12, 31), on(2028, 1, 1))
    skip_days(1)
    sam.send(releasing(cy))
    skip_days(today - start - 1)

    since = checkpoint()
    set_last_day_for(sam, bo, on(2028, 1, 28))
    cancel_firing(sam, on(2028, 1, 16))
    move_firing(sam, start + 1, on(2028, 1, 26))
    sam.send(Server.kiln.post(:bisque, date_of(on(2028, 1, 14)), 2, ""))
    open_on(sam, [:monday, :tuesday, :wednesday, :thursday, :friday, :saturday])
    wait(1m)
    id = firing_on(sam, on(2028, 1, 14))
    text = [
      read_screens(sam, [copy ann, copy bo, copy cy], id),
      (mail_to("ann", since) + mail_to("bo", since)).join("\n"),
      refusal(sam, marking_done(sam, on(2028, 1, 14))),
      refusal(sam, Server.firings.cancel(id, date_of(today))),
      refusal(sam, Server.kiln.post(:bisque, date_of(on(2028, 1, 14)), 1, "")),
    ].join("\n")

    leave_on(sam, on(2028, 1, 28))
    expect misleading_dates("{text}\n{refusal(sam, releasing(sam))}", today) == []
  })
}
