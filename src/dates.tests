// How dates are written, wherever someone reads one.
import test_tabs { css }
import server/scenarios { checkpoint, wait }
import ./account { joined, signed_in }
import ./helpers {
  latest, leave_on, mail_to, march, post_firing, record_piece, skip_days, steps_shown,
}
import ./main { play }

with scenarios, test_tabs

fn on(year: Int, month: Int, day: Int) -> Day { day_of(time.Date { year, month, day }) }

test "a firing that's posted for next year is told and shown with its year" {
  play(() => {
    (sam, ann) = (signed_in("admin"), joined("ann"))
    _ = record_piece(ann, "Mug", :glazed)
    leave_on(ann, march(2))
    since = checkpoint()
    post_firing(sam, :glaze, on(2028, 3, 5))
    wait(20s)
    expect latest(ann)
      == "A glaze firing is posted for Sun, Mar 5, 2028. Mug: second firing Mar 5, 2028, collect Mar 6–12, 2028. Your shelf can be cleared from Mon, Mar 13, 2028."
    expect mail_to("ann", since) == [latest(ann)]
    expect steps_shown(ann.open_tab("/shelf")) == "Done | Done | Sun, Mar 5, 2028 | Mar 6–12, 2028"
    expect sam.open_tab("/shelves").texts(css("tbody tr"))
      == ["ann Leaving 1 1 Tue, Mar 2 Mon, Mar 13, 2028"]
  })
}

test "days that began last year are told with both years" {
  play(() => {
    skip_days(19)
    _ = record_piece(joined("ann"), "Mug", :bisqued)
    skip_days(on(2028, 3, 1) - march(20))
    (sam, ann) = (signed_in("admin"), signed_in("ann"))
    leave_on(ann, on(2028, 3, 25))
    post_firing(sam, :glaze, on(2028, 3, 28))
    expect latest(ann)
      == "A glaze firing is posted for Tue, Mar 28. Mug: glaze Mar 21, 2027 – Mar 25, 2028, second firing Mar 28, collect Mar 29 – Apr 4. Your shelf can be cleared from Wed, Apr 5."
  })
}
