import calls { Seen }
import test_tabs { css }
import server/scenarios { checkpoint }
import ./account { joined, signed_in }
import ./helpers {
  adding_like, all_mail, cancel_firing, finish_firing, latest, leave_on, mail_to, march,
  marking_done, own_id, post_firing, record_piece, releasing, set_last_day_for, shelf_of, skip_days,
  take_off_piece, wait_for_mail,
}
import ./main { play }
import ./pieces
import ./departures

with scenarios

test "a cancellation is shown and mailed to those it delays, and to nobody else" with test_tabs {
  play(() => {
    (sam, ann, bo) = (signed_in("admin"), joined("ann"), joined("bo"))
    for day in [march(4), march(11)] { post_firing(sam, :bisque, day) }
    _ = (record_piece(ann, "Mug", :raw), record_piece(bo, "Bowl", :finished))
    leave_on(ann, march(2))

    since = checkpoint()
    cancel_firing(sam, march(4))
    wait_for_mail()
    line =
      "Mug: first firing Mar 11, glaze Mar 12–16, second firing not posted yet, 7 days to collect."
    expect ann.open_tab("/shelf").texts(css(".updates li > *")) == [
      "Mar 1",
      "The bisque firing on Thu, Mar 4 is canceled.",
      line,
      "Your shelf is kept until the firings it needs are posted.",
    ]
    expect mail_to("ann", since) == [latest(ann)]
    expect latest(bo) == "nothing" and mail_to("bo", since) == []
  })
}

test "a member hears when a firing is posted for their pieces, and which of them came out" {
  play(() => {
    (sam, ann) = (signed_in("admin"), joined("ann"))
    (_, bowl) = (record_piece(ann, "Mug", :glazed), record_piece(ann, "Bowl", :glazed))
    post_firing(sam, :glaze, march(1))
    expect latest(ann) == "A glaze firing is posted for Mon, Mar 1. Mug, Bowl: second firing Mar 1."
    sam.send(marking_done(sam, march(1), left_out: [bowl]))
    expect latest(ann)
      == "The glaze firing on Mon, Mar 1 is done. Mug: ready to collect. Bowl: second firing not posted yet."
  })
}

test "a member hears what staff do to their shelf, but not what they do themselves" {
  play(() => {
    (sam, ann) = (signed_in("admin"), joined("ann"))
    _ = (record_piece(ann, "Mug", :raw), record_piece(ann, "Bowl", :finished, march(0)))
    leave_on(ann, march(9))
    expect latest(ann) == "nothing"

    take_off_piece(sam, "Mug", :discarded, owner_id: own_id(ann))
    expect latest(ann) == "Staff took a piece off your shelf. Mug: broken or recycled."
    set_last_day_for(sam, ann, march(0))
    expect latest(ann)
      == "Staff set your last day to Sun, Feb 28. Bowl: collect Mar 2–8. Your shelf can be cleared from Tue, Mar 9."

    skip_days(8)
    sam.send(releasing(ann))
    expect latest(ann) == "Your shelf has been released. 1 piece was left behind."
    sam.send(Server.departures.stay(own_id(ann), Seen.of(some(march(0)))))
    expect latest(ann).starts_with("Staff removed your leaving date.")
  })
}

test "when staff take a piece off, the update doesn't give the new day for clearing" {
  play(() => {
    (sam, ann) = (signed_in("admin"), joined("ann"))
    _ = (record_piece(ann, "Bowl", :finished), record_piece(ann, "Mug", :glazed))
    leave_on(ann, march(2))
    post_firing(sam, :glaze, march(26))
    expect shelf_of(ann).clear_on == march(34)

    skip_days(11)
    take_off_piece(sam, "Mug", :discarded, owner_id: own_id(ann))
    expect latest(ann) == "Staff took a piece off your shelf. Mug: broken or recycled."
    expect shelf_of(ann).clear_on == march(9)
  })
}

test "a member hears that staff put a piece back, but not that they did so themselves"
    with test_tabs {
  play(() => {
    (sam, ann) = (signed_in("admin"), joined("ann"))
    putting_back = Server.pieces.put_back(own_id(ann), record_piece(ann, "Mug", :finished))
    since = checkpoint()
    take_off_piece(ann, "Mug", :collected)
    ann.send(putting_back)
    wait_for_mail()
    expect latest(ann) == "nothing" and mail_to("ann", since) == []

    take_off_piece(sam, "Mug", :collected, owner_id: own_id(ann))
    wait_for_mail()
    sam.send(putting_back)
    wait_for_mail()
    expect ann.open_tab("/shelf").texts(css(".updates li > *")) == [
      "Mar 1",
      "Staff put Mug back on your shelf.",
      "Mug: ready to collect.",
      "Mar 1",
      "Staff took a piece off your shelf.",
      "Mug: collected.",
    ]
    expect mail_to("ann", since).size == 2
    expect all_mail(since)[1].body
      .starts_with("Staff put Mug back on your shelf.\n\nMug: ready to collect.\n")
  })
}

test "a departing member is given the dates of just the piece that was put back, as they are now" {
  play(() => {
    (sam, ann) = (signed_in("admin"), joined("ann"))
    (mug, _) = (record_piece(ann, "Mug", :glazed), record_piece(ann, "Bowl", :finished))
    leave_on(ann, march(10))
    for day in [march(2), march(9)] { post_firing(sam, :glaze, day) }
    take_off_piece(ann, "Mug", :discarded)
    skip_days(2)
    finish_firing(sam, march(2))

    sam.send(Server.pieces.put_back(own_id(ann), mug))
    expect latest(ann)
      == "Staff put Mug back on your shelf. Mug: second firing Mar 9, collect Mar 10–16. Your shelf can be cleared from Wed, Mar 17."
  })
}

test "a shelf keeps its ten latest updates" {
  play(() => {
    (sam, ann) = (signed_in("admin"), joined("ann"))
    for number in 1..=8 { _ = record_piece(ann, "Mug {number}", :raw) }
    for number in reverse 2..=13 { post_firing(sam, :bisque, march(number)) }
    expect shelf_of(ann).updates.size == 10
    expect latest(ann).ends_with("Mug 6, Mug 7, Mug 8: first firing Mar 2.")
  })
}

test "an update names every piece, and those that stand alike share a line" with test_tabs {
  play(() => {
    (sam, ann) = (signed_in("admin"), joined("ann"))
    _ = record_piece(ann, "Mug", :raw)
    ann.send(adding_like(ann, "Mug", 5))
    mugs = shelf_of(ann).pieces.map(it => it.shown.id)
    _ = record_piece(ann, "Teapot", :raw)
    leave_on(ann, march(6))
    for day in [march(7), march(14)] { post_firing(sam, :bisque, day) }
    post_firing(sam, :glaze, march(26))
    skip_days(6)

    since = checkpoint()
    sam.send(marking_done(sam, march(7), left_out: mugs))
    wait_for_mail()
    expect ann.open_tab("/shelf").texts(css(".updates li:first-child p")) == [
      "Mug, Mug 2, Mug 3, Mug 4, Mug 5, Mug 6: first firing Mar 14, glaze Mar 15–19, second firing Mar 26, collect Mar 27 – Apr 2.",
      "Teapot: glaze Mar 8–12, second firing Mar 26, collect Mar 27 – Apr 2.",
      "Your shelf can be cleared from Sat, Apr 3.",
    ]
    expect mail_to("ann", since) == [latest(ann)]
  })
}

test "a full shelf is named in full, in shelf order, and mailed in full" {
  set_time_limit(2m)
  play(() => {
    (sam, ann) = (signed_in("admin"), joined("ann"))
    names: List<Text> = List.filled_by(200, i => "{"🫖".repeat(56)} {299 - i}")
    for i, name in names {
      _ = record_piece(ann, name, if i % 2 == 0 { :glazed } else { :raw })
    }

    since = checkpoint()
    set_last_day_for(sam, ann, march(2))
    wait_for_mail()
    (glazed, raw) = (names.chunks(2).map(it => copy it[0]), names.chunks(2).map(it => copy it[1]))
    expect shelf_of(ann).updates[0].lines == [
      "{glazed.join(", ")}: second firing not posted yet, 7 days to collect.",
      "{raw.join(", ")}: first firing not posted yet, 5 days to glaze, 7 days to collect.",
      "Your shelf is kept until the firings it needs are posted.",
    ]
    expect mail_to("ann", since) == [latest(ann)]
  })
}

test "when staff enter or remove a last day, the update gives each plan that this changed" {
  play(() => {
    (sam, ann) = (signed_in("admin"), joined("ann"))
    _ = record_piece(ann, "Mug", :bisqued)
    since = checkpoint()
    set_last_day_for(sam, ann, march(2))
    wait_for_mail()
    expect latest(ann)
      == "Staff set your last day to Tue, Mar 2. Mug: glaze Mar 2–6, second firing not posted yet, 7 days to collect. Your shelf is kept until the firings it needs are posted."
    expect mail_to("ann", since) == [latest(ann)]

    set_last_day_for(sam, ann, march(3))
    expect latest(ann)
      == "Staff set your last day to Wed, Mar 3. Your shelf is kept until the firings it needs are posted."

    sam.send(Server.departures.stay(own_id(ann), Seen.of(some(march(3)))))
    expect latest(ann) == "Staff removed your leaving date. Mug: ready to glaze."
  })
}
