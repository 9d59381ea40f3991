import calls { Edit, Seen }
import test_tabs { css }
import server/scenarios { TestClient, becomes_true, checkpoint, kill, last_as_reply, start, wait }
import ../share/days { date_of }
import ../share/pottery { Description }
import ./account { joined, signed_in }
import ./helpers {
  adding_like, between, cancel_firing, finish_firing, latest, leave_on, mail_to, march,
  marking_done, open_on, own_id, piece_named, post_firing, record_piece, releasing,
  set_last_day_for, shelf_of, skip_days, take_off_piece,
}
import ./main { play }
import ./pieces
import ./departures
import ./studio_settings { Settings }
import ./people { invited }
import ./shelves

with scenarios

test "a cancellation is shown and mailed to those it delays, and to nobody else" with test_tabs {
  play(() => {
    (sam, ann, bo) = (signed_in("admin"), joined("ann"), joined("bo"))
    for day in [march(4), march(11)] { post_firing(sam, :bisque, day) }
    _ = (record_piece(ann, "Mug", :raw), record_piece(bo, "Bowl", :finished))
    leave_on(ann, march(2))

    since = checkpoint()
    cancel_firing(sam, march(4))
    wait(20s)
    line =
      "Mug: first firing Mar 11, glaze Mar 12–16, second firing not posted yet, 7 days to collect."
    expect ann.open_tab("/shelf").texts(css(".updates li > *")) == [
      "Mar 1",
      "The bisque firing on Thu, Mar 4 is canceled.",
      line,
      "Your shelf is kept until the firings it needs are posted.",
    ]
    expect since.outgoing_calls("MAIL ann@example.com").size == 1
    expect last_as_reply(since.outgoing_calls("MAIL ann@example.com")).body.contains(line)
    expect latest(bo) == "nothing" and since.outgoing_calls("MAIL bo@example.com").is_empty()
  })
}

test "a member hears when a firing is posted for their pieces, and which of them came out" {
  play(() => {
    (sam, ann) = (signed_in("admin"), joined("ann"))
    (_, bowl) = (record_piece(ann, "Mug", :glazed), record_piece(ann, "Bowl", :glazed))
    post_firing(sam, :glaze, march(1))
    expect latest(ann) == "A glaze firing is posted for Mon, Mar 1. Mug, Bowl: second firing Mar 1."
    sam.send(marking_done(sam, march(1), left_out: [bowl]))
    expect latest(ann)
      == "The glaze firing on Mon, Mar 1 is done. Mug: ready to collect. Bowl: second firing not posted yet."
  })
}

test "a member hears what staff do to their shelf, but not what they do themselves" {
  play(() => {
    (sam, ann) = (signed_in("admin"), joined("ann"))
    _ = (record_piece(ann, "Mug", :raw), record_piece(ann, "Bowl", :finished, march(0)))
    leave_on(ann, march(9))
    expect latest(ann) == "nothing"

    sam.send(
      Server.pieces.take_off(own_id(ann), Seen.of(piece_named(ann, "Mug").shown), :discarded)
    )
    expect latest(ann) == "Staff took a piece off your shelf. Mug: broken or recycled."
    sam.send(
      Server.departures.set_last_day(own_id(ann), Seen.of(some(march(9))), date_of(march(0)))
    )
    expect latest(ann)
      == "Staff set your last day to Sun, Feb 28. Bowl: collect Mar 2–8. Your shelf can be cleared from Tue, Mar 9."

    skip_days(8)
    sam.send(releasing(ann))
    expect latest(ann) == "Your shelf has been released. 1 piece was left behind."
    sam.send(Server.departures.stay(own_id(ann), Seen.of(some(march(0)))))
    expect latest(ann).starts_with("Staff removed your leaving date.")
  })
}

test "when staff take a piece off, the update doesn't give the new day for clearing" {
  play(() => {
    (sam, ann) = (signed_in("admin"), joined("ann"))
    _ = (record_piece(ann, "Bowl", :finished), record_piece(ann, "Mug", :glazed))
    leave_on(ann, march(2))
    post_firing(sam, :glaze, march(26))
    expect shelf_of(ann).clear_on == march(34)

    skip_days(11)
    sam.send(
      Server.pieces.take_off(own_id(ann), Seen.of(piece_named(ann, "Mug").shown), :discarded)
    )
    expect latest(ann) == "Staff took a piece off your shelf. Mug: broken or recycled."
    expect shelf_of(ann).clear_on == march(9)
  })
}

test "a member hears that staff put a piece back, but not that they did so themselves"
    with test_tabs {
  play(() => {
    (sam, ann) = (signed_in("admin"), joined("ann"))
    putting_back = Server.pieces.put_back(own_id(ann), record_piece(ann, "Mug", :finished))
    since = checkpoint()
    take_off_piece(ann, "Mug", :collected)
    ann.send(putting_back)
    wait(20s)
    expect latest(ann) == "nothing" and since.outgoing_calls("MAIL ann@example.com").is_empty()

    sam.send(
      Server.pieces.take_off(own_id(ann), Seen.of(piece_named(ann, "Mug").shown), :collected)
    )
    wait(20s)
    sam.send(putting_back)
    wait(20s)
    expect ann.open_tab("/shelf").texts(css(".updates li > *")) == [
      "Mar 1",
      "Staff put Mug back on your shelf.",
      "Mug: ready to collect.",
      "Mar 1",
      "Staff took a piece off your shelf.",
      "Mug: collected.",
    ]
    mails = since.outgoing_calls("MAIL ann@example.com")
    expect mails.size == 2
    expect last_as_reply(mails).body
      .starts_with("Staff put Mug back on your shelf.\n\nMug: ready to collect.\n")
  })
}

test "a departing member is given the dates of just the piece that was put back, as they are now" {
  play(() => {
    (sam, ann) = (signed_in("admin"), joined("ann"))
    (mug, _) = (record_piece(ann, "Mug", :glazed), record_piece(ann, "Bowl", :finished))
    leave_on(ann, march(10))
    for day in [march(2), march(9)] { post_firing(sam, :glaze, day) }
    take_off_piece(ann, "Mug", :discarded)
    skip_days(2)
    finish_firing(sam, march(2))

    sam.send(Server.pieces.put_back(own_id(ann), mug))
    expect latest(ann)
      == "Staff put Mug back on your shelf. Mug: second firing Mar 9, collect Mar 10–16. Your shelf can be cleared from Wed, Mar 17."
  })
}

test "a shelf keeps its ten latest updates" {
  play(() => {
    (sam, ann) = (signed_in("admin"), joined("ann"))
    for number in 1..=8 { _ = record_piece(ann, "Mug {number}", :raw) }
    for number in reverse 2..=13 { post_firing(sam, :bisque, march(number)) }
    expect shelf_of(ann).updates.size == 10
    expect latest(ann).ends_with("Mug 6, Mug 7, Mug 8: first firing Mar 2.")
  })
}

test "an update names every piece, and those that stand alike share a line" with test_tabs {
  play(() => {
    (sam, ann) = (signed_in("admin"), joined("ann"))
    _ = record_piece(ann, "Mug", :raw)
    ann.send(adding_like(ann, "Mug", 5))
    mugs = shelf_of(ann).pieces.map(it => it.shown.id)
    _ = record_piece(ann, "Teapot", :raw)
    leave_on(ann, march(6))
    for day in [march(7), march(14)] { post_firing(sam, :bisque, day) }
    post_firing(sam, :glaze, march(26))
    skip_days(6)

    since = checkpoint()
    sam.send(marking_done(sam, march(7), left_out: mugs))
    wait(20s)
    expect ann.open_tab("/shelf").texts(css(".updates li:first-child p")) == [
      "Mug, Mug 2, Mug 3, Mug 4, Mug 5, Mug 6: first firing Mar 14, glaze Mar 15–19, second firing Mar 26, collect Mar 27 – Apr 2.",
      "Teapot: glaze Mar 8–12, second firing Mar 26, collect Mar 27 – Apr 2.",
      "Your shelf can be cleared from Sat, Apr 3.",
    ]
    expect mail_to("ann", since) == [latest(ann)]
  })
}

test "a full shelf is named in full, in shelf order, and mailed in full" {
  set_time_limit(2m)
  play(() => {
    (sam, ann) = (signed_in("admin"), joined("ann"))
    names: List<Text> = List.filled_by(200, i => "{"🫖".repeat(56)} {299 - i}")
    for i, name in names {
      _ = record_piece(ann, name, if i % 2 == 0 { :glazed } else { :raw })
    }

    since = checkpoint()
    set_last_day_for(sam, ann, march(2))
    wait(20s)
    (glazed, raw) = (names.chunks(2).map(it => copy it[0]), names.chunks(2).map(it => copy it[1]))
    expect shelf_of(ann).updates[0].lines == [
      "{glazed.join(", ")}: second firing not posted yet, 7 days to collect.",
      "{raw.join(", ")}: first firing not posted yet, 5 days to glaze, 7 days to collect.",
      "Your shelf is kept until the firings it needs are posted.",
    ]
    expect mail_to("ann", since) == [latest(ann)]
  })
}

test "when staff enter or remove a last day, the update gives each plan that this changed" {
  play(() => {
    (sam, ann) = (signed_in("admin"), joined("ann"))
    _ = record_piece(ann, "Mug", :bisqued)
    since = checkpoint()
    set_last_day_for(sam, ann, march(2))
    wait(20s)
    expect latest(ann)
      == "Staff set your last day to Tue, Mar 2. Mug: glaze Mar 2–6, second firing not posted yet, 7 days to collect. Your shelf is kept until the firings it needs are posted."
    expect mail_to("ann", since) == [latest(ann)]

    set_last_day_for(sam, ann, march(3))
    expect latest(ann)
      == "Staff set your last day to Wed, Mar 3. Your shelf is kept until the firings it needs are posted."

    sam.send(Server.departures.stay(own_id(ann), Seen.of(some(march(3)))))
    expect latest(ann) == "Staff removed your leaving date. Mug: ready to glaze."
  })
}

// ## Glazing days that run out

// Ann's Mug can be glazed Mar 8–12, for a firing on Mar 26. This leaves the clock on Mar 12.
fn reach_last_glazing_day(sam: TestClient, ann: TestClient) -> Text {
  mug = record_piece(ann, "Mug", :raw)
  leave_on(ann, march(6))
  post_firing(sam, :bisque, march(7))
  post_firing(sam, :glaze, march(26))
  skip_days(6)
  finish_firing(sam, march(7))
  skip_days(5)
  mug
}

const mug_is_missed = "A piece wasn't marked glazed in time. Mug: glazing days are over, collect Mar 13–19. If you did glaze it, tell staff. Your shelf can be cleared from Sat, Mar 20."

test "a member is told once, on the next day, that a piece's glazing days are over" with test_tabs {
  play(() => {
    (sam, ann) = (signed_in("admin"), joined("ann"))
    _ = reach_last_glazing_day(sam, ann)
    (since, earlier) = (checkpoint(), copy shelf_of(ann).updates)
    wait(14h)
    expect mail_to("ann", since) == []

    wait(1h)
    expect mail_to("ann", since) == [mug_is_missed]
    expect ann.open_tab("/shelf").texts(css(".updates li:first-child > *")).join(" ")
      == "Mar 13 {mug_is_missed}"

    kill()
    start([])
    wait(1h)
    skip_days(1)
    wait(20s)
    expect mail_to("ann", since) == [mug_is_missed] and shelf_of(ann).updates[1..] == earlier
  })
}

test "they're told late if the server was down" {
  play(() => {
    (sam, ann) = (signed_in("admin"), joined("ann"))
    _ = reach_last_glazing_day(sam, ann)
    since = checkpoint()
    kill()
    skip_days(3)
    start([])
    wait(20s)
    expect mail_to("ann", since) == [mug_is_missed] and latest(ann) == mug_is_missed
    expect shelf_of(ann).updates[0].on == march(15)
  })
}

test "nobody is told of a piece that was marked glazed on its last day" {
  play(() => {
    (sam, ann) = (signed_in("admin"), joined("ann"))
    ann.send(Server.pieces.mark_glazed(own_id(ann), reach_last_glazing_day(sam, ann)))
    (since, earlier) = (checkpoint(), copy shelf_of(ann).updates)
    wait(48h)
    expect mail_to("ann", since) == [] and shelf_of(ann).updates == earlier
  })
}

test "pieces that run out together share an update, at midnight in the studio's time zone" {
  play(() => {
    (sam, ann, bo) = (signed_in("admin"), joined("ann"), joined("bo"))
    usual = sam.send(Server.studio_settings.current())
    in_nepal = Settings { ..usual, time_zone: "Asia/Kathmandu" }
    _ = sam.send(Server.studio_settings.update(Edit.of(usual, in_nepal)))
    _ = (record_piece(ann, "Mug", :bisqued), record_piece(ann, "Jar", :bisqued))
    _ = record_piece(bo, "Bowl", :bisqued)
    leave_on(ann, march(2))
    skip_days(1)
    _ = record_piece(ann, "Vase", :bisqued)
    skip_days(4)

    // Midnight there is 18:15 UTC.
    since = checkpoint()
    wait(9h + 10m)
    expect mail_to("ann", since) == []
    wait(6m)
    expect mail_to("ann", since) == [
      "2 pieces weren't marked glazed in time. Mug, Jar: glazing days are over, collect Mar 7–13. If you did glaze them, tell staff. Your shelf is kept until the firings it needs are posted.",
    ]

    skip_days(1)
    expect latest(ann)
      == "A piece wasn't marked glazed in time. Vase: glazing days are over, collect Mar 8–14. If you did glaze it, tell staff. Your shelf can be cleared from Mon, Mar 15."
    expect latest(bo) == "nothing"
  })
}

test "they're told again if a piece is given more glazing days, and not if it's only put back" {
  play(() => {
    (sam, ann) = (signed_in("admin"), joined("ann"))
    mug = reach_last_glazing_day(sam, ann)
    skip_days(1)
    take_off_piece(ann, "Mug", :collected)
    skip_days(1)
    sam.send(Server.pieces.put_back(own_id(ann), mug))
    wait(1h)
    expect latest(ann).starts_with("Staff put Mug back")

    set_last_day_for(sam, ann, march(16))
    skip_days(3)
    expect latest(ann).contains("Mug: glazing days are over, collect Mar 17–23.")
  })
}

test "a piece that's off its shelf when its glazing days run out is told of once it's back" {
  play(() => {
    (sam, ann) = (signed_in("admin"), joined("ann"))
    mug = reach_last_glazing_day(sam, ann)
    take_off_piece(ann, "Mug", :collected)
    skip_days(1)
    expect latest(ann).starts_with("The bisque firing")
    sam.send(Server.pieces.put_back(own_id(ann), mug))
    wait(16m)
    expect latest(ann) == mug_is_missed
  })
}

// This is for glazing days that end on Mar 6.
const missed_on_march_7 = "A piece wasn't marked glazed in time. Mug: glazing days are over, collect Mar 7–13. If you did glaze it, tell staff. Your shelf can be cleared from Sun, Mar 14."

test "a member isn't told that staff unglazed or glazed a piece, only that its days ran out" {
  play(() => {
    (sam, ann) = (signed_in("admin"), joined("ann"))
    mug = record_piece(ann, "Mug", :glazed)
    post_firing(sam, :glaze, march(26))
    leave_on(ann, march(2))
    skip_days(3)
    earlier = copy shelf_of(ann).updates
    sam.send(Server.pieces.mark_unglazed(own_id(ann), mug))
    expect shelf_of(ann).updates == earlier
    expect piece_named(ann, "Mug").plan.glazing == between(march(2), march(6))

    skip_days(3)
    told = copy shelf_of(ann).updates
    expect latest(ann) == missed_on_march_7 and told[1..] == earlier

    sam.send(Server.pieces.mark_glazed(own_id(ann), mug))
    expect shelf_of(ann).updates == told and shelf_of(ann).clear_on == march(34)
    expect piece_named(ann, "Mug").plan.collecting == between(march(27), march(33))
  })
}

test "they're told on the day after their last glazing day, even if the studio is closed then" {
  play(() => {
    (admin, ann) = (signed_in("admin"), joined("ann"))
    open_on(admin, [:tuesday, :thursday, :saturday])
    _ = record_piece(ann, "Mug", :bisqued)
    leave_on(ann, march(2))
    skip_days(10)
    expect latest(ann) == "nothing"

    skip_days(1)
    expect shelf_of(ann).updates.map(it => (it.on, it.lines)) == [
      (
        march(12),
        [
          "Mug: glazing days are over, collect Mar 13–27 (7 open days).",
          "If you did glaze it, tell staff.",
          "Your shelf can be cleared from Sun, Mar 28.",
        ],
      ),
    ]
  })
}

test "one of the staff is told of their own piece, like any member" {
  play(() => {
    (sam, _) = invited("sam", :staff)
    since = checkpoint()
    _ = record_piece(sam, "Mug", :bisqued)
    leave_on(sam, march(2))
    skip_days(6)
    wait(20s)
    expect shelf_of(sam).updates.size == 1 and latest(sam) == missed_on_march_7
    expect mail_to("sam", since) == [missed_on_march_7]
  })
}

test "a piece that was begun too late for glazing days has none to run out" {
  play(() => {
    (sam, ann) = (signed_in("admin"), joined("ann"))
    leave_on(ann, march(1))
    skip_days(1)
    _ = record_piece(ann, "Late", :raw, begun_on: march(2))
    post_firing(sam, :bisque, march(3))
    skip_days(1)
    finish_firing(sam, march(3))
    told = copy shelf_of(ann).updates
    expect told[0].lines.has("Late: out of the kiln, with no extra days.")

    for _ in march(3)..march(20) { skip_days(1) }
    expect shelf_of(ann).updates == told
  })
}

test "someone who's only invited is told on their shelf, and their invitation can still be deleted" {
  play(() => {
    (sam, since) = (signed_in("admin"), checkpoint())
    sam.send(Server.people.invite("Cy", "cy@example.com", :member))
    cy = sam.send(Server.people.list()).first_where(it => it.is_invited)?.id else never
    _ = sam.send(Server.pieces.record(cy, Description { name: "Mug" }, :bisqued, date_of(march(1))))
    sam.send(Server.departures.set_last_day(cy, Seen.of(none), date_of(march(2))))
    wait(20s)
    skip_days(6)
    shelf = sam.send(Server.shelves.one(cy))
    expect shelf.updates[0].on == march(7)
    expect shelf.updates[0].headline == "A piece wasn't marked glazed in time."

    sam.send(Server.pieces.take_off(cy, Seen.of(shelf.pieces[0].shown), :discarded))
    sam.send(Server.people.withdraw(cy))
    expect sam.send(Server.shelves.one(cy)) fails e and e.kind is :not_found
    wait(20s)
    expect mail_to("cy", since).map(mail => mail.contains("To choose a password")) == [true]
  })
}

test "there's one update for missed glazing, even if the server crashes" {
  play(() => {
    (sam, ann) = (signed_in("admin"), joined("ann"))
    _ = reach_last_glazing_day(sam, ann)
    (since, earlier) = (checkpoint(), copy shelf_of(ann).updates)
    _ = simulate(() => skip_days(1))
    expect becomes_true(20m, () => mail_to("ann", since).has(mug_is_missed))
    wait(20m)
    expect latest(ann) == mug_is_missed and shelf_of(ann).updates[1..] == earlier
  })
}
