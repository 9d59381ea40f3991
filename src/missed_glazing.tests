import calls { Seen }
import test_tabs { css }
import server/scenarios { TestClient, becomes_true, checkpoint, kill, start, wait }
import ../share/days { date_of }
import ../share/plan { between }
import ../share/pottery { Description }
import ./account { joined, signed_in }
import ./helpers {
  change_settings, finish_firing, latest, leave_on, mail_to, march, open_on, own_id, piece_named,
  post_firing, record_piece, restart_server, set_last_day_for, shelf_of, skip_days, take_off_piece,
  wait_for_mail,
}
import ./main { play }
import ./pieces
import ./departures
import ./people { invited }
import ./shelves

with scenarios

// Ann's Mug can be glazed Mar 8–12, for a firing on Mar 26. This leaves the clock on Mar 12.
fn reach_last_glazing_day(sam: TestClient, ann: TestClient) -> Text {
  mug = record_piece(ann, "Mug", :raw)
  leave_on(ann, march(6))
  post_firing(sam, :bisque, march(7))
  post_firing(sam, :glaze, march(26))
  skip_days(6)
  finish_firing(sam, march(7))
  skip_days(5)
  mug
}

const mug_is_missed = "A piece wasn't marked glazed in time. Mug: glazing days are over, collect Mar 13–19. If you did glaze it, tell staff. Your shelf can be cleared from Sat, Mar 20."

test "a member is told once, on the next day, that a piece's glazing days are over" with test_tabs {
  play(() => {
    (sam, ann) = (signed_in("admin"), joined("ann"))
    _ = reach_last_glazing_day(sam, ann)
    (since, earlier) = (checkpoint(), copy shelf_of(ann).updates)
    wait(14h)
    expect mail_to("ann", since) == []

    wait(1h)
    expect mail_to("ann", since) == [mug_is_missed]
    expect ann.open_tab("/shelf").texts(css(".updates li:first-child > *")).join(" ")
      == "Mar 13 {mug_is_missed}"

    restart_server()
    wait(1h)
    skip_days(1)
    wait_for_mail()
    expect mail_to("ann", since) == [mug_is_missed] and shelf_of(ann).updates[1..] == earlier
  })
}

test "they're told late if the server was down" {
  play(() => {
    (sam, ann) = (signed_in("admin"), joined("ann"))
    _ = reach_last_glazing_day(sam, ann)
    since = checkpoint()
    kill()
    skip_days(3)
    start([])
    wait_for_mail()
    expect mail_to("ann", since) == [mug_is_missed] and latest(ann) == mug_is_missed
    expect shelf_of(ann).updates[0].on == march(15)
  })
}

test "nobody is told of a piece that was marked glazed on its last day" {
  play(() => {
    (sam, ann) = (signed_in("admin"), joined("ann"))
    ann.send(Server.pieces.mark_glazed(own_id(ann), reach_last_glazing_day(sam, ann)))
    (since, earlier) = (checkpoint(), copy shelf_of(ann).updates)
    wait(48h)
    expect mail_to("ann", since) == [] and shelf_of(ann).updates == earlier
  })
}

test "pieces that run out together share an update, at midnight in the studio's time zone" {
  play(() => {
    (sam, ann, bo) = (signed_in("admin"), joined("ann"), joined("bo"))
    change_settings(sam, time_zone: "Asia/Kathmandu")
    _ = (record_piece(ann, "Mug", :bisqued), record_piece(ann, "Jar", :bisqued))
    _ = record_piece(bo, "Bowl", :bisqued)
    leave_on(ann, march(2))
    skip_days(1)
    _ = record_piece(ann, "Vase", :bisqued)
    skip_days(4)

    // Midnight there is 18:15 UTC.
    since = checkpoint()
    wait(9h + 10m)
    expect mail_to("ann", since) == []
    wait(6m)
    expect mail_to("ann", since) == [
      "2 pieces weren't marked glazed in time. Mug, Jar: glazing days are over, collect Mar 7–13. If you did glaze them, tell staff. Your shelf is kept until the firings it needs are posted.",
    ]

    skip_days(1)
    expect latest(ann)
      == "A piece wasn't marked glazed in time. Vase: glazing days are over, collect Mar 8–14. If you did glaze it, tell staff. Your shelf can be cleared from Mon, Mar 15."
    expect latest(bo) == "nothing"
  })
}

test "they're told again if a piece is given more glazing days, and not if it's only put back" {
  play(() => {
    (sam, ann) = (signed_in("admin"), joined("ann"))
    mug = reach_last_glazing_day(sam, ann)
    skip_days(1)
    take_off_piece(ann, "Mug", :collected)
    skip_days(1)
    sam.send(Server.pieces.put_back(own_id(ann), mug))
    wait(1h)
    expect latest(ann).starts_with("Staff put Mug back")

    set_last_day_for(sam, ann, march(16))
    skip_days(3)
    expect latest(ann).contains("Mug: glazing days are over, collect Mar 17–23.")
  })
}

test "a piece that's off its shelf when its glazing days run out is told of once it's back" {
  play(() => {
    (sam, ann) = (signed_in("admin"), joined("ann"))
    mug = reach_last_glazing_day(sam, ann)
    take_off_piece(ann, "Mug", :collected)
    skip_days(1)
    expect latest(ann).starts_with("The bisque firing")
    sam.send(Server.pieces.put_back(own_id(ann), mug))
    wait(16m)
    expect latest(ann) == mug_is_missed
  })
}

// This is for glazing days that end on Mar 6.
const missed_on_march_7 = "A piece wasn't marked glazed in time. Mug: glazing days are over, collect Mar 7–13. If you did glaze it, tell staff. Your shelf can be cleared from Sun, Mar 14."

test "a member isn't told that staff unglazed or glazed a piece, only that its days ran out" {
  play(() => {
    (sam, ann) = (signed_in("admin"), joined("ann"))
    mug = record_piece(ann, "Mug", :glazed)
    post_firing(sam, :glaze, march(26))
    leave_on(ann, march(2))
    skip_days(3)
    earlier = copy shelf_of(ann).updates
    sam.send(Server.pieces.mark_unglazed(own_id(ann), mug))
    expect shelf_of(ann).updates == earlier
    expect piece_named(ann, "Mug").plan.glazing == between(march(2), march(6))

    skip_days(3)
    told = copy shelf_of(ann).updates
    expect latest(ann) == missed_on_march_7 and told[1..] == earlier

    sam.send(Server.pieces.mark_glazed(own_id(ann), mug))
    expect shelf_of(ann).updates == told and shelf_of(ann).clear_on == march(34)
    expect piece_named(ann, "Mug").plan.collecting == between(march(27), march(33))
  })
}

test "they're told on the day after their last glazing day, even if the studio is closed then" {
  play(() => {
    (admin, ann) = (signed_in("admin"), joined("ann"))
    open_on(admin, [:tuesday, :thursday, :saturday])
    _ = record_piece(ann, "Mug", :bisqued)
    leave_on(ann, march(2))
    skip_days(10)
    expect latest(ann) == "nothing"

    skip_days(1)
    expect shelf_of(ann).updates.map(it => (it.on, it.lines)) == [
      (
        march(12),
        [
          "Mug: glazing days are over, collect Mar 13–27 (7 open days).",
          "If you did glaze it, tell staff.",
          "Your shelf can be cleared from Sun, Mar 28.",
        ],
      ),
    ]
  })
}

test "one of the staff is told of their own piece, like any member" {
  play(() => {
    (sam, _) = invited("sam", :staff)
    since = checkpoint()
    _ = record_piece(sam, "Mug", :bisqued)
    leave_on(sam, march(2))
    skip_days(6)
    wait_for_mail()
    expect shelf_of(sam).updates.size == 1 and latest(sam) == missed_on_march_7
    expect mail_to("sam", since) == [missed_on_march_7]
  })
}

test "a piece that was begun too late for glazing days has none to run out" {
  play(() => {
    (sam, ann) = (signed_in("admin"), joined("ann"))
    leave_on(ann, march(1))
    skip_days(1)
    _ = record_piece(ann, "Late", :raw, begun_on: march(2))
    post_firing(sam, :bisque, march(3))
    skip_days(1)
    finish_firing(sam, march(3))
    told = copy shelf_of(ann).updates
    expect told[0].lines.has("Late: out of the kiln, with no extra days.")

    for _ in march(3)..march(20) { skip_days(1) }
    expect shelf_of(ann).updates == told
  })
}

test "someone who's only invited is told on their shelf, and their invitation can still be deleted" {
  play(() => {
    (sam, since) = (signed_in("admin"), checkpoint())
    sam.send(Server.people.invite("Cy", "cy@example.com", :member))
    cy = sam.send(Server.people.list()).first_where(it => it.is_invited)?.id else never
    _ = sam.send(Server.pieces.record(cy, Description { name: "Mug" }, :bisqued, date_of(march(1))))
    sam.send(Server.departures.set_last_day(cy, Seen.of(none), date_of(march(2))))
    wait_for_mail()
    skip_days(6)
    shelf = sam.send(Server.shelves.one(cy))
    expect shelf.updates[0].on == march(7)
    expect shelf.updates[0].headline == "A piece wasn't marked glazed in time."

    take_off_piece(sam, "Mug", :discarded, owner_id: cy)
    sam.send(Server.people.withdraw(cy))
    expect sam.send(Server.shelves.one(cy)) fails e and e.kind is :not_found
    wait_for_mail()
    expect mail_to("cy", since).map(mail => mail.contains("To choose a password")) == [true]
  })
}

test "there's one update for missed glazing, even if the server crashes" {
  play(() => {
    (sam, ann) = (signed_in("admin"), joined("ann"))
    _ = reach_last_glazing_day(sam, ann)
    (since, earlier) = (checkpoint(), copy shelf_of(ann).updates)
    _ = simulate(() => skip_days(1))
    expect becomes_true(20m, () => mail_to("ann", since).has(mug_is_missed))
    wait(20m)
    expect latest(ann) == mug_is_missed and shelf_of(ann).updates[1..] == earlier
  })
}
