import calls { Seen }
import tasks
import server/saved_state
import server/scenarios {
  Behavior, Checkpoint, PeerResponse, TestClient, becomes_true, checkpoint, listen_at,
  mail_relay_address, set_peer, set_peer_behavior, wait,
}
import ../share/days { date_of }
import ./account { joined, signed_in }
import ./helpers {
  all_mail, cancel_firing, leave_on, mail_to, march, names_on_shelf, own_id, post_firing,
  record_piece, restart_server, set_last_day_for, shelf_of, skip_days, take_off_piece, taking_off,
  wait_for_mail,
}
import ./main { play }
import ./pieces
import ./departures
import ./people
import ./shelves

with scenarios

test "nobody who's disabled, or hasn't accepted their invitation, is mailed an update" {
  play(() => {
    (sam, ann, bo) = (signed_in("admin"), joined("ann"), joined("bo"))
    sam.send(Server.people.invite("Cy", "cy@example.com", :member))
    cy = sam.send(Server.people.list()).first_where(it => it.is_invited)?.id else never
    (ids, bos_id) = ([own_id(ann), own_id(bo), cy], own_id(bo))
    wait_for_mail()

    // Bo is disabled while his first email is waiting.
    since = checkpoint()
    set_peer("smtp", :down)
    for id in ids {
      sam.send(Server.departures.set_last_day(id, Seen.of(none), date_of(march(9))))
    }

    sam.send(Server.people.set_disabled(bos_id, true))
    for id in ids {
      sam.send(Server.departures.stay(id, Seen.of(some(march(9)))))
    }

    set_peer("smtp", :ok)
    wait(1m)
    expect mail_to("ann", since).size == 2 and all_mail(since).size == 2
    for id in ids { expect sam.send(Server.shelves.one(id)).updates.size == 2 }

    sam.send(Server.people.set_disabled(bos_id, false))
    sam.send(Server.departures.set_last_day(bos_id, Seen.of(none), date_of(march(32))))
    wait_for_mail()
    expect numbers_mailed("bo", since) == [1]
  })
}

test "the mail is sent whatever is in the piece's name" {
  name = each("Big\tmug", "Mug\r\nBcc: bo@example.com", "Théière 🫖")
  play(() => {
    (sam, ann) = (signed_in("admin"), joined("ann"))
    putting_back = Server.pieces.put_back(own_id(ann), record_piece(ann, name, :finished))
    take_off_piece(ann, name, :collected)
    since = checkpoint()
    sam.send(putting_back)
    wait_for_mail()
    expect mail_to("ann", since).size == 1
  })
}

// ## The order of emails

test "a cancellation arrives before the firing that was posted after it, despite an outage" {
  (outage, restarts) = (each(2m, 40m), each(false, true))
  play(() => {
    (sam, ann) = (signed_in("admin"), joined("ann"))
    _ = record_piece(ann, "Mug", :glazed)
    leave_on(ann, march(2))
    post_firing(sam, :glaze, march(26))
    wait_for_mail()

    since = checkpoint()
    set_peer("smtp", :down)
    cancel_firing(sam, march(26))
    wait(1m)
    post_firing(sam, :glaze, march(5))
    if restarts { restart_server() }
    wait(outage - 1m)
    set_peer("smtp", :ok)
    wait(20m)
    expect mail_to("ann", since) == [
      "The glaze firing on Fri, Mar 26 is canceled. Mug: second firing not posted yet, 7 days to collect. Your shelf is kept until the firings it needs are posted.",
      "A glaze firing is posted for Fri, Mar 5. Mug: second firing Mar 5, collect Mar 6–12. Your shelf can be cleared from Sat, Mar 13.",
    ]
  })
}

type Trouble = down | stalls | hangs_up | defers | refuses | mended
type Pause = seconds | minutes | an_hour
type Mishap = tell(to_ann: Bool) | relay(Trouble) | pause(Pause) | restart
type Mishaps = List<Mishap> where it.size <= 14

table response_in(trouble: Trouble) -> PeerResponse {
  :down     => :down
  :stalls   => :stall
  :hangs_up => :drop
  :defers   => :status(452)
  :refuses  => :status(550)
  :mended   => :ok
}

// Each update that the tests below send is a last day in April, so its number shows its place.
fn send_update(sam: TestClient, member: TestClient, number: Int) {
  set_last_day_for(sam, member, march(31 + number))
}

fn numbers_mailed(name: Str, since: Checkpoint) -> List<Int> {
  mail_to(name, since).map(mail => mail.cut_text("Apr ").1?.cut('.').0.to_int() else never)
}

test "whatever happens to the relay or the server, nobody gets an older update after a newer one" (
  mishaps: Mishaps,
) {
  set_time_limit(2m)
  play(() => {
    (sam, ann, bo) = (signed_in("admin"), joined("ann"), joined("bo"))
    since = checkpoint()
    set_peer("smtp", :down, optional: true)
    var sent = [List<Int>(), List<Int>()]
    for i, mishap in [Mishap.tell(true), :pause(:minutes)].list() + mishaps + [:tell(true)] {
      match mishap {
        :tell(to_ann) => {
          send_update(sam, if to_ann { ann } else { bo }, i + 1)
          sent[if to_ann { 0 } else { 1 }].push(i + 1)
        }
        :relay(trouble) => set_peer("smtp", response_in(trouble), optional: true)
        :pause(length) => wait([5s, 3m, 1h][Int(length)], jumps: 20)
        :restart => restart_server()
      }
    }

    set_peer("smtp", :ok, optional: true)
    wait(30m)
    for i, name in ["ann", "bo"] {
      mailed = numbers_mailed(name, since)
      expect mailed == mailed.sorted()
      expect mishaps.has(:relay(:refuses)) or sent[i].all(number => mailed.has(number))
    }
  })
}

test "an email that's given up after three days doesn't hold back the next" {
  set_time_limit(2m)
  trouble = each(Trouble.down, :stalls, :defers)
  play(() => {
    (sam, ann) = (signed_in("admin"), joined("ann"))
    since = checkpoint()
    set_peer("smtp", response_in(trouble))
    for number in [1, 2] { send_update(sam, ann, number) }
    wait(15m)  // A try that stalls takes ten minutes to fail.
    skip_days(3)
    wait(20m)
    expect since.was_logged("gave up on an email")

    mended = checkpoint()
    set_peer("smtp", :ok)
    wait(20m)
    expect numbers_mailed("ann", mended) == [2]
  })
}

test "nor does one whose last try times out, since the relay never greets it" {
  set_time_limit(2m)
  play(() => {
    (sam, ann) = (signed_in("admin"), joined("ann"))
    since = checkpoint()
    listen_at("silent relay", 2525)
    restart_server(["SMTP=127.0.0.1:2525"])
    for number in [1, 2] { send_update(sam, ann, number) }
    wait(90s)
    skip_days(3)
    wait(5m)
    expect since.was_logged("gave up on an email")

    restart_server(["SMTP={mail_relay_address("smtp")}"])
    wait(20m)
    expect numbers_mailed("ann", since) == [2]
  })
}

test "an email that's refused doesn't hold back the next" {
  play(() => {
    (sam, ann) = (signed_in("admin"), joined("ann"))
    since = checkpoint()
    set_peer("smtp", :down)
    for number in [1, 2] { send_update(sam, ann, number) }
    set_peer("smtp", :status(550))
    wait_for_mail()
    expect since.log_lines().count(line => line.contains("gave up on an email")) == 2

    set_peer("smtp", :ok)
    send_update(sam, ann, 3)
    wait_for_mail()
    expect numbers_mailed("ann", since) == [3]
  })
}

test "a member whose mail is refused or put off doesn't hold up anyone else's" {
  trouble = each(Trouble.defers, :refuses)
  play(() => {
    (sam, ann, bo) = (signed_in("admin"), joined("ann"), joined("bo"))
    since = checkpoint()
    set_peer_behavior("smtp", Behavior { response: response_in(trouble), path: "ann@example.com" })
    for number in [1, 2] { send_update(sam, ann, number) }
    send_update(sam, bo, 3)
    wait_for_mail()
    expect numbers_mailed("ann", since) == [] and numbers_mailed("bo", since) == [3]

    set_peer("smtp", :ok)
    wait(15m)
    expect numbers_mailed("ann", since) == if trouble is :defers { [1, 2] } else { [] }
  })
}

test "updates that are made at the same time are mailed in the order that the shelf has them" {
  play(() => {
    (sam, ann) = (signed_in("admin"), joined("ann"))
    for name in ["Mug", "Jar", "Vase"] { _ = record_piece(ann, name, :finished) }
    discarding = names_on_shelf(ann).map(name => taking_off(ann, name, :discarded))
    since = checkpoint()
    _ = simulate(only: [], () => tasks.map(discarding, call => sam.send(call)))

    wait_for_mail()
    told = shelf_of(ann).updates.reversed().map(it => "{it.headline} {it.lines[0]}")
    expect told.size == 3 and mail_to("ann", since) == told

    // A mailbox hides an email whose id it has seen.
    expect Set.of(all_mail(since).map(mail => mail.header("message-id"))).size == 3
  })
}

test "every update is mailed, in order, though the shelf keeps only ten and the server crashes" {
  set_time_limit(2m)
  play(() => {
    (sam, ann) = (signed_in("admin"), joined("ann"))
    since = checkpoint()
    set_peer("smtp", :down)
    for number in 1..=12 { send_update(sam, ann, number) }
    set_peer("smtp", :ok)
    _ = simulate(except: [:outage], () => wait(10s))
    expect becomes_true(20m, () => numbers_mailed("ann", since).has(12))

    // One that was being sent at a crash can arrive twice.
    mailed = numbers_mailed("ann", since)
    expect mailed == mailed.sorted() and Set.of(mailed).size == 12
  })
}

// ## An earlier release's queue

test "letters that an earlier release queued together are put in line" {
  var db = State {}, tx = saved_state.fake_tx("", Moment.epoch(), 0)
  db.names.put("ann", "Ann")
  for subject in ["One", "Two", "Three"] {
    Letters {}.add(edit tx, "ann", Letter { to: "ann", subject, text: "Mug.\nJar.\n" })
  }

  line_up_old_letters(edit db, edit tx)
  var subjects = Set<Text>()
  while Letters {}.first_for(tx, "ann") is some(job) {
    expect Letters {}.count_for(tx, "ann") == 1 and job.value.text == "Mug.\nJar.\n"
    subjects.add(job.value.subject)
    Letters {}.cancel(edit tx, job)
    queue_next_letter(edit db, edit tx, "ann")
  }

  expect subjects.size == 3 and db.outbox.size() == 0
}
