import calls { Seen }
import test_tabs { css }
import server/scenarios { TestClient, becomes_true, checkpoint, last_as_reply, wait }
import ../share/days { date_of }
import ./account { joined, signed_in }
import ./helpers {
  cancel_firing, finish_firing, firing_on, leave_on, march, marking_done, own_id, piece_named,
  post_firing, record_piece, releasing, shelf_of, skip_days,
}
import ./main { play }
import ./pieces
import ./departures

with scenarios

fn latest(member: TestClient) -> Text {
  update = shelf_of(member).updates.first() else return "nothing"
  "{update.headline} {update.lines.join(" ")}"
}

test "a cancellation is shown and mailed to those it delays, and to nobody else" with test_tabs {
  play(() => {
    (sam, ann, bo) = (signed_in("admin"), joined("ann"), joined("bo"))
    for day in [march(4), march(11)] { post_firing(sam, :bisque, day) }
    _ = (record_piece(ann, "Mug", :raw), record_piece(bo, "Bowl", :finished))
    leave_on(ann, march(2))

    since = checkpoint()
    cancel_firing(sam, march(4))
    wait(20s)
    line =
      "Mug: first firing Mar 11, glaze Mar 12–16, second firing not posted yet, 7 days to collect."
    expect ann.open_tab("/shelf").texts(css(".updates li > *")) == [
      "Mar 1",
      "The bisque firing on Thu, Mar 4 is canceled.",
      line,
      "Your shelf is kept until the firings it needs are posted.",
    ]
    expect since.outgoing_calls("MAIL ann@example.com").size == 1
    expect last_as_reply(since.outgoing_calls("MAIL ann@example.com")).body.contains(line)
    expect latest(bo) == "nothing" and since.outgoing_calls("MAIL bo@example.com").is_empty()
  })
}

test "a member hears when a firing is posted for their pieces, and which of them came out" {
  play(() => {
    (sam, ann) = (signed_in("admin"), joined("ann"))
    (_, bowl) = (record_piece(ann, "Mug", :glazed), record_piece(ann, "Bowl", :glazed))
    post_firing(sam, :glaze, march(1))
    expect latest(ann)
      == "A glaze firing is posted for Mon, Mar 1. Mug: second firing Mar 1. Bowl: second firing Mar 1."
    sam.send(marking_done(sam, march(1), left_out: [bowl]))
    expect latest(ann)
      == "The glaze firing on Mon, Mar 1 is done. Mug: ready to collect. Bowl: second firing not posted yet."
  })
}

test "a member hears what staff do to their shelf, but not what they do themselves" {
  play(() => {
    (sam, ann) = (signed_in("admin"), joined("ann"))
    _ = (record_piece(ann, "Mug", :raw), record_piece(ann, "Bowl", :finished, march(0)))
    leave_on(ann, march(9))
    expect latest(ann) == "nothing"

    sam.send(
      Server.pieces.take_off(own_id(ann), Seen.of(piece_named(ann, "Mug").shown), :discarded)
    )
    expect latest(ann) == "Staff took a piece off your shelf. Mug: broken or recycled."
    sam.send(
      Server.departures.set_last_day(own_id(ann), Seen.of(some(march(9))), date_of(march(0)))
    )
    expect latest(ann)
      == "Staff set your last day to Sun, Feb 28. Your shelf can be cleared from Tue, Mar 9."

    skip_days(8)
    sam.send(releasing(ann))
    expect latest(ann) == "Your shelf has been released. 1 piece was left behind."
    sam.send(Server.departures.stay(own_id(ann), Seen.of(some(march(0)))))
    expect latest(ann).starts_with("Staff removed your leaving date.")
  })
}

test "a shelf keeps its ten latest updates, and each names up to six pieces" {
  play(() => {
    (sam, ann) = (signed_in("admin"), joined("ann"))
    for number in 1..=8 { _ = record_piece(ann, "Mug {number}", :raw) }
    for number in reverse 2..=13 { post_firing(sam, :bisque, march(number)) }
    expect shelf_of(ann).updates.size == 10
    expect latest(ann).ends_with("Mug 6: first firing Mar 2. And 2 more.")
  })
}
