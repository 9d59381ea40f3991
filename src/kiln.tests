import tasks
import test_tabs { css }
import server/scenarios { anonymous }
import ../share/days { date_of }
import ./account { joined, signed_in }
import ./helpers { march, post_firing }
import ./main { play }

with scenarios

test "staff post weekly firings, and members see them in order" with test_tabs {
  play(() => {
    (sam, ann) = (signed_in("admin"), joined("ann").open_tab("/kiln"))
    expect ann.is_visible("No firings are posted yet.")

    office = sam.open_tab("/kiln")
    office.click("Post a firing")
    office.type("Kind", "glaze")
    office.type("Date", "2027-03-02")
    office.type("Repeat", "2")
    office.click("Post")
    post_firing(sam, :bisque, march(5))

    ann.reload()
    expect ann.texts(css(".date-tile b")) == ["Mar 2", "Mar 5", "Mar 9"]
    expect ann.texts(css("li h3"))
      == ["Glaze firing tomorrow", "Bisque firing in 4 days", "Glaze firing in 8 days"]
    expect not ann.is_visible("Post a firing")
  })
}

test "a firing isn't posted in the past, years ahead, or twice" {
  play(() => {
    sam = signed_in("admin")
    post_firing(sam, :bisque, march(8))
    expect post_firing(sam, :bisque, march(0)) fails e and e.message == "That day has passed."
    expect post_firing(sam, :bisque, march(800)) fails e and e.message.contains("two years")

    // The clash in the second week stops the first week's firing too.
    expect sam.send(Server.kiln.post(:bisque, date_of(march(1)), 2, "")) fails e
      and e.message == "There's already a bisque firing on Mon, Mar 8."
    post_firing(sam, :glaze, march(8))
    expect sam.send(Server.kiln.schedule()).planned.map(it => it.firing.day) == [march(8), march(8)]
  })
}

test "of three staff who post the same firing at once, one succeeds" {
  play(() => {
    sam = signed_in("admin")
    posting = Server.kiln.post(:bisque, date_of(march(3)), 1, "")
    replies = tasks.map_index(3, _ => sam.post_call(posting))
    expect replies.count(reply => reply.status() == 200) == 1
  })
}

test "a member can't post a firing, and a visitor can't read the dates" {
  play(() => {
    expect post_firing(joined("ann"), :bisque, march(3)) fails e and e.kind is :forbidden
    expect anonymous().send(Server.kiln.schedule()) fails e and e.kind is :signed_out
  })
}
