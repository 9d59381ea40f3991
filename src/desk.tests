import test_tabs { css }
import server/scenarios { wait }
import ./account { joined, signed_in }
import ./helpers { leave_on, march, post_firing, record_piece, skip_days }
import ./main { play }

with scenarios, test_tabs

test "staff start at Today, which lists who may come in and which shelves to clear" {
  play(() => {
    sam = signed_in("admin")
    tab = sam.open_tab("/")
    expect tab.address() == "/today" and tab.is_visible("Nobody has an extra day today.")

    // Bo is still a member, Cy is waiting for the kiln, and Di's shelf is empty.
    (ann, bo, cy, di) = (joined("ann"), joined("bo"), joined("cy"), joined("di"))
    _ = (record_piece(ann, "Mug", :bisqued), record_piece(ann, "Bowl", :finished))
    _ = (record_piece(bo, "Vase", :finished), record_piece(cy, "Jar", :glazed))
    for day in [march(8), march(9)] { post_firing(sam, :glaze, day) }
    leave_on(bo, march(2))
    for member in [copy ann, cy, di] { leave_on(member, march(1)) }
    skip_days(1)

    expect tab.texts(css(".visitors a")) == ["ann"]
    expect tab.texts(css(".visitors .badge")) == ["Glaze until Mar 6", "Collect until Mar 15"]
    expect tab.texts(css(".date-tile b")) == ["Mar 8"]
    expect tab.texts(css(".releasable a")) == ["di"]
    tab.click("Release di's shelf")
    tab.click("Release")
    expect tab.is_visible("No shelf is ready to release.")
    expect ann.send(Server.desk.overview()) fails e and e.kind is :forbidden
  })
}

test "staff are told which firings are missing, and can post them from there" {
  play(() => {
    (sam, ann) = (signed_in("admin"), joined("ann"))
    _ = (
      record_piece(ann, "Mug", :raw),
      record_piece(ann, "Jar", :raw),
      record_piece(ann, "Bowl", :bisqued),
    )
    leave_on(ann, march(10))
    post_firing(sam, :glaze, march(10))
    tab = sam.open_tab("/today")
    expect tab.texts(css(".alert p")) == [
      "2 pieces have no bisque firing to go into.",
      "1 piece has no glaze firing to go into. Post one for Thu, Mar 11 or later.",
    ]

    tab.click("Post a glaze firing")
    tab.type("Date", "2027-03-11")
    tab.click("Post")
    post_firing(sam, :bisque, march(8))
    wait(3s)
    expect tab.texts(css(".alert p"))
      == ["2 pieces have no glaze firing to go into. Post one for Sun, Mar 14 or later."]
  })
}

test "a piece that's ready for the kiln isn't put off for one that won't be until the fall" {
  play(() => {
    (sam, ann, bo) = (signed_in("admin"), joined("ann"), joined("bo"))
    _ = (record_piece(ann, "Mug", :glazed), record_piece(bo, "Bowl", :bisqued))
    leave_on(ann, march(1))
    leave_on(bo, march(200))
    tab = sam.open_tab("/today")
    expect tab.texts(css(".alert p")) == ["2 pieces have no glaze firing to go into."]

    post_firing(sam, :glaze, march(2))
    wait(3s)
    expect tab.texts(css(".alert p"))
      == ["1 piece has no glaze firing to go into. Post one for Fri, Sep 17 or later."]
  })
}

test "a former member is listed through their last extra day, and then their shelf is" {
  play(() => {
    (sam, ann) = (signed_in("admin"), joined("ann"))
    _ = record_piece(ann, "Mug", :finished)
    leave_on(ann, march(1))
    tab = sam.open_tab("/today")
    skip_days(7)
    expect tab.texts(css(".visitors a")) == ["ann"] and tab.count(css(".releasable li")) == 0
    skip_days(1)
    expect tab.count(css(".visitors li")) == 0
    expect tab.texts(css(".releasable small")) == ["1 piece left"]
  })
}
