// The shelf's screen.
import test_tabs { css }
import server/scenarios { wait }
import ./account { joined, signed_in }
import ./helpers { march, post_firing, record_piece, shelf_of, steps_shown }
import ./main { play }

with scenarios, test_tabs

test "a member records a piece, and sees which firing it will be in" {
  play(() => {
    sam = signed_in("admin")
    post_firing(sam, :glaze, march(2))
    post_firing(sam, :bisque, march(4))
    tab = joined("ann").open_tab("/")
    expect tab.address() == "/shelf" and tab.is_visible("0 pieces")

    tab.click("Record a piece")
    tab.type("Name", " ")
    tab.click("Put it on the shelf")
    expect tab.is_visible("Name the piece, in up to 60 characters.")
    tab.type("Name", "Tall mug")
    tab.type("Begun on", "2027-02-20")
    tab.click("Put it on the shelf")
    expect tab.is_visible("1 piece") and tab.is_visible("Begun Feb 20")
    expect steps_shown(tab) == "Thu, Mar 4 | Once fired | Once glazed | Once fired"
  })
}

test "a member glazes a piece, takes that back, and renames it" {
  play(() => {
    ann = joined("ann")
    _ = record_piece(ann, "Mug", :bisqued)
    tab = ann.open_tab("/shelf")
    expect steps_shown(tab) == "Done | Any day | Once glazed | Once fired"
    tab.click("Mark Mug glazed")
    expect steps_shown(tab) == "Done | Done | No date yet | Once fired"

    tab.click("More for Mug")
    tab.click("It isn't glazed yet")
    expect steps_shown(tab) == "Done | Any day | Once glazed | Once fired"

    tab.click("More for Mug")
    tab.click("Edit")
    tab.type("Name", "Cup")
    tab.click("Save")
    expect tab.texts(css(".piece h3")) == ["Cup"]
  })
}

test "a member collects a piece, and can undo that" {
  play(() => {
    ann = joined("ann")
    _ = record_piece(ann, "Mug", :finished)
    tab = ann.open_tab("/shelf")
    tab.click("Mark Mug collected")
    expect tab.is_visible("0 pieces")
    tab.click("Undo")
    expect tab.is_visible("1 piece")

    wait(1s)
    tab.click("More for Mug")
    tab.click("Broken or recycled")
    tab.click("Off the shelf (1)")
    expect tab.is_visible("Broken or recycled, Mar 1")
    tab.click("Put Mug back")
    expect tab.is_visible("1 piece")
  })
}

test "a piece is recorded once, whatever the network does" {
  play(() => {
    ann = joined("ann")
    tab = ann.open_tab("/shelf")
    tab.click("Record a piece")
    tab.type("Name", "Mug")
    tab.set_network(each(:lost_request(1), :lost_reply(1), :repeat(5s)))
    tab.click("Put it on the shelf")
    wait(45s)
    expect shelf_of(ann).pieces.size == 1
  })
}
