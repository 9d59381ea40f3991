// Scenes run the real main on a simulated network, disk and clock.
import test_tabs { css }
import server/scenarios
import ./account { joined, signed_in }  // `joined` is here so that stet eval has it.
import ./helpers { steps_shown }

// Starts the server and runs a scene.
pub fn play(scene: fn()) {
  settings: [Str] = [
    "ADMIN_EMAIL=admin@example.com",
    "ADMIN_PASSWORD=a-password",
    "SMTP={scenarios.mail_relay_address("smtp")}",
    "MAIL_FROM=app@example.com",
    "SITE_URL=https://app.example",
  ]

  scenarios.run(main, settings: settings, scene)
}

test "the example in README.md goes as it says" with scenarios, test_tabs {
  play(() => {
    tab = signed_in("admin").open_tab("/")
    tab.click("People")
    tab.click("Invite someone")
    tab.type("Their name", "Ann")
    tab.type("Their email", "ann@example.com")
    tab.click("Invite")

    tab.click("Kiln")
    tab.click("Post a firing")
    tab.type("Kind", "Glaze firing")
    tab.type("Date", "2027-03-08")
    tab.type("Repeat", "Weekly, 2 times")
    tab.click("Post")

    tab.click("Shelves")
    tab.click("Ann")
    tab.click("Record a piece")
    tab.type("Name", "Mug")
    tab.type("Stage", "Needs its second firing")
    tab.click("Put it on the shelf")

    tab.click("Give a leaving date")
    tab.type("Last day as a member", "2027-03-01")
    tab.click("Save the date")
    expect steps_shown(tab) == "Done | Done | Mon, Mar 8 | Mar 9–15"
    expect tab.is_visible("Tue, Mar 16")

    tab.click("Kiln")
    tab.click(css("a", text: "1 piece"))
    tab.click("Cancel this firing")
    expect tab.texts(css(".delays li")) == ["Ann Mar 16 → Mar 23"]
    tab.click("Cancel the firing")

    tab.click("Shelves")
    tab.click("Ann")
    expect steps_shown(tab) == "Done | Done | Mon, Mar 15 | Mar 16–22"
    expect tab.texts(css(".updates li:first-child > *"))[1..] == [
      "The glaze firing on Mon, Mar 8 is canceled.",
      "Mug: second firing Mar 15, collect Mar 16–22.",
      "Your shelf can be cleared from Tue, Mar 23.",
    ]
  })
}
