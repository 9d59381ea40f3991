import test_tabs
import server/scenarios
import ./account { signed_in }
import ./helpers { march }
import ./main { play }
import ./people { invited }
import ./kiln

with scenarios

test "an admin sets the allowances, and the time zone decides what day it is" with test_tabs {
  play(() => {
    admin = signed_in("admin")
    tab = admin.open_tab("/settings")
    tab.type("Days for glazing", "0")
    tab.click("Save")
    expect tab.is_visible("Choose from 1 to 60 days.")

    tab.type("Days for glazing", "3")
    tab.type("Time zone", "Atlantis")
    tab.click("Save")
    expect tab.is_visible("Choose a time zone from the list.")

    tab.type("Time zone", "honolulu")
    tab.click("Pacific/Honolulu")
    tab.click("Save")
    expect admin.send(Server.studio_settings.current())
      == Settings { time_zone: "Pacific/Honolulu", glazing_days: 3, collecting_days: 7 }

    expect admin.send(Server.kiln.schedule()).today == march(0)
  })
}

test "staff can't change the settings" {
  play(() => {
    (sam, _) = invited("sam", :staff)
    change = Edit.of(Settings(Studio {}), Settings(Studio { time_zone: "Asia/Tokyo" }))
    expect sam.send(Server.studio_settings.update(change)) fails e and e.kind is :forbidden
  })
}
