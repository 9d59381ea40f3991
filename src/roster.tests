import test_tabs { css }
import server/scenarios
import ./account { joined, signed_in }
import ./helpers { leave_on, march, record_piece, releasing, skip_days }
import ./main { play }
import ./people { invited }
import ./roles { Role }

with scenarios

test "staff see every member's shelf, with those to act on first" with test_tabs {
  play(() => {
    sam = signed_in("admin")
    (_, _, cy, di, ed) = (joined("ann"), invited("bo"), joined("cy"), joined("di"), joined("ed"))
    (flo, _) = (joined("flo"), invited("clerk", :staff))
    _ = (record_piece(cy, "Mug", :raw), record_piece(cy, "Bowl", :finished))
    _ = record_piece(di, "Vase", :finished)
    leave_on(cy, march(20))
    for member in [di, ed, copy flo] { leave_on(member, march(1)) }
    skip_days(1)
    sam.send(releasing(flo))

    tab = sam.open_tab("/shelves")
    expect tab.texts(css("tbody tr")) == [
      "ed Ready to release 0 0 Mon, Mar 1 Tue, Mar 2",
      "di Finishing up 1 0 Mon, Mar 1 Tue, Mar 9",
      "cy Leaving 2 1 Sat, Mar 20 Needs a firing",
      "ann Member 0 0",
      "bo Member 0 0",
      "flo Released 0 0 Mon, Mar 1",
    ]

    tab.click("cy")
    expect tab.is_visible("cy's shelf")
    expect cy.send(Server.roster.list()) fails e and e.kind is :forbidden
    expect sam.send(Server.roster.today()) == march(2)
  })
}

test "one of the staff who becomes a member is listed" {
  play(() => {
    (sam, (_, id)) = (signed_in("admin"), invited("bo", :staff))
    sam.send(Server.people.set_role(id, :member))
    expect sam.send(Server.roster.list()).map(it => it.name) == ["bo"]
  })
}

type Appointment = invite(Role) | set_role(Role) | withdraw

test "every member is listed, however they came by that role" {
  choices = Role.all.flat_map(role => [Appointment.invite(role), :set_role(role)]) + [:withdraw]
  (first_role, next) = (Role.all[each(0..Role.all.size)], choices[each(0..choices.size)])
  play(() => {
    sam = signed_in("admin")
    sam.send(Server.people.invite("Bo", "bo@example.com", first_role))
    id = sam.send(Server.people.list()).first_where(it => it.is_invited)?.id else never
    match next {
      :invite(role) => sam.send(Server.people.invite("Bo", "bo@example.com", role))
      :set_role(role) => sam.send(Server.people.set_role(id, role))
      :withdraw => sam.send(Server.people.withdraw(id))
    }

    (everyone, rows) = (sam.send(Server.people.list()), sam.send(Server.roster.list()))
    for person in everyone.filter(it => it.role is :member) {
      expect rows.any(row => row.owner_id == person.id)
    }

    for row in rows { expect everyone.any(person => person.id == row.owner_id) }
  })
}
