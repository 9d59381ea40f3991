import calls { Edit, Seen }
import server/access_test { Customer }
import server/scenarios { TestClient, anonymous }
import server/two_worlds
import ../share/days { date_of }
import ../share/pottery { Description }
import ./account { joined, signed_in }
import ./firings
import ./helpers { firing_on, leave_on, march, own_id, post_firing, record_piece, take_off_piece }
import ./main { play }
import ./people { invited }
import ./pieces
import ./departures
import ./studio_settings

// This fails if a user can see or change what's another's, or use what's only for staff. It finds
// each export by itself, and what's meant for everyone is listed here.
test "each route keeps users apart" with scenarios {
  set_time_limit(5m)
  access_test.run(play_with_a_firing, set_up_users, [
    :shared("/_calls/account/join"),
    :shared("/_calls/reset/*"),
    :shared("/_calls/kiln/schedule"),
    :shared("/_calls/closures/timetable"),
  ])
}

// The test above lets a `:shared` route send anything. This one plays a scene twice, changing only
// a secret, and fails if any route then sends an outsider something different.
test "only staff can tell what a member's email address is" with scenarios {
  set_time_limit(5m)
  two_worlds.run(play, worlds => {
    (admin, (bo, _)) = (signed_in("admin"), invited("bo"))
    _ = worlds.secretly_either(
      owner: admin,
      outsiders: [bo, anonymous()],
      () => admin.post_call(Server.people.invite("Ann", "ann@example.com", :member)),
      () => admin.post_call(Server.people.invite("Ann", "amy@example.com", :member)),
    )

    choosing = Server.studio_settings.set_opening_days(Edit.of([:monday], [:friday]))
    _ = (bo.post_call(choosing), anonymous().post_call(choosing))
  })
}

test "only staff can tell when a member is leaving, or what they're making" with scenarios {
  set_time_limit(5m)
  two_worlds.run(play, worlds => {
    (sam, ann, bo) = (signed_in("admin"), joined("ann"), joined("bo"))
    post_firing(sam, :bisque, march(4))
    _ = worlds.secretly(owner: ann, outsiders: [bo], () => {
      _ = (record_piece(ann, "Surprise", :raw), record_piece(ann, "Cracked", :raw))

      // This leaves an update on her shelf.
      take_off_piece(sam, "Cracked", :discarded, owner_id: own_id(ann))
      ann.post_call(Server.departures.set_last_day(own_id(ann), Seen.of(none), date_of(march(9))))
    })

    _ = bo.post_call(Server.departures.preview(own_id(ann), date_of(march(20))))
  })
}

// List what a lower role may use after `except`, so that a route that's added later is refused too.
const only_for_admins = """
  /_calls/people/* /_calls/studio_settings/* except /_calls/people/list /_calls/people/invite
  /_calls/people/withdraw /_calls/people/set_disabled /_calls/studio_settings/time_zones
  """

// With no firing posted, a shelf has no day for clearing, and the preview has nothing to leak.
fn play_with_a_firing(scene: fn()) {
  play(() => {
    post_firing(signed_in("admin"), :glaze, march(40))
    scene()
  })
}

// This is called for each of two users, on one server. If the test can't make an export work, it
// prints a line to add here, and a release waits for that.
fn set_up_users(name: Str) -> Customer {
  (user, signed_out, admin) = (joined(name), joined("old-{name}"), signed_in("admin"))
  expect signed_out.post("/_calls/sign_out", "").status() == 204
  ((clerk, _), (leaver, leaver_id)) =
    (invited("clerk-{name}", :staff), invited("left-{name}", :staff))
  use_shelf(user, name)
  _ = admin.send(Server.firings.delays_if_canceled(firing_on(admin, march(40)), date_of(march(41))))
  Customer {
    people: [user],
    staff: [copy admin, copy clerk],  // They may see every user's data.
    staff_only: [
      "/_calls/people/*", "/_calls/studio_settings/*", "/_calls/kiln/post", "/_calls/firings/*",
      "/_calls/upkeep/*", "/_calls/desk/*", "/_calls/roster/*", "/_calls/closures/post",
      "/_calls/closures/call_off",
    ],
    refused: [(signed_out, "/_calls/account/me"), (clerk, only_for_admins)],
    leavers: [(leaver, admin.new_call(Server.people.set_disabled(leaver_id, true)))],
  }
}

// The test copies these calls, since it can't guess which pieces they'd work on.
fn use_shelf(member: TestClient, name: Str) {
  (owner_id, mug) = (own_id(member), record_piece(member, "{name} mug", :bisqued))
  renaming = Edit.of(Description { name: "{name} mug" }, Description { name: "{name} cup" })
  _ = member.send(Server.pieces.describe(owner_id, mug, renaming))
  member.send(Server.pieces.mark_glazed(owner_id, mug))
  member.send(Server.pieces.mark_unglazed(owner_id, mug))
  member.send(Server.pieces.add_like(owner_id, mug, 1))
  take_off_piece(member, "{name} cup", :collected)
  member.send(Server.pieces.put_back(owner_id, mug))
  _ = record_piece(member, "{name} bowl", :raw)
  take_off_piece(member, "{name} bowl", :discarded)
  leave_on(member, march(20))
  expect member.send(Server.departures.preview(owner_id, date_of(march(20)))).clear_on == march(48)
}
