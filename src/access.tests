import server/access_test { Customer }
import server/scenarios { TestClient, anonymous }
import server/two_worlds
import ./account { joined, signed_in }
import ./helpers {
  add_item, admitted, adopting, attendee_id, create_meeting, item_called, items_of, lengthening,
  mark_all, merge_into,
}
import ./main { play }
import ./people { invited }
import ./attendees
import ./agenda

const meeting_routes =
  "/_calls/agenda/* /_calls/attendees/* /_calls/feedback/* /_calls/marks/* /_calls/meetings/*"

// These two fail if a user can see or change what's another's, or use what their role may not. They
// find each export by themselves. They're apart because the first one's staff may disable anyone,
// including a chair whom the second needs.
test "each route for accounts keeps users apart" with scenarios {
  set_time_limit(5m)
  access_test.run(play, set_up_users, [
    :shared("/_calls/account/join"),
    :shared("/_calls/reset/*"),
    :untested(meeting_routes),
  ])
}

test "each route for meetings keeps them apart" with scenarios {
  set_time_limit(5m)
  access_test.run(play, set_up_meeting, [
    // An invitation works for whoever has it.
    :shared_input("POST /_calls/attendees/invitation", "code"),
    :shared_input("POST /_calls/attendees/join", "code"),
    // The test also makes other meetings, whose links rightly go on working for someone who was
    // removed from this one. attendees.tests tries the link of the one that they were removed from.
    :outlives_removal("/_calls/attendees/invitation /_calls/attendees/join"),
    :untested("/_calls/account/* /_calls/people/* /_calls/reset/*"),
  ])
}

// The tests above let a `:shared` route send anything. This one plays a scene twice, changing only
// a secret, and fails if any route then sends an outsider something different.
test "only staff can tell what a member's email address is" with scenarios {
  set_time_limit(5m)
  two_worlds.run(play, worlds => {
    (admin, (bo, _)) = (signed_in("admin"), invited("bo"))
    _ = worlds.secretly_either(
      owner: admin,
      outsiders: [bo, anonymous()],
      () => admin.post_call(Server.people.invite("Ann", "ann@example.com", :member)),
      () => admin.post_call(Server.people.invite("Ann", "amy@example.com", :member)),
    )
  })
}

// List what a lower role may use after `except`, so that a route that's added later is refused too.
const only_for_admins = """
  /_calls/people/* except /_calls/people/list /_calls/people/invite /_calls/people/withdraw
  /_calls/people/set_disabled
  """

// This is called for each of two users, on one server. If the test can't make an export work, it
// prints a line to add here, and a release waits for that.
fn set_up_users(name: Str) -> Customer {
  (user, signed_out, admin) = (joined(name), joined("old-{name}"), signed_in("admin"))
  expect signed_out.post("/_calls/sign_out", "").status() == 204
  ((clerk, _), (leaver, leaver_id)) =
    (invited("clerk-{name}", :staff), invited("left-{name}", :staff))
  Customer {
    people: [user],
    staff: [copy admin, copy clerk],  // They may see every user's account.
    staff_only: ["/_calls/people/*"],
    refused: [(signed_out, "/_calls/account/my_name"), (clerk, only_for_admins)],
    leavers: [(leaver, admin.new_call(Server.people.set_disabled(leaver_id, true)))],
  }
}

const only_for_the_chair = """
  /_calls/agenda/* /_calls/meetings/update /_calls/meetings/delete /_calls/attendees/remove
  /_calls/attendees/renew_link /_calls/attendees/hand_over /_calls/feedback/adopt
  """

fn set_up_meeting(name: Str) -> Customer {
  chair = joined(name)
  id = create_meeting(chair, "{name} sync")
  for subject in ["budget", "hiring"] { add_item(chair, id, "{name} {subject}", 10) }
  (attendee, removed) =
    (admitted(chair, id, "attendee-{name}"), admitted(chair, id, "removed-{name}"))
  for person in [copy chair, copy attendee, copy removed] { mark_all(person, id, [:nice, :needed]) }

  deputy = admitted(chair, id, "deputy-{name}")
  chair.send(Server.attendees.hand_over(id, attendee_id(chair, id, "deputy-{name}")))
  deputy.send(Server.attendees.hand_over(id, attendee_id(chair, id, name)))

  removal = chair.new_call(Server.attendees.remove(id, attendee_id(chair, id, "removed-{name}")))
  change_agenda(chair, id, name)
  chair.send(adopting(chair, id))
  Customer {
    people: [chair, copy attendee],
    refused: [(attendee, only_for_the_chair)],
    leavers: [(removed, removal)],
  }
}

// The test can't make up a merge, an edit, an order or a rule that would be accepted, so this shows
// it some.
fn change_agenda(chair: TestClient, id: Str, name: Str) {
  add_item(chair, id, "{name} pay", 5)
  merge_into(chair, id, "{name} pay", "{name} hiring")
  order = items_of(chair, id).map(item => item.id)
  chair.send(Server.agenda.reorder(id, order, order))
  chair.send(Server.agenda.add_rule(id, order[1], order[0]))
  chair.send(Server.agenda.drop_rule(id, order[1], order[0]))
  _ = chair.send(lengthening(id, item_called(chair, id, "{name} budget"), 15))
}
