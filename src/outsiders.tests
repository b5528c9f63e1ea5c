// People who call the server directly, for what the page doesn't offer them or doesn't show them.
import calls { Edit, Seen }
import server/scenarios { Reply, TestClient, anonymous }
import server/two_worlds
import ../share/items { Mark }
import ./account { joined, signed_in }
import ./agenda { Topic }
import ./attendees
import ./feedback
import ./helpers {
  Team, adopting, attendee_id, editing, items_of, marked_team, marking, merging, mondays_at_ten,
  release_then_parking,
}
import ./main { play }
import ./marks
import ./meetings

with scenarios

// Sends every call that's only for the chair, with arguments that would work for them.
fn try_as_chair(caller: TestClient, team: Team) -> List<Reply> {
  Team { id, ann, .. } = team
  (items, cy_id, details) = (items_of(ann, id), attendee_id(ann, id, "Cy"), mondays_at_ten("Sync"))
  order = items.map(item => item.id)
  [
    caller.post_call(adopting(ann, id)),
    caller.post_call(Server.agenda.add(id, Topic { title: "Lunch", minutes: 60 })),
    caller.post_call(editing(id, items[0], "Lunch", 60)),
    caller.post_call(Server.agenda.remove(id, Seen.of(items[0]))),
    caller.post_call(merging(id, items[0], items[1])),
    caller.post_call(Server.agenda.reorder(id, order, order.reversed())),
    caller.post_call(Server.agenda.set_part(id, order[0], :opening)),
    caller.post_call(Server.agenda.add_rule(id, order[1], order[0])),
    caller.post_call(Server.agenda.drop_rule(id, order[1], order[0])),
    caller.post_call(Server.attendees.remove(id, cy_id)),
    caller.post_call(Server.attendees.hand_over(id, cy_id)),
    caller.post_call(Server.attendees.renew_link(id)),
    caller.post_call(Server.meetings.update(id, Edit.of(details, mondays_at_ten("Mine")))),
    caller.post_call(Server.meetings.delete(id, Seen.of(details))),
  ]
}

fn try_as_attendee(caller: TestClient, team: Team) -> List<Reply> {
  Team { id, ann, .. } = team
  [
    caller.post_call(Server.meetings.overview(id)),
    caller.post_call(Server.attendees.roster(id)),
    caller.post_call(Server.attendees.disabled(id)),
    caller.post_call(Server.feedback.results(id)),
    caller.post_call(Server.marks.mine(id)),
    caller.post_call(marking(id, items_of(ann, id)[0], :needed)),
    caller.post_call(Server.attendees.leave(id)),
  ]
}

test "an attendee is refused everything that's the chair's" {
  play(() => {
    team = marked_team()
    for reply in try_as_chair(team.bo, team) {
      expect reply.status() == 403 and reply.contains("chair can do that.")
    }

    expect try_as_attendee(team.bo, team).all(reply => reply.status() == 200)
  })
}

test "a stranger, an admin, a visitor and those who have gone are refused everything" {
  play(() => {
    team = marked_team()
    team.ann.send(Server.attendees.remove(team.id, attendee_id(team.ann, team.id, "Bo")))
    team.di.send(Server.attendees.leave(team.id))
    for outsider in [joined("Mal"), signed_in("admin"), copy team.bo, copy team.di] {
      for reply in try_as_chair(outsider, team) + try_as_attendee(outsider, team) {
        expect reply.status() == 404 and reply.contains("That meeting has been deleted, or you")
      }

      expect outsider.send(Server.attendees.join(team.id)) fails e and e.kind is :not_found
    }

    replies = try_as_chair(anonymous(), team) + try_as_attendee(anonymous(), team)
    expect replies.all(reply => reply.status() == 401)
  })
}

test "nobody outside a meeting can tell how an item was marked" {
  set_time_limit(5m)
  two_worlds.run(play, worlds => {
    Team { id, bo, .. } = marked_team()
    item = items_of(bo, id)[0]
    outsiders = [joined("Mal"), signed_in("admin"), anonymous()]
    _ = worlds.secretly(
      owner: bo,
      outsiders: outsiders,
      () => bo.post_call(marking(id, item, :needed)),
    )
  })
}

// The test hands outsiders the link too, and someone who joins by it is meant to see the rules.
test "nobody outside a meeting can tell which placement rule it was given" {
  set_time_limit(5m)
  two_worlds.run(
    play,
    worlds => {
      (ann, _, id) = release_then_parking()
      items = items_of(ann, id)
      _ = worlds.secretly_either(
        owner: ann,
        outsiders: [joined("Mal"), signed_in("admin")],
        () => ann.post_call(Server.agenda.set_part(id, items[0].id, :closing)),
        () => ann.post_call(Server.agenda.add_rule(id, items[1].id, items[0].id)),
      )
    },
    except: ["POST /_calls/attendees/join"],
  )
}

test "nobody outside a meeting can tell which of two people has left it" {
  set_time_limit(5m)
  two_worlds.run(play, worlds => {
    Team { id, ann, bo, cy, .. } = marked_team()
    _ = worlds.secretly_either(
      owner: ann,
      outsiders: [joined("Mal"), signed_in("admin")],
      () => bo.post_call(Server.attendees.leave(id)),
      () => cy.post_call(Server.attendees.leave(id)),
    )
  })
}

test "the chair isn't told which of two people called an item useless" {
  set_time_limit(5m)
  two_worlds.run(play, worlds => {
    team = marked_team()
    _ = worlds.secretly_either(
      owner: team.bo,
      outsiders: [team.ann, team.di],
      () => mark_first_item(team, by_bo: :useless, by_cy: :nice),
      () => mark_first_item(team, by_bo: :nice, by_cy: :useless),
    )
  })
}

fn mark_first_item(team: Team, by_bo: Mark, by_cy: Mark) -> Reply {
  item = items_of(team.bo, team.id)[0]
  team.cy.send(marking(team.id, item, by_cy))
  team.bo.post_call(marking(team.id, item, by_bo))
}
