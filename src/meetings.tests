import tasks
import test_tabs { BrowserTab, css, open_tab }
import server/scenarios { TestClient }
import ./account { join_by_form, joined }
import ./attendees
import ./helpers {
  Team, agenda_tab, attendee_id, code_of, create_meeting, marked_team, mondays_at_ten,
}
import ./main { play }

fn create_by_form(tab: BrowserTab, title: Str, weekday: Str, starts: Str) {
  tab.visit("/")
  tab.click("New meeting")
  tab.type("Meeting name", title)
  tab.type("Every", weekday)
  tab.type("Starts at", starts)
  tab.click("Create meeting")
}

test "meetings are listed in the order of the week" with scenarios, test_tabs {
  play(() => {
    tab = joined("Ann").open_tab("/")
    expect tab.is_visible("No meetings yet")
    create_by_form(tab, "Demo", "Friday", "09:00")
    create_by_form(tab, "Planning", "Monday", "14:00")
    create_by_form(tab, "Sync", "Monday", "10:00")
    tab.visit("/")
    expect tab.texts(css(".meeting h2")) == ["Sync", "Planning", "Demo"]
  })
}

test "each meeting shows the user's own leaving times, and what they have left to mark"
    with scenarios, test_tabs {
  play(() => {
    team = marked_team()
    expect team.cy.open_tab("/").texts(css(".meeting :is(hgroup p, strong, small, .badge)")) == [
      "Mondays at 10:00 AM · Chaired by Ann",
      "10:48 AM",
      "Suggested order: 10:25 AM",
      "1 item to mark",
    ]
    expect team.di.open_tab("/").texts(css(".meeting :is(strong, .badge)")) == ["Can skip it"]
  })
}

test "a meeting needs a name" with scenarios, test_tabs {
  play(() => {
    tab = joined("Ann").open_tab("/")
    create_by_form(tab, " ", "Friday", "09:00")
    expect tab.is_visible("Enter a name of up to 80 characters.")
  })
}

test "signing out clears every tab" with scenarios, test_tabs {
  play(() => {
    tab = open_tab("/")
    join_by_form(tab, "ann")
    create_by_form(tab, "Demo", "Friday", "09:00")
    expect tab.is_visible("Demo")
    open_tab("/").click("Sign out")
    expect tab.is_visible("Sign in") and not tab.is_visible("Demo")
  })
}

test "the chair moves a meeting and then deletes it, while an attendee has it open"
    with scenarios, test_tabs {
  play(() => {
    Team { id, ann, bo, .. } = marked_team()
    watcher = bo.open_tab("/meetings/{id}")
    tab = agenda_tab(ann, id)
    tab.type("Every", "Thursday")
    tab.type("Starts at", "14:30")
    tab.click("Save meeting")
    expect scenarios.becomes_true(2s, () => watcher.has_text(css("main"), "Thursdays at 2:30 PM"))

    tab.click("Delete this meeting")
    tab.click("Delete")
    expect tab.is_visible("No meetings yet")
    expect scenarios.becomes_true(2s, () => watcher.has_text(css("h1"), "has been deleted"))
  })
}

test "a meeting is set up once, even if the server crashes or its disk fails" with scenarios {
  play(() => {
    ann = joined("Ann")
    same_call = ann.with_header("idempotency-key", "first-meeting")
    creating = Server.meetings.create(mondays_at_ten("Sync"))
    _ = simulate(() => same_call.post_call(creating))
    id = same_call.send(creating)
    expect ann.send(Server.meetings.mine()).map(it => it.id) == [id]
  })
}

pub const too_many_meetings = "You can be in up to 100 meetings. Leave or delete one first."

// Returns Cy, who chairs 60 meetings, and Ann, who chairs the other 39 that he's in.
fn in_99_meetings() -> (TestClient, TestClient) {
  (cy, ann) = (joined("Cy"), joined("Ann"))
  for _ in 0..60 { _ = create_meeting(cy) }
  for _ in 0..39 {
    _ = cy.send(Server.attendees.join(code_of(ann, create_meeting(ann))))
  }

  (cy, ann)
}

test "with room for one more meeting, setting one up and joining one can't both succeed"
    with scenarios {
  set_time_limit(5m)
  play(() => {
    (cy, ann) = in_99_meetings()
    additions = [
      Server.meetings.create(mondays_at_ten("Mine")),
      Server.attendees.join(code_of(ann, create_meeting(ann))),
    ]
    simulate(only: [], () => {
      replies = tasks.map(additions, addition => cy.post_call(addition))
      expect replies.map(reply => reply.status()).sorted() == [200, 400]
      expect replies.any(reply => reply.contains(too_many_meetings))
    })

    expect cy.send(Server.meetings.mine()).size == 100
  })
}

test "someone in 100 meetings can use them all, but can't add one until they leave one"
    with scenarios, test_tabs {
  set_time_limit(2m)
  play(() => {
    (cy, ann) = in_99_meetings()
    hundredth = cy.send(Server.attendees.join(code_of(ann, create_meeting(ann))))
    tab = cy.open_tab("/join/{code_of(ann, create_meeting(ann))}")
    tab.click("Join this meeting")
    expect tab.has_text(css("body"), too_many_meetings)
    create_by_form(tab, "Demo", "Friday", "09:00")
    expect tab.has_text(css("dialog"), too_many_meetings)

    tab.visit("/join/{code_of(ann, hundredth)}")
    tab.click("Open this meeting")
    expect tab.address() == "/meetings/{hundredth}"
    ann.send(Server.attendees.hand_over(hundredth, attendee_id(ann, hundredth, "Cy")))
    listed = cy.send(Server.meetings.mine())
    attended = listed.filter(it => not it.overview.is_chair)
    expect (listed.size, attended.size) == (100, 39)

    cy.send(Server.attendees.leave(attended[0].id))
    expect create_meeting(cy) succeeds
  })
}
