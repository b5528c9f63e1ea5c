import tasks
import test_tabs { BrowserTab, css, open_tab }
import server/scenarios { TestClient, becomes_true }
import ./account { join_by_form, joined, signed_in }
import ./feedback
import ./helpers {
  Sales, Team, admitted, agenda_tab, attendee_id, code_of, create_meeting, leaving_tab, marked_team,
  own_row, own_times, release_then_parking, sales_with_rules,
}
import ./main { play }
import ./meetings
import ./people { set_account_disabled }

with scenarios

fn names_in(asker: TestClient, meeting_id: Str) -> List<Text> {
  asker.send(Server.attendees.roster(meeting_id)).attendees.map(it => it.name)
}

test "a link lets someone in once, and only the chair is given it" {
  play(() => {
    zoe = joined("Zoe")
    id = create_meeting(zoe)
    bo = admitted(zoe, id, "Bo")
    expect bo.send(Server.attendees.join(code_of(zoe, id))) == id
    expect names_in(bo, id) == ["Zoe", "Bo"]
    expect bo.send(Server.attendees.roster(id)).invitation_code is none
  })
}

test "someone who was removed can't come back by the link that they had" {
  play(() => {
    ann = joined("Ann")
    id = create_meeting(ann)
    (bo, old_code) = (admitted(ann, id, "Bo"), code_of(ann, id))
    ann.send(Server.attendees.remove(id, attendee_id(ann, id, "Bo")))
    expect bo.send(Server.attendees.join(old_code)) fails e
      and e.message.contains("no longer works")
    expect bo.send(Server.attendees.invitation(old_code)) fails e and e.kind is :not_found
    expect bo.send(Server.meetings.mine()).is_empty()
    expect bo.send(Server.attendees.join(code_of(ann, id))) == id
  })
}

test "the chair can leave only after handing over" {
  play(() => {
    ann = joined("Ann")
    id = create_meeting(ann)
    bo = admitted(ann, id, "Bo")
    for going in [
      Server.attendees.leave(id),
      Server.attendees.remove(id, attendee_id(ann, id, "Ann")),
    ] {
      expect ann.send(going) fails e and e.message.contains("Hand over to someone else first")
    }

    ann.send(Server.attendees.hand_over(id, attendee_id(ann, id, "Bo")))
    expect ann.send(Server.attendees.renew_link(id)) fails e and e.kind is :forbidden
    ann.send(Server.attendees.leave(id))
    expect names_in(bo, id) == ["Bo"]
  })
}

test "someone who has left can't be removed or made chair" {
  play(() => {
    ann = joined("Ann")
    id = create_meeting(ann)
    bo = admitted(ann, id, "Bo")
    (bo_id, code) = (attendee_id(ann, id, "Bo"), code_of(ann, id))
    bo.send(Server.attendees.leave(id))
    for call in [Server.attendees.remove(id, bo_id), Server.attendees.hand_over(id, bo_id)] {
      expect ann.send(call) fails e and e.message == "That person is no longer in this meeting."
    }

    expect code_of(ann, id) == code
  })
}

test "if someone leaves just as they're made chair, only one of the two happens" {
  play(() => {
    ann = joined("Ann")
    id = create_meeting(ann)
    people = [copy ann, admitted(ann, id, "Bo")]
    moves = [Server.attendees.hand_over(id, attendee_id(ann, id, "Bo")), Server.attendees.leave(id)]
    simulate(only: [], () => {
      replies = tasks.map_index(2, i => people[i].post_call(moves[i]))
      expect replies.count(reply => reply.status() == 200) == 1
      expect replies.all(reply => reply.status() < 500)
    })

    expect ann.send(Server.attendees.roster(id)).attendees.count(it => it.is_chair) == 1
  })
}

const dead_link = "That invitation link no longer works. Ask the chair for a new one."

test "while a chair's account is disabled, their link gets the same answer as an old one" {
  play(() => {
    (ann, bo, id) = release_then_parking()
    old_code = code_of(ann, id)
    ann.send(Server.attendees.renew_link(id))
    (cy, code) = (joined("Cy"), code_of(ann, id))
    set_account_disabled("Ann", true)
    for person in [copy cy, copy bo, signed_in("admin")] {
      usual = person.post_call(Server.attendees.join(old_code))
      expect usual.status() == 404 and usual.text_at("message") == dead_link
      for reply in [
        person.post_call(Server.attendees.invitation(code)),
        person.post_call(Server.attendees.join(code)),
      ] {
        expect reply.status() == 404 and reply.body == usual.body
      }
    }

    expect names_in(bo, id) == ["Ann", "Bo"]
    set_account_disabled("Ann", false)
    expect cy.send(Server.attendees.invitation(code)).chair == "Ann"
    expect cy.send(Server.attendees.join(code)) == id
  })
}

test "a link goes on working if its chair hands over before their account is disabled" {
  play(() => {
    (ann, _, id) = release_then_parking()
    code = code_of(ann, id)
    ann.send(Server.attendees.hand_over(id, attendee_id(ann, id, "Bo")))
    set_account_disabled("Ann", true)
    expect joined("Cy").send(Server.attendees.join(code)) == id
  })
}

test "someone who joins just as the chair is disabled is in only if they're told so" {
  play(() => {
    (ann, bo, id) = release_then_parking()
    (cy, admin) = (joined("Cy"), signed_in("admin"))
    (code, ann_id) = (code_of(ann, id), attendee_id(ann, id, "Ann"))
    simulate(only: [], () => {
      (reply, _) = tasks.all(
        () => cy.post_call(Server.attendees.join(code)),
        () => admin.send(Server.people.set_disabled(ann_id, true)),
      )
      expect reply.status() == if names_in(bo, id).has("Cy") { 200 } else { 404 }
    })

    expect cy.send(Server.attendees.join(code)) fails e and e.message == dead_link
  })
}

// Some of these read alike, and some look as if they had already been numbered.
const awkward_names: List<Text> = ["Bo", "bo ", "Bo 1", "BO  1", "Bo 2", "Bo 1 1", "Ann"]

type NameChoice = Int where 0 <= it <= 6

fn as_read(name: Str) -> Text { name.lower_ascii().words().list().join(" ") }

test "everyone in a meeting has a name of their own, which is the same in each list" (
  choices: [NameChoice; 4],
) {
  set_time_limit(2m)
  play(() => {
    ann = joined("Ann")
    id = create_meeting(ann)
    var people: List<(Text, TestClient)> = [("Ann", copy ann)]
    for i, choice in choices {
      person = admitted(ann, id, "person{i}", called: awkward_names[choice])
      people.push((awkward_names[choice], person))
    }

    listed = ann.send(Server.attendees.roster(id)).attendees.map(it => (it.id, it.name)).sorted()
    expect Set.of(listed.map(it => as_read(it.1))).size == people.size
    for (name, person) in people {
      rows = person.send(Server.feedback.results(id)).people
      expect rows.map(it => (it.id, it.name)).sorted() == listed

      shown = own_row(person, id).name
      has_namesake = people.count(it => as_read(it.0) == as_read(name)) > 1
      expect shown.starts_with(name) and (shown != name) == has_namesake
    }
  })
}

// ## Through the page

test "a newcomer follows the chair's link, makes an account and joins" with test_tabs {
  play(() => {
    ann = joined("Ann")
    id = create_meeting(ann)
    office = ann.open_tab("/meetings/{id}")
    office.click("Invite the others")
    office.click("Copy link")
    path = "/join/{code_of(ann, id)}"
    expect office.copied() is some(link) and link.starts_with("http") and link.ends_with(path)

    tab = open_tab(path, browser: "phone")
    join_by_form(tab, "Bo")
    expect tab.is_visible("Mondays at 10:00 AM · Chaired by Ann · 1 attendee")
    tab.click("Join this meeting")
    expect tab.address() == "/meetings/{id}"
    expect becomes_true(2s, () => office.texts(css(".attendee-name")) == ["Ann you", "Bo"])
  })
}

test "the chair renews the link, removes someone and hands over" with test_tabs {
  play(() => {
    ann = joined("Ann")
    id = create_meeting(ann)
    (bo, cy, old_code) = (admitted(ann, id, "Bo"), admitted(ann, id, "Cy"), code_of(ann, id))
    tab = ann.open_tab("/meetings/{id}?section=attendees")
    tab.click("Renew link")
    tab.click("Renew")
    expect cy.open_tab("/join/{old_code}").has_text(css("h1"), "no longer works")

    tab.click("Remove Cy")
    tab.click("Remove them")
    tab.click("Make Bo the chair")
    tab.click("Hand over")
    expect tab.texts(css(".attendee-name")) == ["Bo", "Ann you"]
    expect not tab.is_visible("Copy link") and not tab.is_visible("Remove Bo")

    tab.click("Leave this meeting")
    tab.click("Leave")
    expect tab.is_visible("No meetings yet") and names_in(bo, id) == ["Bo"]
  })
}

test "Edit agenda goes from a chair who hands over elsewhere, and its address shows Your marks"
    with test_tabs {
  play(() => {
    Sales { id, ann, cy, .. } = sales_with_rules()
    tab = agenda_tab(ann, id)
    expect tab.texts(css("[role=tab][aria-selected=true]")) == ["Edit agenda"]
    ann.send(Server.attendees.hand_over(id, attendee_id(ann, id, "Bo")))
    expect becomes_true(2s, () => tab.is_visible("Mondays at 10:00 AM · Chaired by Bo"))

    for shown in [tab, agenda_tab(cy, id)] {
      expect shown.texts(css("[role=tab]"))
        == ["Your marks", "Feedback", "Leaving times", "Attendees"]
      expect shown.texts(css("[role=tab][aria-selected=true]")) == ["Your marks"]
      expect shown.is_visible("Which items do you need?")
    }
  })
}

test "Bo isn't told to skip the meeting because another Bo can" with test_tabs {
  play(() => {
    Team { id, ann, bo, .. } = marked_team()
    _ = admitted(ann, id, "namesake", called: "Bo", marks: [:nice, :nice, :nice, :nice])
    tab = leaving_tab(bo, id)
    expect tab.texts(css("tbody .person:has(.you)")) == ["Bo 1 you"]
    expect tab.texts(css(".orders > :first-child .exit-sign"))
      == ["Bo 2 and Di can skip the meeting", "Ann, Bo 1 you, and Cy can leave at 10:48 AM"]

    office = ann.open_tab("/meetings/{id}?section=attendees")
    office.click("Remove Bo 2")
    office.click("Remove them")
    expect names_in(bo, id) == ["Ann", "Bo", "Cy", "Di"]
  })
}

const chair_notice = "The chair's account is disabled, so this meeting can't be changed or joined."

fn names_and_labels(tab: BrowserTab) -> List<Text> { tab.texts(css(".attendee > div > span")) }

test "attendees are told that their chair is disabled, and carry on until they're enabled"
    with test_tabs {
  play(() => {
    (ann, bo, id) = release_then_parking()
    (di, link) = (admitted(ann, id, "Di"), "/join/{code_of(ann, id)}")
    set_account_disabled("Ann", true)
    newcomer = joined("Cy").open_tab(link)
    expect newcomer.has_text(css("h1"), dead_link)
    di.send(Server.attendees.leave(id))

    tab = bo.open_tab("/meetings/{id}")
    expect tab.is_visible(chair_notice)
    tab.click("Needed: parking")
    expect own_times(tab)[0] == "10:15 AM"
    tab.click("Attendees")
    expect names_and_labels(tab) == ["Ann", "Account disabled", "Bo you"]

    set_account_disabled("Ann", false)
    expect becomes_true(5s, () => not tab.is_visible(chair_notice))
    expect names_and_labels(tab) == ["Ann", "Bo you"]
    newcomer.reload()
    newcomer.click("Join this meeting")
    expect newcomer.address() == "/meetings/{id}"
  })
}

test "a disabled attendee is labeled, and counts until the chair removes them" with test_tabs {
  play(() => {
    (ann, _, id) = release_then_parking()
    set_account_disabled("Bo", true)
    tab = ann.open_tab("/meetings/{id}?section=attendees")
    expect names_and_labels(tab) == ["Ann you", "Bo", "Account disabled"]
    expect not tab.is_visible(chair_notice)
    expect joined("Cy").open_tab("/join/{code_of(ann, id)}").is_visible("Join this meeting")
    expect ann.send(Server.feedback.results(id)).totals.useless == 5

    tab.click("Remove Bo")
    tab.click("Remove them")
    expect ann.send(Server.feedback.results(id)).totals.useless == 0
  })
}

test "the chair can't be handed to someone while their account is disabled" with test_tabs {
  play(() => {
    (ann, _, id) = release_then_parking()
    set_account_disabled("Bo", true)
    tab = ann.open_tab("/meetings/{id}?section=attendees")
    tab.click("Make Bo the chair")
    tab.click("Hand over")
    expect tab.is_visible("That person's account is disabled.")
    expect ann.send(Server.meetings.overview(id)).chair == "Ann"

    set_account_disabled("Bo", false)
    tab.click("Make Bo the chair")
    tab.click("Hand over")
    expect ann.send(Server.meetings.overview(id)).chair == "Bo"
  })
}
