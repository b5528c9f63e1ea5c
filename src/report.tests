// These read the figures back from the page. helpers.tests has the marks that they come from.
import calls { Seen }
import test_tabs { BrowserTab, css }
import time
import server/scenarios { becomes_true }
import ../share/details { Details }
import ./account { joined }
import ./helpers {
  Team, add_item, admitted, attendee_id, code_of, create_meeting, feedback_totals, items_of,
  leaving_tab, mark_all, marked_team, own_times,
}
import ./main { play }
import ./attendees
import ./agenda
import ./meetings

with scenarios, test_tabs

// Describes each block of a bar by its color and its width.
fn blocks(tab: BrowserTab, bar: Str) -> List<Text> {
  List.filled_by(tab.count(css("{bar} > span")), i => {
    block = css("{bar} > span:nth-child({i + 1})")
    width = (tab.attribute(block, "style") else "").replace("flex-grow:", "").replace(";", "")
    "{(tab.attribute(block, "class") else "").replace("mark-", "")} {width.trim()}"
  })
}

test "an attendee sees when they could leave in each order, and an unmarked item keeps them" {
  play(() => {
    team = marked_team()
    tab = team.cy.open_tab("/meetings/{team.id}")
    expect tab.texts(css(".slot time")) == ["10:00 AM", "10:20 AM", "10:35 AM", "10:38 AM"]
    expect own_times(tab) == ["10:48 AM", "10:25 AM"]
    expect tab.texts(css(".own-stay small")) == [
      "You stay 48 min, including 23 you don't need.",
      "You stay 25 min, all for items you need.",
    ]
    expect blocks(tab, "h2 + .own-stay .bar")
      == ["waiting 20", "unmarked 15", "waiting 3", "needed last 10"]
    expect blocks(tab, ".own-stay + .own-stay .bar")
      == ["needed 10", "unmarked last 15", "gone 20", "gone 3"]

    tab.click("Useless: Release")
    expect own_times(tab) == ["10:35 AM", "10:25 AM"]
    expect tab.texts(css(".exit-sign:nth-child(3)")) == ["You could leave at 10:35 AM"]

    tab.click("Meetings")
    expect blocks(tab, ".meeting .bar") == ["waiting 20", "unmarked last 15", "gone 3", "gone 10"]
  })
}

test "someone who needs nothing can skip the meeting, until the chair adds an item" {
  play(() => {
    team = marked_team()
    tab = team.di.open_tab("/meetings/{team.id}")
    expect own_times(tab) == ["Can skip it", "Can skip it"]
    add_item(team.ann, team.id, "Safety", 5)
    expect becomes_true(2s, () => own_times(tab) == ["10:53 AM", "10:05 AM"])
  })
}

test "a leaving time that's past midnight says so" {
  play(() => {
    ann = joined("Ann")
    id = create_meeting(ann)
    for part in 1..=4 { add_item(ann, id, "Part {part}", 210) }
    expect own_times(ann.open_tab("/meetings/{id}"))[0] == "12:00 AM +1 day"
  })
}

test "clock times count from the start's own minute, on both sides of midnight" {
  play(() => {
    ann = joined("Ann")
    starts = time.TimeOfDay.of(23, 47, 0) else never
    id = ann.send(Server.meetings.create(Details { title: "Late", weekday: :sunday, starts }))
    add_item(ann, id, "Handover", 12)
    add_item(ann, id, "Notices", 1)
    bo = admitted(ann, id, "Bo", marks: [:needed, :nice])
    expect own_times(bo.open_tab("/meetings/{id}")) == ["11:59 PM", "12:00 AM +1 day"]
    expect bo.open_tab("/").texts(css(".meeting :is(strong, small)"))
      == ["11:59 PM", "Suggested order: 12:00 AM +1 day"]
  })
}

test "the longest agenda that's allowed has its times and its totals" {
  play(() => {
    ann = joined("Ann")
    id = create_meeting(ann)
    for part in 1..=50 { add_item(ann, id, "Part {part}", 240) }
    mark_all(ann, id, List.filled_by(50, i => if i < 5 { some(Mark.useless) } else { none }))
    tab = ann.open_tab("/meetings/{id}")
    expect own_times(tab) == ["6:00 PM +8 days", "10:00 PM +7 days"]
    tab.click("Feedback")
    expect feedback_totals(tab) == ["1,200 min", "1,200 min", "0 min"]
  })
}

test "an empty agenda has no times, and says who will fill it" {
  play(() => {
    ann = joined("Ann")
    id = create_meeting(ann)
    tab = admitted(ann, id, "Bo").open_tab("/meetings/{id}")
    expect tab.is_visible("You can mark the items once Ann has listed them.")
      and own_times(tab).is_empty()
  })
}

test "a chair who is alone is led from an empty agenda to one that everyone has marked" {
  play(() => {
    flo = joined("Flo")
    _ = create_meeting(flo)
    tab = flo.open_tab("/")
    expect tab.is_visible("Nothing on the agenda yet.")
    tab.click("Sync")
    expect tab.has_text(css("main"), "You're the only attendee so far.")
    tab.click("List the standing items")
    tab.type("New item", "Plans")
    tab.type("Minutes", "10")
    tab.click("Add item")

    tab.click("Feedback")
    expect tab.is_visible("So far, every item counts as needed by everyone")
    expect tab.has_text(css("main"), " 1 attendee has items still to mark.")
    expect tab.texts(css(".stats dd + dd"))[1..] == ["Nobody has to wait", "Nobody has to wait"]

    for button in ["Your marks", "Needed: Plans", "Feedback"] { tab.click(button) }
    expect tab.has_text(css("main"), " Everyone has marked every item.")
  })
}

test "the minutes on unneeded items are totaled, for the meeting and for each item" {
  play(() => {
    team = marked_team()
    tab = team.bo.open_tab("/meetings/{team.id}?section=feedback")
    expect feedback_totals(tab) == ["127 min", "79 min", "15 min"]
    expect tab.texts(css(".stats dd + dd"))
      == ["63 nice to hear, 64 useless", "About 68 hours a year", "About 13 hours a year"]
    expect tab.is_visible("66% of people's time here goes on items they don't need")
    expect tab.has_text(css("main"), " 1 attendee has items still to mark.")

    expect tab.texts(css("tbody strong")) == ["Metrics", "Hiring", "Parking", "Release"]
    expect tab.texts(css("tbody tr > :nth-child(2)")) == ["20 min", "15 min", "3 min", "10 min"]
    expect tab.texts(css("tbody tr > :nth-child(3)"))
      == ["1 person", "1 person", "0 people", "3 people"]
    expect tab.texts(css("tbody tr > :last-child")) == ["60 min", "45 min", "12 min", "10 min"]
    expect tab.texts(css(".tally small")) == [
      "1 needed · 1 nice to hear · 2 useless",
      "1 not marked · 2 nice to hear · 1 useless",
      "1 nice to hear · 3 useless",
      "3 needed · 1 nice to hear",
    ]
    expect blocks(tab, "tr:has(.mark-unmarked) .bar") == ["unmarked 1", "nice 2", "useless 1"]
  })
}

test "someone who is removed stops counting, and has the same marks if they rejoin" {
  play(() => {
    Team { id, ann, bo, .. } = marked_team()
    tab = ann.open_tab("/meetings/{id}?section=feedback")
    ann.send(Server.attendees.remove(id, attendee_id(ann, id, "Bo")))
    expect becomes_true(2s, () => feedback_totals(tab) == ["89 min", "41 min", "15 min"])
    _ = bo.send(Server.attendees.join(code_of(ann, id)))
    expect becomes_true(2s, () => feedback_totals(tab) == ["127 min", "79 min", "15 min"])
  })
}

test "an item that's removed and added again starts with no marks" {
  play(() => {
    Team { id, ann, .. } = marked_team()
    ann.send(Server.agenda.remove(id, Seen.of(items_of(ann, id)[0])))
    add_item(ann, id, "Metrics", 20)
    expect feedback_totals(ann.open_tab("/meetings/{id}?section=feedback"))
      == ["67 min", "67 min", "10 min"]
  })
}

test "everyone's leaving times are listed and drawn for both orders" {
  play(() => {
    team = marked_team()
    tab = leaving_tab(team.bo, team.id)
    expect tab.texts(css("tbody strong, .departure > span, tbody .badge")) == [
      "Di", "Can skip it", "Can skip it", "Same",
      "Bo you", "10:48 AM", "10:10 AM", "38 min sooner",
      "Cy", "10:48 AM", "10:25 AM", "23 min sooner",
      "Ann", "10:48 AM", "10:45 AM", "3 min sooner",
    ]

    cy = "tr:has(.mark-unmarked)"
    expect blocks(tab, "{cy} > :nth-child(2) .bar")
      == ["waiting 20", "unmarked 15", "waiting 3", "needed last 10"]
    expect blocks(tab, "{cy} > :nth-child(3) .bar")
      == ["needed 10", "unmarked last 15", "gone 20", "gone 3"]
  })
}

test "each running order says who can leave after which item, and can be copied" {
  play(() => {
    team = marked_team()
    tab = leaving_tab(team.bo, team.id)
    expect tab.texts(css(".orders > :first-child :is(time, strong, .exit-sign)")) == [
      "Di can skip the meeting",
      "10:00 AM",
      "Metrics",
      "10:20 AM",
      "Hiring",
      "10:35 AM",
      "Parking",
      "10:38 AM",
      "Release",
      "Ann, Bo you, and Cy can leave at 10:48 AM",
    ]

    tab.click("Copy the suggested order")
    expect tab.copied() == """
      Sync, Mondays at 10:00 AM
        → Di can skip the meeting
      10:00 AM  Release (10 min)
        → Bo can leave at 10:10 AM
      10:10 AM  Hiring (15 min)
        → Cy can leave at 10:25 AM
      10:25 AM  Metrics (20 min)
        → Ann can leave at 10:45 AM
      10:45 AM  Parking (3 min)

      """
  })
}
