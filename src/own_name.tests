// How the page shows which person is the reader. helpers.tests has the meeting.
import test_tabs { BrowserTab, css }
import server/scenarios { becomes_true }
import ../share/items { Mark }
import ./attendees
import ./helpers {
  Sales, admitted, attendee_id, item_called, leaving_tab, marking, sales_with_rules,
}
import ./main { play }

with scenarios, test_tabs

const all_useless: List<Mark?> = List.filled(6, some(Mark.useless))

// Gives the text of each match that has the reader's badge in it.
fn with_badge(tab: BrowserTab, selector: Str) -> List<Text> {
  tab.texts(css("{selector}:has(.you)"))
}

test "someone called “Bo (you)” doesn't pass for Bo" {
  play(() => {
    team = sales_with_rules()
    _ = admitted(team.ann, team.id, "other", called: "Bo (you)", marks: all_useless)
    tab = leaving_tab(team.bo, team.id)
    expect tab.count(css("tbody tr", showing: "Bo (you)")) == 1
    expect tab.texts(css("tbody tr:has(.you) .departure > span")) == ["10:35 AM", "10:25 AM"]
    expect tab.count(css(".exit-sign", text: "Bo (you) can skip the meeting")) == 2
    expect with_badge(tab, ".exit-sign")
      == ["Bo you, Cy, and Ed can leave at 10:35 AM", "Bo you, Cy, and Ed can leave at 10:25 AM"]

    for (kind, time) in [("current", "10:35"), ("suggested", "10:25")] {
      tab.click("Copy the {kind} order")
      lines = (tab.copied() else "").lines()
      expect lines.filter(it => it.contains("Bo"))
        == ["  → Bo (you) can skip the meeting", "  → Bo, Cy, and Ed can leave at {time} AM"]
    }

    tab.click("Attendees")
    expect with_badge(tab, ".attendee-name") == ["Bo you"]
  })
}

type Reader = Int where 0 <= it <= 2
type Affix = Int where 0 <= it <= 3

const affixes: List<Text> = ["", " (you)", ", *", " <span class=\"you\">you</span>"]

// The impostors take their names from the page, so this holds however the reader's own is worded.
test "only the reader has the badge, even beside people who are called just what the page shows" (
  reader: Reader,
  affix: Affix,
) {
  set_time_limit(5m)
  play(() => {
    team = sales_with_rules()
    (person, name) = [(copy team.bo, "Bo"), (copy team.cy, "Cy"), (copy team.di, "Di")][reader]
    times: List<Text> = if name == "Di" {
      ["10:15 AM", "10:35 AM"]
    } else {
      ["10:35 AM", "10:25 AM"]
    }

    tab = person.open_tab("/meetings/{team.id}?section=attendees")
    shown = tab.texts(css(".attendee-name", showing: name))[0]
    for i, taken in [shown + affixes[affix], affixes[affix] + shown + "."] {
      _ = admitted(team.ann, team.id, "other{i}", called: taken, marks: all_useless)
    }

    tab.reload()
    expect with_badge(tab, ".attendee-name") == [shown] and tab.count(css(".you")) == 1
    tab.click("Leaving times")
    expect tab.texts(css("tbody tr:has(.you) .departure > span")) == times
    expect with_badge(tab, ".exit-sign").map(it => Text(it.cut_text(" at ").1 else "")) == times
    expect with_badge(tab, ".person") == [shown, shown, shown] and tab.count(css(".you")) == 3
  })
}

test "a chair called “you” doesn't pass for the reader on the first screen" {
  play(() => {
    team = sales_with_rules()
    chair = admitted(team.ann, team.id, "other", called: "you", marks: all_useless)
    team.ann.send(Server.attendees.hand_over(team.id, attendee_id(team.ann, team.id, "you")))
    expect with_badge(chair.open_tab("/"), ".meeting p") == ["Mondays at 10:00 AM · Chaired by you"]
    expect with_badge(team.bo.open_tab("/"), ".meeting p").is_empty()
  })
}

test "the badge follows the reader as an open running order changes" {
  play(() => {
    Sales { id, bo, cy, .. } = sales_with_rules()
    tab = leaving_tab(cy, id)
    signs = ".orders > :first-child .exit-sign"
    bo.send(marking(id, item_called(bo, id, "Discounts"), :useless))
    expect becomes_true(2s, () => with_badge(tab, signs) == ["Cy you and Ed can leave at 10:35 AM"])
    cy.send(marking(id, item_called(cy, id, "Wrap-up"), :needed))
    expect becomes_true(
      2s,
      () => with_badge(tab, signs) == ["Ann and Cy you can leave at 10:40 AM"],
    )
  })
}
