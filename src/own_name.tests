// How the page shows which person is the reader. helpers.tests has the meeting.
import test_tabs { BrowserTab, css }
import server/scenarios { TestClient }
import ./account { joined }
import ./attendees
import ./helpers { Team, code_of, mark_all, sales_with_rules }
import ./main { play }

with scenarios, test_tabs

// Someone joins under this name, and calls everything useless.
fn admit_skipper(team: Team, address: Str, name: Str) -> TestClient {
  skipper = joined(address, called: name)
  _ = skipper.send(Server.attendees.join(code_of(team.ann, team.id)))
  mark_all(skipper, team.id, [:useless, :useless, :useless, :useless, :useless, :useless])
  skipper
}

// Gives the text of each match that has the reader's badge in it.
fn with_badge(tab: BrowserTab, selector: Str) -> List<Text> {
  tab.texts(css("{selector}:has(.you)"))
}

test "someone called “Bo (you)” doesn't pass for Bo" {
  play(() => {
    team = sales_with_rules()
    _ = admit_skipper(team, "other", "Bo (you)")
    tab = team.bo.open_tab("/meetings/{team.id}?section=leaving")
    expect tab.count(css("tbody tr", showing: "Bo (you)")) == 1
    expect tab.texts(css("tbody tr:has(.you) .departure > span")) == ["10:35 AM", "10:25 AM"]
    expect tab.count(css(".exit-sign", text: "Bo (you) can skip the meeting")) == 2
    expect with_badge(tab, ".exit-sign")
      == ["Bo you, Cy, and Ed can leave at 10:35 AM", "Bo you, Cy, and Ed can leave at 10:25 AM"]

    for (kind, time) in [("current", "10:35"), ("suggested", "10:25")] {
      tab.click("Copy the {kind} order")
      lines = (tab.copied() else "").lines()
      expect lines.filter(it => it.contains("Bo"))
        == ["  → Bo (you) can skip the meeting", "  → Bo, Cy, and Ed can leave at {time} AM"]
    }

    tab.click("Attendees")
    expect with_badge(tab, ".attendee-name") == ["Bo you"]
  })
}
