// These read the figures back from the page. helpers.tests has the marks that they come from.
import test_tabs { BrowserTab, css }
import server/scenarios { becomes_true }
import ./account { joined }
import ./helpers { add_item, admitted, create_meeting, marked_team }
import ./main { play }

with scenarios, test_tabs

// Describes each block of a bar by its color and its width.
fn blocks(tab: BrowserTab, bar: Str) -> List<Text> {
  List.filled_by(tab.count(css("{bar} > span")), i => {
    block = css("{bar} > span:nth-child({i + 1})")
    width = (tab.attribute(block, "style") else "").replace("flex-grow:", "").replace(";", "")
    "{(tab.attribute(block, "class") else "").replace("mark-", "")} {width.trim()}"
  })
}

fn own_times(tab: BrowserTab) -> List<Text> { tab.texts(css(".own-stay strong")) }

test "an attendee sees when they could leave in each order, and an unmarked item keeps them" {
  play(() => {
    team = marked_team()
    tab = team.cy.open_tab("/meetings/{team.id}")
    expect tab.texts(css(".slot time")) == ["10:00 AM", "10:20 AM", "10:35 AM", "10:38 AM"]
    expect own_times(tab) == ["10:48 AM", "10:25 AM"]
    expect tab.texts(css(".own-stay small")) == [
      "You stay 48 min, including 23 you don't need.",
      "You stay 25 min, all for items you need.",
    ]
    expect blocks(tab, "h2 + .own-stay .bar")
      == ["waiting 20", "unmarked 15", "waiting 3", "needed last 10"]
    expect blocks(tab, ".own-stay + .own-stay .bar")
      == ["needed 10", "unmarked last 15", "gone 20", "gone 3"]

    tab.click("Useless: Release")
    expect own_times(tab) == ["10:35 AM", "10:25 AM"]
    expect tab.texts(css(".exit-sign:nth-child(3)")) == ["You could leave at 10:35 AM"]
  })
}

test "someone who needs nothing can skip the meeting, until the chair adds an item" {
  play(() => {
    team = marked_team()
    tab = team.di.open_tab("/meetings/{team.id}")
    expect own_times(tab) == ["Can skip it", "Can skip it"]
    add_item(team.ann, team.id, "Safety", 5)
    expect becomes_true(2s, () => own_times(tab) == ["10:53 AM", "10:05 AM"])
  })
}

test "a leaving time that's past midnight says so" {
  play(() => {
    ann = joined("Ann")
    id = create_meeting(ann)
    for part in 1..=4 { add_item(ann, id, "Part {part}", 210) }
    expect own_times(ann.open_tab("/meetings/{id}"))[0] == "12:00 AM +1 day"
  })
}

test "an empty agenda has no times, and says who will fill it" {
  play(() => {
    ann = joined("Ann")
    id = create_meeting(ann)
    tab = admitted(ann, id, "Bo").open_tab("/meetings/{id}")
    expect tab.is_visible("You can mark the items once Ann has listed them.")
      and own_times(tab).is_empty()
  })
}
