// Follows the example in README.md, press by press.
import test_tabs { BrowserTab, css, open_tab }
import server/scenarios { becomes_true, wait }
import ./account { join_by_form }
import ./helpers { own_times }
import ./main { play }

with scenarios, test_tabs

// Ann sets the meeting up, and this returns the path in its invitation link.
fn set_up_team_sync(ann: BrowserTab) -> Text {
  ann.click("New meeting")
  ann.type("Meeting name", "Team sync")
  ann.type("Starts at", "10:00")
  ann.click("Create meeting")
  for (title, minutes) in [("Metrics", "20"), ("Hiring", "15"), ("Release", "10")] {
    ann.type("New item", title)
    ann.type("Minutes", minutes)
    ann.click("Add item")
  }

  for button in ["Attendees", "Copy link"] { ann.click(button) }
  code = (ann.copied() else "").cut_text("/join/").1 else panic("it's an invitation link")
  "/join/{code}"
}

test "the README's example gives the times that it says" {
  set_time_limit(2m)
  play(() => {
    ann = open_tab("/")
    join_by_form(ann, "Ann")
    bo = open_tab(set_up_team_sync(ann), browser: "private")
    join_by_form(bo, "Bo")
    bo.click("Join this meeting")

    ann.click("Your marks")
    for mark in ["Needed: Metrics", "Useless: Hiring", "Needed: Release"] { ann.click(mark) }
    for mark in ["Useless: Metrics", "Nice to hear: Hiring", "Needed: Release"] { bo.click(mark) }

    // If Bo's marks changed the suggestion while Ann was looking at it, her press would be stopped.
    wait(2s)
    ann.click("Leaving times")
    expect ann.is_visible("The suggested order would save 50 min of people's time a week")
    expect ann.texts(css(".orders > :last-child .slot strong")) == ["Release", "Metrics", "Hiring"]
    expect ann.texts(css("tbody strong, .departure > span, tbody .badge")) == [
      "Bo", "10:45 AM", "10:10 AM", "35 min sooner",
      "Ann you", "10:45 AM", "10:30 AM", "15 min sooner",
    ]

    for button in ["Use the suggested order", "Your marks"] { ann.click(button) }
    expect own_times(ann) == ["10:30 AM", "10:30 AM"]
    expect becomes_true(2s, () => own_times(bo) == ["10:10 AM", "10:10 AM"])
  })
}
