import test_tabs { css }
import server/scenarios { becomes_true }
import ./account { joined }
import ./helpers {
  Team, add_item, admitted, create_meeting, leaving_tab, mark_all, marked_team, titles,
}
import ./main { play }

with scenarios, test_tabs

test "the chair adopts the suggestion, an attendee's time follows, and it can be undone" {
  play(() => {
    Team { id, ann, bo, .. } = marked_team()
    watcher = leaving_tab(bo, id)
    expect not watcher.is_visible("Use the suggested order")
      and not watcher.is_visible("Edit agenda")
    watcher.click("Your marks")

    tab = leaving_tab(ann, id)
    tab.click("Use the suggested order")
    expect titles(bo, id) == "Release Hiring Metrics Parking"
    expect tab.is_visible("The agenda is already in the suggested order")
    expect becomes_true(2s, () => watcher.is_visible("You could leave at 10:10 AM"))

    tab.click("Undo")
    expect titles(bo, id) == "Metrics Hiring Parking Release"
    expect tab.is_visible("The suggested order would save 64 min of people's time a week")
  })
}

test "the chair can't adopt a suggestion that someone's mark has just changed" {
  play(() => {
    Team { id, ann, di, .. } = marked_team()
    tab = leaving_tab(ann, id)
    tab.set_network(:late_request(2s))
    tab.click("Use the suggested order")
    mark_all(di, id, [none, none, :needed, none])
    expect becomes_true(5s, () => tab.has_text(css("body"), "The suggestion has changed"))
    expect titles(ann, id) == "Metrics Hiring Parking Release"
  })
}

test "a suggestion that would keep people longer says so" {
  play(() => {
    ann = joined("Ann")
    id = create_meeting(ann)
    add_item(ann, id, "Plans", 20)
    add_item(ann, id, "Notices", 4)
    _ = admitted(ann, id, "Bo", marks: [:needed, :nice])
    tab = leaving_tab(ann, id)
    expect tab.is_visible("The suggested order would cost 4 min of people's time a week")
    expect tab.is_visible("1 person would have to stay longer.")
    expect tab.texts(css("tbody .badge")) == ["Same", "4 min later"]
  })
}
