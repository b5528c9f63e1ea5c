// Merging one item into another. helpers.tests has the items and marks that the figures come from.
import calls { Seen }
import tasks
import test_tabs { BrowserTab, css, role }
import server/scenarios { TestClient, becomes_true, kill, start, wait }
import ../share/details { Title }
import ../share/items { Item, Mark, length }
import ./account { joined }
import ./agenda
import ./attendees
import ./feedback
import ./helpers {
  Sales, add_item, admitted, agenda_tab, code_of, create_meeting, feedback_totals, item_called,
  items_of, leaves_at, leaving_tab, lengthening, marking, merge_into, merging, own_row, own_times,
  pressed, put_after, release_then_parking, renaming, sales_with_rules, suggested, titles,
  waits_for, warnings,
}
import ./main { play }

with scenarios

// Gives the minutes at which Ann, Bo, Cy, Di and Ed leave, in the current and suggested orders.
fn leaving_minutes(asker: TestClient, meeting_id: Str) -> List<(Int, Int)> {
  people = asker.send(Server.feedback.results(meeting_id)).people.sorted_by(it => it.name[..])
  people.map(it => (it.current.leaves_at, it.suggested.leaves_at))
}

test "the kept item stays in its own part, and has the minutes of both" {
  play(() => {
    Sales { id, ann, .. } = sales_with_rules()
    hiring = item_called(ann, id, "Hiring")
    merge_into(ann, id, "Actions", "Hiring")
    expect items_of(ann, id)[0].id == hiring.id
    expect items_of(ann, id).map(it => (it.minutes, it.part))
      == [(15, :main), (15, :main), (5, :main), (3, :closing), (2, :closing)]
    expect suggested(ann, id) == "Figures Discounts Hiring Other business Wrap-up"
    totals = ann.send(Server.feedback.results(id)).totals
    expect totals.current - totals.suggested == 25
    expect leaving_minutes(ann, id) == [(40, 40), (35, 20), (35, 20), (15, 35), (35, 20)]
  })
}

test "a rule between the two goes, and the kept item takes the other's place in the rest" {
  play(() => {
    Sales { id, ann, .. } = sales_with_rules()
    for title in ["Actions", "Hiring"] { put_after(ann, id, "Figures", title) }
    put_after(ann, id, "Discounts", "Actions")
    put_after(ann, id, "Other business", "Figures")
    put_after(ann, id, "Wrap-up", "Discounts")
    (merged, kept) = each(("Figures", "Discounts"), ("Discounts", "Figures"))
    merge_into(ann, id, merged, kept)
    expect titles(ann, id) == "Actions Hiring {kept} Other business Wrap-up"
    expect waits_for(ann, id, kept) == ["Actions", "Hiring"]
    for title in ["Other business", "Wrap-up"] { expect waits_for(ann, id, title) == [kept] }
  })
}

test "a merge is refused if the rules that it passes on don't fit the order" {
  play(() => {
    Sales { id, ann, .. } = sales_with_rules()
    put_after(ann, id, "Figures", "Hiring")
    items = items_of(ann, id)
    refusals = [
      ("Discounts", "Actions", "“Actions” has to come after “Figures”"),
      ("Figures", "Wrap-up", "“Discounts” has to come after “Wrap-up”"),
      // Figures would have to come both before and after the kept item.
      ("Hiring", "Discounts", "“Figures” has to come after “Discounts”"),
      ("Discounts", "Hiring", "“Hiring” has to come after “Figures”"),
    ]
    for (merged, kept, reason) in refusals {
      expect merge_into(ann, id, merged, kept) fails e
        and e.message == "If they're merged, {reason}. Change the order or the rules first."
    }

    expect items_of(ann, id) == items
  })
}

test "two items can come to 240 minutes, and no more" {
  play(() => {
    Sales { id, ann, .. } = sales_with_rules()
    _ = ann.send(lengthening(id, item_called(ann, id, "Figures"), 236))
    items = items_of(ann, id)
    expect merge_into(ann, id, "Figures", "Discounts") fails e
      and e.message == "Together they'd take more than 240 minutes."
    expect items_of(ann, id) == items

    _ = ann.send(lengthening(id, items[2], 235))
    merge_into(ann, id, "Figures", "Discounts")
    expect item_called(ann, id, "Discounts").minutes == 240
  })
}

test "a merge is refused if either item has been renamed, given new minutes or removed" {
  play(() => {
    Sales { id, ann, .. } = sales_with_rules()
    seen = items_of(ann, id)
    _ = ann.send(renaming(id, seen[0], "Tasks"))
    _ = ann.send(lengthening(id, seen[1], 9))
    ann.send(Server.agenda.remove(id, Seen.of(seen[2])))
    add_item(ann, id, "Figures", 15)
    items = items_of(ann, id)
    reasons = [
      "“Actions” is now called “Tasks”",
      "“Hiring” now takes 9 min",
      "“Figures” has been taken off the agenda",
    ]
    for i, reason in reasons {
      for merge in [merging(id, seen[i], seen[5]), merging(id, seen[5], seen[i])] {
        expect ann.send(merge) fails e and e.message == "{reason}, so nothing was merged."
      }
    }

    expect items_of(ann, id) == items
  })
}

test "a respelling or a new rule doesn't stop a merge, and sending it again changes nothing" {
  play(() => {
    Sales { id, ann, .. } = sales_with_rules()
    seen = items_of(ann, id)
    _ = ann.send(renaming(id, seen[3], "DISCOUNTS"))
    put_after(ann, id, "Figures", "Hiring")
    ann.send(merging(id, seen[2], seen[3]))
    items = items_of(ann, id)
    expect waits_for(ann, id, "DISCOUNTS") == ["Hiring"] and items[2].minutes == 20
    expect ann.send(merging(id, seen[2], seen[3])) fails e and e.kind is :not_found
    expect items_of(ann, id) == items
  })
}

test "only the chair can merge, and only two different items of one meeting" {
  play(() => {
    Sales { id, ann, bo, .. } = sales_with_rules()
    other_id = create_meeting(ann, "Support")
    add_item(ann, other_id, "Discounts", 5)
    (items, others) = (items_of(ann, id), items_of(ann, other_id))
    (figures, discounts) = (items[2], items[3])
    expect bo.send(merging(id, figures, discounts)) fails e and e.kind is :forbidden
    expect joined("Mal").send(merging(id, figures, discounts)) fails e and e.kind is :not_found
    expect ann.send(merging(id, figures, figures)) fails e
      and e.message == "An item can't be merged into itself."
    for meeting_id in [id, other_id] {
      expect ann.send(merging(meeting_id, figures, others[0])) fails e and e.kind is :not_found
    }

    expect items_of(ann, id) == items and items_of(ann, other_id) == others
  })
}

test "of merges that share an item and are sent at once, just one is saved" {
  play(() => {
    Sales { id, ann, .. } = sales_with_rules()
    items = items_of(ann, id)
    merges =
      [(2, 3), (2, 3), (3, 2), (4, 3), (3, 5)].map(((a, b)) => merging(id, items[a], items[b]))
    simulate(only: [], () => {
      statuses = tasks.map(merges, merge => ann.post_call(merge).status())
      expect statuses.count(status => status == 200) == 1 and statuses.all(status => status < 500)
    })

    expect items_of(ann, id).size == 5 and length(items_of(ann, id)) == 40
  })
}

// ## Marks

// Gives the names of the items that count as unmarked for them.
fn to_mark(person: TestClient, meeting_id: Str) -> List<Text> {
  unmarked = own_row(person, meeting_id).unmarked
  items_of(person, meeting_id).filter(item => unmarked.has(item.id)).map(item => Text(item.title))
}

test "the kept item's mark carries on, unless it would send someone out before what they need" {
  play(() => {
    Sales { id, ann, .. } = sales_with_rules()
    choices: List<Mark?> = [none, :needed, :nice, :useless]
    for i, for_figures in choices {
      for j, for_discounts in choices {
        chosen: List<Mark?> = [:nice, :nice, for_figures, for_discounts, :nice, :nice]
        _ = admitted(ann, id, "Guest{i}{j}", marks: chosen)
      }
    }

    merge_into(ann, id, "Figures", "Discounts")
    report = ann.send(Server.feedback.results(id))
    guests = report.people.filter(it => it.name.starts_with("Guest")).sorted_by(it => it.name[..])

    // Each row is a mark for Figures, and each column is one for Discounts.
    expect guests.map(it => (it.current.leaves_at, it.unmarked.size)) == [
      (35, 1), (35, 0), (35, 1), (35, 1),
      (35, 1), (35, 0), (35, 1), (35, 1),
      (35, 1), (35, 0), (0, 0), (0, 0),
      (35, 1), (35, 0), (0, 0), (0, 0),
    ]

    // Di's is the third that's useless.
    expect (report.tallies[2].nice, report.tallies[2].useless) == (2, 3)
  })
}

test "a need lasts through further merges, an absence and a restart, until it's waived" {
  play(() => {
    Sales { id, ann, di, .. } = sales_with_rules()
    di.send(Server.attendees.leave(id))
    merge_into(ann, id, "Hiring", "Discounts")
    merge_into(ann, id, "Discounts", "Other business")
    add_item(ann, id, "Hiring", 1)
    kill()
    start([])
    _ = di.send(Server.attendees.join(code_of(ann, id)))
    di.send(marking(id, item_called(di, id, "Hiring"), :useless))
    expect leaves_at(di, id) == 39 and to_mark(di, id) == ["Other business"]

    di.send(marking(id, item_called(di, id, "Other business"), :useless))
    expect leaves_at(di, id) == 5 and to_mark(di, id).is_empty()
    merge_into(ann, id, "Other business", "Wrap-up")
    expect leaves_at(di, id) == 5 and to_mark(di, id).is_empty()
  })
}

test "a mark that has carried on still does once another item is marked" {
  play(() => {
    Sales { id, ann, di, .. } = sales_with_rules()
    merge_into(ann, id, "Figures", "Discounts")
    di.send(marking(id, item_called(di, id, "Hiring"), :nice))
    expect leaves_at(di, id) == 5 and to_mark(di, id).is_empty()
  })
}

test "a merged item was needed if a rename had stopped its mark from counting" {
  play(() => {
    Sales { id, ann, di, .. } = sales_with_rules()
    (title, leaving) = each(("FIGURES", 15), ("Pay", 35))
    _ = ann.send(renaming(id, item_called(ann, id, "Figures"), Title.of(title) else never))
    merge_into(ann, id, title, "Discounts")
    expect leaves_at(di, id) == leaving
  })
}

test "a mark from a screen that hadn't shown the merge doesn't waive the merged item" {
  play(() => {
    Sales { id, ann, bo, cy, .. } = sales_with_rules()
    items = items_of(ann, id)
    waiver = marking(id, items[3], :useless)
    calls = [(copy ann, merging(id, items[2], items[3])), (copy bo, copy waiver)]
    simulate(only: [], () => {
      expect tasks.map(calls, ((person, call)) => person.post_call(call).status()) == [200, 200]
    })

    expect leaves_at(bo, id) == 35
    for person in [copy bo, copy cy] { person.send(waiver) }
    expect leaves_at(bo, id) == 35 and leaves_at(cy, id) == 0
  })
}

test "someone whose mark is held back is told why, and can keep it" with test_tabs {
  play(() => {
    Sales { id, ann, di, .. } = sales_with_rules()
    tab = di.open_tab("/meetings/{id}")
    for title in ["Actions", "Figures", "Hiring"] { merge_into(ann, id, title, "Discounts") }
    expect becomes_true(2s, () => pressed(tab) == ["Useless", "Useless"])
    reason = "It now also covers “Actions” and “Hiring”, which you needed or hadn't marked."
    expect warnings(tab) == ["You marked this “Useless”. {reason}"]
    expect own_times(tab) == ["10:35 AM", "10:35 AM"]
    expect di.open_tab("/").texts(css(".meeting :is(strong, .badge)"))
      == ["10:35 AM", "1 item to mark"]

    _ = ann.send(renaming(id, item_called(ann, id, "Discounts"), "Business"))
    renamed = "This was “Discounts” when you marked it “Useless”. {reason}"
    expect becomes_true(2s, () => warnings(tab) == [renamed])
    tab.click("Keep my mark for Business")
    expect pressed(tab).size == 3 and warnings(tab).is_empty()
    expect own_times(tab) == ["Can skip it", "Can skip it"]
  })
}

test "Feedback counts a mark that's held back as not marked" with test_tabs {
  play(() => {
    Sales { id, ann, .. } = sales_with_rules()
    merge_into(ann, id, "Hiring", "Figures")
    tab = ann.open_tab("/meetings/{id}?section=feedback")
    expect tab.is_visible("45% of people's time here goes on items they don't need")
    expect tab.has_text(css("main"), " 2 attendees have items still to mark.")
    expect feedback_totals(tab) == ["90 min", "65 min", "65 min"]
    expect tab.texts(css("tbody tr:has(strong) > *"))[..5]
      == ["Figures", "25 min", "3 people", "1 needed · 2 not marked · 2 useless", "50 min"]
  })
}

test "a merge makes room in a full agenda for one more item, which can take the merged one's name"
    with test_tabs {
  set_time_limit(2m)
  play(() => {
    Sales { id, ann, di, .. } = sales_with_rules()
    for number in 7..=50 { add_item(ann, id, "Item {number}", 1) }
    merge_into(ann, id, "Figures", "Discounts")
    add_item(ann, id, "Figures", 1)
    expect add_item(ann, id, "One more", 1) fails e
      and e.message == "An agenda can have up to 50 items. Remove one first."
    expect own_times(di.open_tab("/meetings/{id}"))[0] == "11:20 AM"
  })
}

// ## What a merged item covers

// Gives each item's name, and after it any label of what else it covers.
fn covering(tab: BrowserTab, list: Str) -> List<Text> {
  tab.texts(css("{list} .slot :is(strong, .also-covers)"))
}

// The labels have to be on Your marks and in both running orders.
fn check_labels(person: TestClient, meeting_id: Str, current: [Text], in_suggestion: [Text]) {
  tab = person.open_tab("/meetings/{meeting_id}")
  expect covering(tab, "main") == current
  tab.click("Leaving times")
  expect covering(tab, ".orders > :first-child") == current
  expect covering(tab, ".orders > :last-child") == in_suggestion
  tab.close()
}

fn sales_covering_figures(title: Str) -> List<Text> {
  ["Actions", "Hiring", title, "Also covers “Figures”", "Other business", "Wrap-up"]
}

test "everyone sees what a merged item covers, whatever they mark or it's called" with test_tabs {
  set_time_limit(2m)
  play(() => {
    Sales { id, ann, bo, cy, di, ed } = sales_with_rules()
    merge_into(ann, id, "Figures", "Discounts")
    expect leaving_minutes(ann, id) == [(40, 40), (35, 35), (35, 35), (15, 15), (35, 35)]
    marked: List<TestClient> = [copy bo, copy cy, copy di, copy ed]
    expect marked.all(person => to_mark(person, id).is_empty())
    labeled = sales_covering_figures("Discounts")
    for person in marked + [copy ann, admitted(ann, id, "Flo")] {
      check_labels(person, id, labeled, labeled)
    }

    tab = bo.open_tab("/meetings/{id}")
    tab.click("Useless: Discounts")
    expect tab.is_visible("Can skip it") and covering(tab, "main") == labeled

    _ = ann.send(renaming(id, item_called(ann, id, "Discounts"), "Pricing"))
    renamed = sales_covering_figures("Pricing")
    expect becomes_true(2s, () => covering(tab, "main") == renamed)
    kill()
    start([])
    check_labels(bo, id, renamed, renamed)
  })
}

test "a copied agenda leaves out what an item also covers, and the placement rules" with test_tabs {
  play(() => {
    Sales { id, ann, di, .. } = sales_with_rules()
    merge_into(ann, id, "Hiring", "Figures")
    tab = leaving_tab(di, id)
    tab.click("Copy the suggested order")
    expect tab.copied() == """
      Sales, Mondays at 10:00 AM
      10:00 AM  Actions (5 min)
      10:05 AM  Figures (25 min)
        → Di can leave at 10:30 AM
      10:30 AM  Discounts (5 min)
        → Bo, Cy, and Ed can leave at 10:35 AM
      10:35 AM  Other business (3 min)
      10:38 AM  Wrap-up (2 min)
        → Ann can leave at 10:40 AM

      """
  })
}

// ## Under Edit agenda

fn ask(tab: BrowserTab, title: Str, kept_title: Str) {
  tab.click("Merge into, for {title}")
  tab.click(role(:menuitem, kept_title))
}

fn question(tab: BrowserTab) -> Text { tab.texts(css("dialog :is(h2, p)")).join(" ") }

// Gives each item's name, its labels and its minutes.
fn rows(tab: BrowserTab) -> Text {
  tab.texts(css(".agenda-item :is(strong, .badge, .number)")).join(", ")
}

test "the chair cancels a merge on a phone, and then confirms it" with test_tabs {
  play(() => {
    Sales { id, ann, .. } = sales_with_rules()
    (items, leaving) = (items_of(ann, id), leaving_minutes(ann, id))
    tab = agenda_tab(ann, id)
    tab.resize(390, 800)
    ask(tab, "Other business", "Wrap-up")
    expect question(tab) == "Merge Other business into Wrap-up? It will cover both, in 5 min."
    tab.click("Cancel")
    expect items_of(ann, id) == items

    ask(tab, "Other business", "Wrap-up")
    tab.click("Merge")
    expect tab.count(css(".agenda-item")) == 5
    expect rows(tab).ends_with("Discounts, After Figures, 5 min, Wrap-up, Closing, 5 min")
    expect tab.is_visible("40 min in all, ending at 10:40 AM.")
    expect leaving_minutes(ann, id) == leaving
    tab.click("Leaving times")
    expect tab.is_visible("Placement rules cost 40 min of people's time a week")
  })
}

test "the chair merges by keyboard, nobody has to mark anything, and the name is free again"
    with test_tabs {
  play(() => {
    Sales { id, ann, bo, cy, di, ed } = sales_with_rules()
    (tab, first_screen) = (agenda_tab(ann, id), bo.open_tab("/"))
    tab.focus("Rules for Figures")
    for key in ["tab", "space"] { tab.press(key) }
    expect tab.texts(role(:menuitem))
      == ["Actions", "Hiring", "Discounts", "Other business", "Wrap-up"]
    for key in ["down", "down", "enter", "tab", "enter"] { tab.press(key) }
    expect rows(tab).contains("Hiring, 10 min, Discounts, 20 min, Other business")
    expect tab.is_focused("Rules for Discounts")
    expect titles(ann, id) == "Actions Hiring Discounts Other business Wrap-up"
    expect suggested(ann, id) == titles(ann, id)
    expect leaving_minutes(ann, id) == [(40, 40), (35, 35), (35, 35), (15, 15), (35, 35)]
    expect becomes_true(2s, () => not first_screen.is_visible("Suggested order: 10:25 AM"))
    expect first_screen.texts(css(".meeting :is(strong, .badge)")) == ["10:35 AM"]
    for person in [copy bo, copy cy, copy di, copy ed] {
      marks_tab = person.open_tab("/meetings/{id}")
      expect pressed(marks_tab).size == 5 and warnings(marks_tab).is_empty()
      expect to_mark(person, id).is_empty()
    }

    add_item(ann, id, "Figures", 15)
    added = item_called(ann, id, "Figures")
    expect ann.send(Server.feedback.results(id)).people.all(it => it.unmarked.has(added.id))
  })
}

test "no label shows twice after a merge, or after a restart" with test_tabs {
  play(() => {
    Sales { id, ann, .. } = sales_with_rules()
    put_after(ann, id, "Figures", "Hiring")
    for title in ["Figures", "Discounts"] { put_after(ann, id, "Wrap-up", title) }
    tab = agenda_tab(ann, id)
    ask(tab, "Figures", "Discounts")
    tab.click("Merge")
    expected = "Actions, Opening, 5 min, Hiring, 10 min, Discounts, After Hiring, 20 min, "
      + "Other business, Closing, 3 min, Wrap-up, Closing, After Discounts, 2 min"
    expect rows(tab) == expected
    kill()
    start([])
    expect rows(agenda_tab(ann, id)) == expected
  })
}

test "the chair is refused if an item changes while they're being asked, and can start again"
    with test_tabs {
  play(() => {
    Sales { id, ann, .. } = sales_with_rules()
    tab = agenda_tab(ann, id)
    ask(tab, "Figures", "Discounts")
    _ = ann.send(lengthening(id, item_called(ann, id, "Discounts"), 10))
    wait(2s)
    expect question(tab) == "Merge Figures into Discounts? It will cover both, in 20 min."
    tab.click("Merge")
    expect tab.is_visible("“Discounts” now takes 10 min, so nothing was merged.")
    expect rows(tab).contains("Figures, 15 min, Discounts, After Figures, 10 min")

    ask(tab, "Figures", "Discounts")
    expect question(tab) == "Merge Figures into Discounts? It will cover both, in 25 min."
    tab.set_network(each(:ok, :lost_reply(1), :repeat(5s)))
    tab.click("Merge")
    wait(45s)
    expect rows(tab).contains("Hiring, 10 min, Discounts, 25 min")
    expect not tab.has_text(css("body"), "taken off")
  })
}

test "the chair is told if either item was removed while they were being asked" with test_tabs {
  play(() => {
    Sales { id, ann, .. } = sales_with_rules()
    tab = agenda_tab(ann, id)
    ask(tab, "Figures", "Discounts")
    title = each("Figures", "Discounts")
    ann.send(Server.agenda.remove(id, Seen.of(item_called(ann, id, title))))
    wait(2s)
    tab.click("Merge")
    expect tab.is_visible("“{title}” has been taken off the agenda, so nothing was merged.")
  })
}

test "an Undo is refused if two items have been merged since the order was adopted" with test_tabs {
  play(() => {
    Sales { id, ann, .. } = sales_with_rules()
    tab = leaving_tab(ann, id)
    tab.click("Use the suggested order")
    merge_into(ann, id, "Other business", "Wrap-up")
    tab.click("Undo")
    expect tab.is_visible("The agenda has changed since you saw it, so its order was left alone.")
    expect titles(ann, id) == "Actions Figures Discounts Hiring Wrap-up"
  })
}

test "merging isn't offered for an only item, which can be removed straight after a merge"
    with test_tabs {
  play(() => {
    (ann, _, id) = release_then_parking()
    tab = agenda_tab(ann, id)
    ask(tab, "parking", "Release")
    tab.click("Merge")
    expect rows(tab) == "Release, 15 min" and not tab.has_text(css("main"), "Merge")
    tab.click("Remove Release")
    tab.click("Remove it")
    expect items_of(ann, id).is_empty()
  })
}

test "on a small phone, the buttons are under an item's name, and a long name fits the menu"
    with test_tabs {
  play(() => {
    Sales { id, ann, .. } = sales_with_rules()
    add_item(ann, id, Title.of("W".repeat(80)) else never, 240)
    tab = agenda_tab(ann, id)
    tab.resize(320, 640)
    name = tab.bounding_box(css(".agenda-item strong", text: "Hiring"))
    expect tab.bounding_box("Merge into, for Hiring").y >= name.y + name.height
    expect not tab.overflows_horizontally(css("main"))

    tab.click("Merge into, for Hiring")
    menu = tab.bounding_box(role(:menu))
    expect menu.x >= 0.0 and menu.x + menu.width <= 320.0
    expect not tab.overflows_horizontally(role(:menu))
    tab.click(role(:menuitem, "W".repeat(80)))
    tab.click("Merge")
    expect tab.is_visible("Together they'd take more than 240 minutes.")
  })
}
