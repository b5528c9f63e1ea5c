// Merging one item into another. helpers.tests has the items and marks that the figures come from.
import calls { Edit, ExportCall, Seen }
import tasks
import test_tabs { BrowserTab, css }
import server/scenarios { TestClient, becomes_true, kill, start }
import ../share/details { Title }
import ../share/items { Item, Mark, Minutes, length }
import ./account { joined }
import ./agenda { Topic }
import ./attendees
import ./feedback
import ./helpers {
  Team, add_item, admitted, code_of, create_meeting, leaves_at, mark_all, marking, item_called,
  items_of, merge_into, merging, put_after, renaming, sales_with_rules, suggested, titles,
  waits_for,
}
import ./main { play }

with scenarios

fn lengthening(meeting_id: Str, item: Item, minutes: Minutes) -> ExportCall<Topic> {
  seen = Topic { title: item.title, minutes: item.minutes }
  Server.agenda.update(meeting_id, item.id, Edit.of(seen, Topic { ..seen, minutes }))
}

// Gives the minutes at which Ann, Bo, Cy, Di and Ed leave, in the current and suggested orders.
fn leaving_minutes(asker: TestClient, meeting_id: Str) -> List<(Int, Int)> {
  people = asker.send(Server.feedback.results(meeting_id)).people.sorted_by(it => it.name[..])
  people.map(it => (it.current.leaves_at, it.suggested.leaves_at))
}

test "the kept item stays in its own part, and has the minutes of both" {
  play(() => {
    Team { id, ann, .. } = sales_with_rules()
    hiring = item_called(ann, id, "Hiring")
    merge_into(ann, id, "Actions", "Hiring")
    expect items_of(ann, id)[0].id == hiring.id
    expect items_of(ann, id).map(it => (it.minutes, it.part))
      == [(15, :main), (15, :main), (5, :main), (3, :closing), (2, :closing)]
    expect suggested(ann, id) == "Figures Discounts Hiring Other business Wrap-up"
    totals = ann.send(Server.feedback.results(id)).totals
    expect totals.current - totals.suggested == 25
    expect leaving_minutes(ann, id) == [(40, 40), (35, 20), (35, 20), (15, 35), (35, 20)]
  })
}

test "a rule between the two goes, and the kept item takes the other's place in the rest" {
  play(() => {
    Team { id, ann, .. } = sales_with_rules()
    for title in ["Actions", "Hiring"] { put_after(ann, id, "Figures", title) }
    put_after(ann, id, "Discounts", "Actions")
    put_after(ann, id, "Other business", "Figures")
    put_after(ann, id, "Wrap-up", "Discounts")
    (merged, kept) = each(("Figures", "Discounts"), ("Discounts", "Figures"))
    merge_into(ann, id, merged, kept)
    expect titles(ann, id) == "Actions Hiring {kept} Other business Wrap-up"
    expect waits_for(ann, id, kept) == ["Actions", "Hiring"]
    for title in ["Other business", "Wrap-up"] { expect waits_for(ann, id, title) == [kept] }
  })
}

test "a merge is refused if the rules that it passes on don't fit the order" {
  play(() => {
    Team { id, ann, .. } = sales_with_rules()
    put_after(ann, id, "Figures", "Hiring")
    items = items_of(ann, id)
    refusals = [
      ("Discounts", "Actions", "“Actions” has to come after “Figures”"),
      ("Figures", "Wrap-up", "“Discounts” has to come after “Wrap-up”"),
      // Figures would have to come both before and after the kept item.
      ("Hiring", "Discounts", "“Figures” has to come after “Discounts”"),
      ("Discounts", "Hiring", "“Hiring” has to come after “Figures”"),
    ]
    for (merged, kept, reason) in refusals {
      expect merge_into(ann, id, merged, kept) fails e
        and e.message == "If they're merged, {reason}. Change the order or the rules first."
    }

    expect items_of(ann, id) == items
  })
}

test "two items can come to 240 minutes, and no more" {
  play(() => {
    Team { id, ann, .. } = sales_with_rules()
    _ = ann.send(lengthening(id, item_called(ann, id, "Figures"), 236))
    items = items_of(ann, id)
    expect merge_into(ann, id, "Figures", "Discounts") fails e
      and e.message == "Together they'd take more than 240 minutes."
    expect items_of(ann, id) == items

    _ = ann.send(lengthening(id, items[2], 235))
    merge_into(ann, id, "Figures", "Discounts")
    expect item_called(ann, id, "Discounts").minutes == 240
  })
}

test "a merge is refused if either item has been renamed, given new minutes or removed" {
  play(() => {
    Team { id, ann, .. } = sales_with_rules()
    seen = items_of(ann, id)
    _ = ann.send(renaming(id, seen[0], "Tasks"))
    _ = ann.send(lengthening(id, seen[1], 9))
    ann.send(Server.agenda.remove(id, Seen.of(seen[2])))
    add_item(ann, id, "Figures", 15)
    items = items_of(ann, id)
    reasons = [
      "“Actions” is now called “Tasks”",
      "“Hiring” now takes 9 min",
      "“Figures” has been taken off the agenda",
    ]
    for i, reason in reasons {
      for merge in [merging(id, seen[i], seen[5]), merging(id, seen[5], seen[i])] {
        expect ann.send(merge) fails e and e.message == "{reason}, so nothing was merged."
      }
    }

    expect items_of(ann, id) == items
  })
}

test "a respelling or a new rule doesn't stop a merge, and sending it again changes nothing" {
  play(() => {
    Team { id, ann, .. } = sales_with_rules()
    seen = items_of(ann, id)
    _ = ann.send(renaming(id, seen[3], "DISCOUNTS"))
    put_after(ann, id, "Figures", "Hiring")
    ann.send(merging(id, seen[2], seen[3]))
    items = items_of(ann, id)
    expect waits_for(ann, id, "DISCOUNTS") == ["Hiring"] and items[2].minutes == 20
    expect ann.send(merging(id, seen[2], seen[3])) fails e and e.kind is :not_found
    expect items_of(ann, id) == items
  })
}

test "only the chair can merge, and only two different items of one meeting" {
  play(() => {
    Team { id, ann, bo, .. } = sales_with_rules()
    other_id = create_meeting(ann, "Support")
    add_item(ann, other_id, "Discounts", 5)
    (items, others) = (items_of(ann, id), items_of(ann, other_id))
    (figures, discounts) = (items[2], items[3])
    expect bo.send(merging(id, figures, discounts)) fails e and e.kind is :forbidden
    expect joined("Mal").send(merging(id, figures, discounts)) fails e and e.kind is :not_found
    expect ann.send(merging(id, figures, figures)) fails e
      and e.message == "An item can't be merged into itself."
    for meeting_id in [id, other_id] {
      expect ann.send(merging(meeting_id, figures, others[0])) fails e and e.kind is :not_found
    }

    expect items_of(ann, id) == items and items_of(ann, other_id) == others
  })
}

test "of merges that share an item and are sent at once, just one is saved" {
  play(() => {
    Team { id, ann, .. } = sales_with_rules()
    items = items_of(ann, id)
    merges =
      [(2, 3), (2, 3), (3, 2), (4, 3), (3, 5)].map(((a, b)) => merging(id, items[a], items[b]))
    simulate(only: [], () => {
      statuses = tasks.map(merges, merge => ann.post_call(merge).status())
      expect statuses.count(status => status == 200) == 1 and statuses.all(status => status < 500)
    })

    expect items_of(ann, id).size == 5 and length(items_of(ann, id)) == 40
  })
}

// ## Marks

// Gives the names of the items that count as unmarked for them.
fn to_mark(person: TestClient, meeting_id: Str) -> List<Text> {
  report = person.send(Server.feedback.results(meeting_id))
  you = report.people.first_where(it => it.is_you) else panic("they attend")
  report.current.filter(item => you.unmarked.has(item.id)).map(item => Text(item.title))
}

test "the kept item's mark carries on, unless it would send someone out before what they need" {
  play(() => {
    Team { id, ann, .. } = sales_with_rules()
    choices: List<Mark?> = [none, :needed, :nice, :useless]
    for i, for_figures in choices {
      for j, for_discounts in choices {
        person = admitted(ann, id, "Guest{i}{j}")
        mark_all(person, id, [:nice, :nice, for_figures, for_discounts, :nice, :nice])
      }
    }

    merge_into(ann, id, "Figures", "Discounts")
    report = ann.send(Server.feedback.results(id))
    guests = report.people.filter(it => it.name.starts_with("Guest")).sorted_by(it => it.name[..])

    // Each row is a mark for Figures, and each column is one for Discounts.
    expect guests.map(it => (it.current.leaves_at, it.unmarked.size)) == [
      (35, 1), (35, 0), (35, 1), (35, 1),
      (35, 1), (35, 0), (35, 1), (35, 1),
      (35, 1), (35, 0), (0, 0), (0, 0),
      (35, 1), (35, 0), (0, 0), (0, 0),
    ]

    // Di's is the third that's useless.
    expect (report.tallies[2].nice, report.tallies[2].useless) == (2, 3)
  })
}

test "a need lasts through further merges, an absence and a restart, until it's waived" {
  play(() => {
    Team { id, ann, di, .. } = sales_with_rules()
    di.send(Server.attendees.leave(id))
    merge_into(ann, id, "Hiring", "Discounts")
    merge_into(ann, id, "Discounts", "Other business")
    add_item(ann, id, "Hiring", 1)
    kill()
    start([])
    _ = di.send(Server.attendees.join(code_of(ann, id)))
    di.send(marking(id, item_called(di, id, "Hiring"), :useless))
    expect leaves_at(di, id) == 39 and to_mark(di, id) == ["Other business"]

    di.send(marking(id, item_called(di, id, "Other business"), :useless))
    expect leaves_at(di, id) == 5 and to_mark(di, id).is_empty()
    merge_into(ann, id, "Other business", "Wrap-up")
    expect leaves_at(di, id) == 5 and to_mark(di, id).is_empty()
  })
}

test "a mark that has carried on still does once another item is marked" {
  play(() => {
    Team { id, ann, di, .. } = sales_with_rules()
    merge_into(ann, id, "Figures", "Discounts")
    di.send(marking(id, item_called(di, id, "Hiring"), :nice))
    expect leaves_at(di, id) == 5 and to_mark(di, id).is_empty()
  })
}

test "a merged item was needed if a rename had stopped its mark from counting" {
  play(() => {
    Team { id, ann, di, .. } = sales_with_rules()
    (title, leaving) = each(("FIGURES", 15), ("Pay", 35))
    _ = ann.send(renaming(id, item_called(ann, id, "Figures"), Title.of(title) else never))
    merge_into(ann, id, title, "Discounts")
    expect leaves_at(di, id) == leaving
  })
}

test "a mark from a screen that hadn't shown the merge doesn't waive the merged item" {
  play(() => {
    Team { id, ann, bo, cy, .. } = sales_with_rules()
    items = items_of(ann, id)
    waiver = marking(id, items[3], :useless)
    calls = [(copy ann, merging(id, items[2], items[3])), (copy bo, copy waiver)]
    simulate(only: [], () => {
      expect tasks.map(calls, ((person, call)) => person.post_call(call).status()) == [200, 200]
    })

    expect leaves_at(bo, id) == 35
    for person in [copy bo, copy cy] { person.send(waiver) }
    expect leaves_at(bo, id) == 35 and leaves_at(cy, id) == 0
  })
}

fn pressed(tab: BrowserTab) -> List<Text> { tab.texts(css(".marks [aria-pressed=true]")) }

test "someone whose mark is held back is told why, and can keep it" with test_tabs {
  play(() => {
    Team { id, ann, di, .. } = sales_with_rules()
    tab = di.open_tab("/meetings/{id}")
    for title in ["Actions", "Figures", "Hiring"] { merge_into(ann, id, title, "Discounts") }
    expect becomes_true(2s, () => pressed(tab) == ["Useless", "Useless"])
    reason = "It now also covers “Actions” and “Hiring”, which you needed or hadn't marked."
    expect tab.texts(css(".slot .warning")) == ["You marked this “Useless”. {reason}"]
    expect tab.texts(css(".own-stay strong")) == ["10:35 AM", "10:35 AM"]
    expect di.open_tab("/").texts(css(".meeting :is(strong, .badge)"))
      == ["10:35 AM", "1 item to mark"]

    _ = ann.send(renaming(id, item_called(ann, id, "Discounts"), "Business"))
    renamed = "This was “Discounts” when you marked it “Useless”. {reason}"
    expect becomes_true(2s, () => tab.texts(css(".slot .warning")) == [renamed])
    tab.click("Keep my mark for Business")
    expect pressed(tab).size == 3 and tab.count(css(".slot .warning")) == 0
    expect tab.texts(css(".own-stay strong")) == ["Can skip it", "Can skip it"]
  })
}
