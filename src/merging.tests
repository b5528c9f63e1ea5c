// Merging one item into another. helpers.tests has the items and marks that the figures come from.
import calls { Edit, ExportCall, Seen }
import tasks
import server/scenarios { TestClient }
import ../share/items { Item, Minutes, length }
import ./account { joined }
import ./agenda { Topic }
import ./feedback
import ./helpers {
  Team, add_item, create_meeting, item_called, items_of, merge_into, merging, put_after, renaming,
  sales_with_rules, suggested, titles, waits_for,
}
import ./main { play }

with scenarios

fn lengthening(meeting_id: Str, item: Item, minutes: Minutes) -> ExportCall<Topic> {
  seen = Topic { title: item.title, minutes: item.minutes }
  Server.agenda.update(meeting_id, item.id, Edit.of(seen, Topic { ..seen, minutes }))
}

// Gives the minutes at which Ann, Bo, Cy, Di and Ed leave, in the current and suggested orders.
fn leaving_minutes(asker: TestClient, meeting_id: Str) -> List<(Int, Int)> {
  people = asker.send(Server.feedback.results(meeting_id)).people.sorted_by(it => it.name[..])
  people.map(it => (it.current.leaves_at, it.suggested.leaves_at))
}

test "the kept item stays in its own part, and has the minutes of both" {
  play(() => {
    Team { id, ann, .. } = sales_with_rules()
    hiring = item_called(ann, id, "Hiring")
    merge_into(ann, id, "Actions", "Hiring")
    expect items_of(ann, id)[0].id == hiring.id
    expect items_of(ann, id).map(it => (it.minutes, it.part))
      == [(15, :main), (15, :main), (5, :main), (3, :closing), (2, :closing)]
    expect suggested(ann, id) == "Figures Discounts Hiring Other business Wrap-up"
    totals = ann.send(Server.feedback.results(id)).totals
    expect totals.current - totals.suggested == 25
    expect leaving_minutes(ann, id) == [(40, 40), (35, 20), (35, 20), (15, 35), (35, 20)]
  })
}

test "a rule between the two goes, and the kept item takes the other's place in the rest" {
  play(() => {
    Team { id, ann, .. } = sales_with_rules()
    for title in ["Actions", "Hiring"] { put_after(ann, id, "Figures", title) }
    put_after(ann, id, "Discounts", "Actions")
    put_after(ann, id, "Other business", "Figures")
    put_after(ann, id, "Wrap-up", "Discounts")
    (merged, kept) = each(("Figures", "Discounts"), ("Discounts", "Figures"))
    merge_into(ann, id, merged, kept)
    expect titles(ann, id) == "Actions Hiring {kept} Other business Wrap-up"
    expect waits_for(ann, id, kept) == ["Actions", "Hiring"]
    for title in ["Other business", "Wrap-up"] { expect waits_for(ann, id, title) == [kept] }
  })
}

test "a merge is refused if the rules that it passes on don't fit the order" {
  play(() => {
    Team { id, ann, .. } = sales_with_rules()
    put_after(ann, id, "Figures", "Hiring")
    items = items_of(ann, id)
    refusals = [
      ("Discounts", "Actions", "“Actions” has to come after “Figures”"),
      ("Figures", "Wrap-up", "“Discounts” has to come after “Wrap-up”"),
      // Figures would have to come both before and after the kept item.
      ("Hiring", "Discounts", "“Figures” has to come after “Discounts”"),
      ("Discounts", "Hiring", "“Hiring” has to come after “Figures”"),
    ]
    for (merged, kept, reason) in refusals {
      expect merge_into(ann, id, merged, kept) fails e
        and e.message == "If they're merged, {reason}. Change the order or the rules first."
    }

    expect items_of(ann, id) == items
  })
}

test "two items can come to 240 minutes, and no more" {
  play(() => {
    Team { id, ann, .. } = sales_with_rules()
    _ = ann.send(lengthening(id, item_called(ann, id, "Figures"), 236))
    items = items_of(ann, id)
    expect merge_into(ann, id, "Figures", "Discounts") fails e
      and e.message == "Together they'd take more than 240 minutes."
    expect items_of(ann, id) == items

    _ = ann.send(lengthening(id, items[2], 235))
    merge_into(ann, id, "Figures", "Discounts")
    expect item_called(ann, id, "Discounts").minutes == 240
  })
}

test "a merge is refused if either item has been renamed, given new minutes or removed" {
  play(() => {
    Team { id, ann, .. } = sales_with_rules()
    seen = items_of(ann, id)
    _ = ann.send(renaming(id, seen[0], "Tasks"))
    _ = ann.send(lengthening(id, seen[1], 9))
    ann.send(Server.agenda.remove(id, Seen.of(seen[2])))
    add_item(ann, id, "Figures", 15)
    items = items_of(ann, id)
    reasons = [
      "“Actions” is now called “Tasks”",
      "“Hiring” now takes 9 min",
      "“Figures” has been taken off the agenda",
    ]
    for i, reason in reasons {
      for merge in [merging(id, seen[i], seen[5]), merging(id, seen[5], seen[i])] {
        expect ann.send(merge) fails e and e.message == "{reason}, so nothing was merged."
      }
    }

    expect items_of(ann, id) == items
  })
}

test "a respelling or a new rule doesn't stop a merge, and sending it again changes nothing" {
  play(() => {
    Team { id, ann, .. } = sales_with_rules()
    seen = items_of(ann, id)
    _ = ann.send(renaming(id, seen[3], "DISCOUNTS"))
    put_after(ann, id, "Figures", "Hiring")
    ann.send(merging(id, seen[2], seen[3]))
    items = items_of(ann, id)
    expect waits_for(ann, id, "DISCOUNTS") == ["Hiring"] and items[2].minutes == 20
    expect ann.send(merging(id, seen[2], seen[3])) fails e and e.kind is :not_found
    expect items_of(ann, id) == items
  })
}

test "only the chair can merge, and only two different items of one meeting" {
  play(() => {
    Team { id, ann, bo, .. } = sales_with_rules()
    other_id = create_meeting(ann, "Support")
    add_item(ann, other_id, "Discounts", 5)
    (items, others) = (items_of(ann, id), items_of(ann, other_id))
    (figures, discounts) = (items[2], items[3])
    expect bo.send(merging(id, figures, discounts)) fails e and e.kind is :forbidden
    expect joined("Mal").send(merging(id, figures, discounts)) fails e and e.kind is :not_found
    expect ann.send(merging(id, figures, figures)) fails e
      and e.message == "An item can't be merged into itself."
    for meeting_id in [id, other_id] {
      expect ann.send(merging(meeting_id, figures, others[0])) fails e and e.kind is :not_found
    }

    expect items_of(ann, id) == items and items_of(ann, other_id) == others
  })
}

test "of merges that share an item and are sent at once, just one is saved" {
  play(() => {
    Team { id, ann, .. } = sales_with_rules()
    items = items_of(ann, id)
    merges =
      [(2, 3), (2, 3), (3, 2), (4, 3), (3, 5)].map(((a, b)) => merging(id, items[a], items[b]))
    simulate(only: [], () => {
      statuses = tasks.map(merges, merge => ann.post_call(merge).status())
      expect statuses.count(status => status == 200) == 1 and statuses.all(status => status < 500)
    })

    expect items_of(ann, id).size == 5 and length(items_of(ann, id)) == 40
  })
}
