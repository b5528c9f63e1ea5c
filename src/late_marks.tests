// Marks that arrive after their item has been merged into another. helpers.tests has the meeting.
import calls { Seen }
import tasks
import test_tabs { css }
import server/scenarios { TestClient, wait }
import ../share/items { Mark }
import ./account { joined }
import ./agenda
import ./helpers {
  Sales, item_called, marking, merge_into, merging, own_row, own_times, renaming, sales_with_rules,
  warnings,
}
import ./main { play }
import ./marks

with scenarios

const removed = "That item has been taken off the agenda."

// The minutes at which someone can leave, in the current and suggested orders.
fn leaving(person: TestClient, meeting_id: Str) -> (Int, Int) {
  you = own_row(person, meeting_id)
  (you.current.leaves_at, you.suggested.leaves_at)
}

// Gives the names of the merged items that hold back any of their marks.
fn to_confirm(person: TestClient, meeting_id: Str) -> List<Text> {
  person.send(Server.marks.mine(meeting_id)).flat_map(it => it.still_needed)
}

test "“Needed” or a clearing isn't lost if its item is merged on a poor connection" with test_tabs {
  play(() => {
    Sales { id, ann, di, .. } = sales_with_rules()
    tab = di.open_tab("/meetings/{id}")
    tab.set_network(each(:offline, :late_request(5s)))
    tab.click(each("Needed: Figures", "Useless: Figures"))
    merge_into(ann, id, "Figures", "Discounts")
    wait(1s)
    expect to_confirm(di, id).is_empty() and own_times(tab) == ["Updating…", "Updating…"]
    tab.set_network(:ok)
    wait(8s)
    expect not tab.is_visible(removed)
    expect own_times(tab) == ["10:35 AM", "10:35 AM"]
    expect warnings(tab) == [
      "You marked this “Useless”. It now also covers “Figures”, which you needed or hadn't marked.",
    ]

    tab.click("Keep my mark for Discounts")
    expect own_times(tab) == ["10:15 AM", "10:15 AM"] and warnings(tab).is_empty()
  })
}

test "a late mark lasts through further merges, and is only for what its screen had shown"
    with test_tabs {
  play(() => {
    Sales { id, ann, di, .. } = sales_with_rules()
    late = marking(id, item_called(di, id, "Figures"), :nice)
    merge_into(ann, id, "Hiring", "Figures")
    merge_into(ann, id, "Figures", "Discounts")
    di.send(late)
    expect item_called(di, id, "Discounts").minutes == 30
    expect leaving(di, id) == (35, 35) and to_confirm(di, id) == ["Hiring"]

    tab = di.open_tab("/meetings/{id}")
    tab.resize(320, 640)
    label = "Also covers “Figures” and “Hiring”"
    expect tab.texts(css(".also-covers")) == [label]
    expect not tab.overflows_horizontally(css("html, .slot"))
    tab.click("Leaving times")
    expect tab.texts(css(".also-covers")) == [label, label]
    expect not tab.overflows_horizontally(css("html, .slot"))
  })
}

test "a late “Useless” leaves nothing to confirm, but is refused once the kept item has gone" {
  play(() => {
    Sales { id, ann, di, .. } = sales_with_rules()
    late = marking(id, item_called(di, id, "Hiring"), :useless)
    merge_into(ann, id, "Hiring", "Discounts")
    expect joined("Mal").send(late) fails e
      and e.message == "That meeting has been deleted, or you aren't in it."
    expect to_confirm(di, id) == ["Hiring"]

    di.send(late)
    expect leaving(di, id) == (5, 5) and to_confirm(di, id).is_empty()
    ann.send(Server.agenda.remove(id, Seen.of(item_called(ann, id, "Discounts"))))
    expect di.send(late) fails e and e.message == removed
  })
}

test "a late mark is refused if its item was renamed before the merge, but not if respelled" {
  play(() => {
    Sales { id, ann, di, .. } = sales_with_rules()
    (hiring, figures) = (item_called(di, id, "Hiring"), item_called(di, id, "Figures"))
    _ = ann.send(renaming(id, hiring, "Pay"))
    _ = ann.send(renaming(id, figures, "FIGURES"))
    for title in ["FIGURES", "Pay"] { merge_into(ann, id, title, "Discounts") }
    _ = ann.send(renaming(id, item_called(ann, id, "Discounts"), "Pricing"))
    expect di.send(marking(id, hiring, :useless)) fails e
      and e.message == "That item is now called “Pay”. Please mark it again."
    di.send(marking(id, figures, :needed))
    expect to_confirm(di, id) == ["FIGURES", "Pay"]
  })
}

test "a late “Needed” or clearing holds back a mark that the kept item was given meanwhile" {
  play(() => {
    Sales { id, ann, di, .. } = sales_with_rules()
    late = marking(id, item_called(di, id, "Figures"), each(some(Mark.needed), none))
    merge_into(ann, id, "Figures", "Discounts")
    meanwhile = marking(id, item_called(di, id, "Discounts"), each(Mark.useless, :nice))
    di.send(meanwhile)
    di.send(late)
    expect leaving(di, id) == (35, 35) and to_confirm(di, id) == ["Figures"]
    di.send(meanwhile)
    expect leaving(di, id) == (15, 15)
  })
}

test "a late “Useless” doesn't undo a “Needed” that the kept item was given meanwhile" {
  play(() => {
    Sales { id, ann, di, .. } = sales_with_rules()
    late = marking(id, item_called(di, id, "Figures"), :useless)
    merge_into(ann, id, "Figures", "Discounts")
    di.send(marking(id, item_called(di, id, "Discounts"), :needed))
    di.send(late)
    expect leaving(di, id) == (35, 35)
  })
}

test "people who say that they need an item just as it's merged all stay for it" {
  play(() => {
    Sales { id, ann, cy, di, .. } = sales_with_rules()
    (figures, discounts) = (item_called(ann, id, "Figures"), item_called(ann, id, "Discounts"))
    cy.send(marking(id, discounts, :nice))
    calls = [
      (copy ann, merging(id, figures, discounts)),
      (copy cy, marking(id, figures, :needed)),
      (copy di, marking(id, figures, :needed)),
    ]
    simulate(only: [], () => {
      statuses = tasks.map(calls, ((person, call)) => person.post_call(call).status())
      expect statuses == [200, 200, 200]
      expect leaving(cy, id) == (35, 25) and leaving(di, id) == (35, 35)
    })
  })
}
