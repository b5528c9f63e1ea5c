// helpers.tests has the items and marks that these scenes' figures come from.
import calls { Seen }
import tasks
import test_tabs { BrowserTab, css }
import server/scenarios { TestClient, becomes_true, kill, start, wait }
import ./account { joined }
import ./agenda
import ./attendees
import ./feedback
import ./helpers {
  Sales, add_item, admitted, adopting, agenda_tab, attendee_id, create_meeting, feedback_totals,
  item_called, items_of, leaves_at, leaving_tab, lengthening, own_times, put_after, put_in,
  renaming, sales_in_parts, sales_team, sales_with_rules, suggested, titles, waits_for,
}
import ./main { play }
import ./people { set_account_disabled }

with scenarios

const first_order = "Actions Hiring Figures Discounts Other business Wrap-up"

fn move_to(chair: TestClient, meeting_id: Str, title: Str, position: Int) {
  seen = items_of(chair, meeting_id).map(item => item.id)
  moved = item_called(chair, meeting_id, title).id
  var order = seen.filter(id => id != moved)
  order.insert(position, moved)
  chair.send(Server.agenda.reorder(meeting_id, seen, order))
}

test "an item that changes part goes to its end, and one that's already there stays put" {
  play(() => {
    Sales { id, ann, .. } = sales_team()
    expect suggested(ann, id) == "Discounts Wrap-up Actions Other business Hiring Figures"
    put_in(ann, id, "Actions", :opening)
    put_in(ann, id, "Other business", :closing)
    expect titles(ann, id) == "Actions Hiring Figures Discounts Wrap-up Other business"
    put_in(ann, id, "Wrap-up", :closing)
    put_in(ann, id, "Other business", :closing)
    put_in(ann, id, "Hiring", :main)
    expect titles(ann, id) == first_order
    expect suggested(ann, id) == "Actions Discounts Hiring Figures Other business Wrap-up"

    put_in(ann, id, "Figures", :opening)
    put_in(ann, id, "Wrap-up", :main)
    put_in(ann, id, "Actions", :main)
    expect titles(ann, id) == "Figures Hiring Discounts Wrap-up Actions Other business"
  })
}

test "a new item goes at the end of the main part" {
  play(() => {
    Sales { id, ann, .. } = sales_in_parts()
    add_item(ann, id, "Parking", 4)
    expect titles(ann, id) == "Actions Hiring Figures Discounts Parking Other business Wrap-up"
  })
}

test "an item can be moved within its part, but not out of it" {
  play(() => {
    Sales { id, ann, .. } = sales_in_parts()
    expect move_to(ann, id, "Hiring", 0) fails e
      and e.message == "“Hiring” has to come after “Actions”."
    expect move_to(ann, id, "Hiring", 5) fails e
      and e.message == "“Other business” has to come after “Hiring”."
    expect titles(ann, id) == first_order
    move_to(ann, id, "Wrap-up", 4)
    expect suggested(ann, id) == "Actions Discounts Hiring Figures Wrap-up Other business"
  })
}

const discounts_too_early = "“Discounts” has to come after “Figures”."
const not_earlier = "Choose an item that's earlier on the agenda."

test "adding or dropping a rule moves nothing, and repeating either is harmless" {
  play(() => {
    Sales { id, ann, .. } = sales_in_parts()
    items = items_of(ann, id)
    for _ in 0..2 {
      put_after(ann, id, "Discounts", "Figures")
      expect titles(ann, id) == first_order and items_of(ann, id)[3].comes_after == [items[2].id]
      expect suggested(ann, id) == "Actions Figures Discounts Hiring Other business Wrap-up"
    }

    for _ in 0..2 {
      ann.send(Server.agenda.drop_rule(id, items[3].id, items[2].id))
      expect items_of(ann, id) == items
    }
  })
}

test "a change that would break a rule is refused, and so is any by an attendee" {
  play(() => {
    Sales { id, ann, bo, .. } = sales_with_rules()
    items = items_of(ann, id)
    expect move_to(ann, id, "Discounts", 2) fails e and e.message == discounts_too_early
    expect put_in(ann, id, "Discounts", :opening) fails e and e.message == discounts_too_early
    expect put_in(ann, id, "Figures", :closing) fails e and e.message == discounts_too_early
    for title in ["Discounts", "Figures"] {
      expect put_after(ann, id, "Figures", title) fails e and e.message == not_earlier
    }

    expect put_in(bo, id, "Hiring", :opening) fails e and e.kind is :forbidden
    expect put_after(bo, id, "Figures", "Hiring") fails e and e.kind is :forbidden
    expect bo.send(Server.agenda.drop_rule(id, items[3].id, items[2].id)) fails e
      and e.kind is :forbidden
    expect items_of(ann, id) == items
  })
}

test "an item that changes part stays ahead of what has to come after it" {
  play(() => {
    Sales { id, ann, .. } = sales_with_rules()
    put_in(ann, id, "Discounts", :closing)
    put_in(ann, id, "Figures", :closing)
    add_item(ann, id, "Parking", 4)
    expect titles(ann, id) == "Actions Hiring Parking Other business Wrap-up Figures Discounts"
    expect suggested(ann, id) == "Actions Parking Hiring Other business Wrap-up Figures Discounts"
  })
}

test "what came after a removed item takes over its rules, and it can't be chosen again" {
  play(() => {
    Sales { id, ann, .. } = sales_with_rules()
    items = items_of(ann, id)
    for title in ["Actions", "Hiring"] { put_after(ann, id, "Figures", title) }
    put_after(ann, id, "Discounts", "Actions")
    put_after(ann, id, "Wrap-up", "Discounts")

    // It's the saved rules that are passed on, though this screen hasn't shown them.
    ann.send(Server.agenda.remove(id, Seen.of(items[2])))
    expect waits_for(ann, id, "Discounts") == ["Actions", "Hiring"]
    expect waits_for(ann, id, "Wrap-up") == ["Discounts"]
    expect waits_for(ann, id, "Other business").is_empty()
    expect ann.send(Server.agenda.add_rule(id, items[3].id, items[2].id)) fails e
      and e.message == not_earlier
    expect ann.send(Server.agenda.drop_rule(id, items[3].id, items[2].id)) succeeds
  })
}

test "of a rule and the changes that contradict it, sent at once, just one is saved" {
  play(() => {
    Sales { id, ann, .. } = sales_in_parts()
    ids = items_of(ann, id).map(item => item.id)
    var swapped = copy ids
    swapped.swap(2, 3)
    changes = [
      Server.agenda.add_rule(id, ids[3], ids[2]),
      Server.agenda.reorder(id, ids, swapped),
      adopting(ann, id),
    ]
    simulate(only: [], () => {
      statuses = tasks.map(changes, change => ann.post_call(change).status())
      expect statuses.count(status => status == 200) == 1 and statuses.all(status => status < 500)
    })

    expect (titles(ann, id) == first_order) == (waits_for(ann, id, "Discounts") == ["Figures"])
  })
}

test "50 items that each come after every earlier one are suggested as they stand" {
  set_time_limit(5m)
  play(() => {
    ann = joined("Ann")
    id = create_meeting(ann)
    for minutes in reverse 1..=50 { add_item(ann, id, "Item {minutes}", minutes) }
    items = items_of(ann, id)
    for i, item in items {
      for earlier in items[..i] { ann.send(Server.agenda.add_rule(id, item.id, earlier.id)) }
    }

    expect suggested(ann, id) == items.map(it => Text(it.title)).join(" ")
    expect ann.send(adopting(ann, id)) succeeds
  })
}

// ## Through the page

fn verdict_and_price(tab: BrowserTab) -> List<Text> { tab.texts(css(".verdict, .price")) }

fn saves(minutes: Int) -> Text {
  "The suggested order would save {minutes} min of people's time a week"
}

fn costs(minutes: Int) -> Text { "Placement rules cost {minutes} min of people's time a week" }

test "rules are mentioned wherever there are some, but priced only if they cost time"
    with test_tabs {
  play(() => {
    Sales { id, ann, cy, .. } = sales_team()
    expect not leaving_tab(cy, id).has_text(css(".suggestion"), "rules")

    // The suggestion had them this way round already.
    put_after(ann, id, "Figures", "Hiring")
    costless = leaving_tab(cy, id)
    expect costless.has_text(css(".suggestion"), "It keeps the chair's placement rules.")
    expect verdict_and_price(costless) == [saves(45)]
  })
}

test "rules that let people leave sooner have no price" with test_tabs {
  play(() => {
    ann = joined("Ann")
    id = create_meeting(ann)
    add_item(ann, id, "Plans", 20)
    add_item(ann, id, "Notices", 4)
    _ = admitted(ann, id, "Bo", marks: [:needed, :nice])
    put_in(ann, id, "Notices", :closing)
    expect ann.send(Server.feedback.results(id)).price == -4
    expect verdict_and_price(leaving_tab(ann, id))
      == ["The agenda is already in the suggested order"]
  })
}

test "times, totals and the first screen follow the rules, which make nothing needed"
    with test_tabs {
  play(() => {
    Sales { id, ann, cy, .. } = sales_in_parts()
    expect verdict_and_price(leaving_tab(cy, id)) == [saves(45)]

    put_after(ann, id, "Discounts", "Figures")
    tab = leaving_tab(cy, id)
    expect verdict_and_price(tab) == [saves(10), costs(35)]
    expect tab.texts(css(".orders > :last-child .exit-sign")) == [
      "Bo, Cy you, and Ed can leave at 10:25 AM",
      "Di can leave at 10:35 AM",
      "Ann can leave at 10:40 AM",
    ]

    tab.click("Feedback")
    expect feedback_totals(tab) == ["115 min", "75 min", "65 min"]
    tab.click("Your marks")
    expect tab.texts(css(".slot:has(.mark-needed[aria-pressed=true]) strong")) == ["Discounts"]
    expect tab.texts(css(".own-stay small"))[1] == "You stay 25 min, including 20 you don't need."
    tab.click("Meetings")
    expect tab.is_visible("Suggested order: 10:25 AM")
  })
}

test "a needed wrap-up keeps someone to the end, and that's in the price" with test_tabs {
  play(() => {
    Sales { id, ann, cy, .. } = sales_with_rules()
    tab = cy.open_tab("/meetings/{id}")
    tab.click("Needed: Wrap-up")
    expect own_times(tab) == ["10:40 AM", "10:40 AM"]
    expect suggested(ann, id) == "Actions Figures Discounts Hiring Other business Wrap-up"
    tab.click("Leaving times")
    expect verdict_and_price(tab) == ["The suggested order would save no time overall", costs(46)]
  })
}

test "a group that ties with an earlier item goes after it" with test_tabs {
  play(() => {
    Sales { id, ann, .. } = sales_with_rules()
    _ = ann.send(lengthening(id, item_called(ann, id, "Figures"), 25))
    move_to(ann, id, "Figures", 1)
    expect suggested(ann, id) == first_order
    expect verdict_and_price(leaving_tab(ann, id)) == [saves(25), costs(65)]
  })
}

// Gives each item's name, and then its labels.
fn labeled(tab: BrowserTab, list: Str) -> Text {
  tab.texts(css("{list} :is(strong, .badge)")).join(", ")
}

test "an attendee sees the labels in both running orders" with test_tabs {
  play(() => {
    Sales { id, cy, .. } = sales_with_rules()
    tab = leaving_tab(cy, id)
    closing = "Other business, Closing, Wrap-up, Closing"
    expect labeled(tab, ".orders > :first-child")
      == "Actions, Opening, Hiring, Figures, Discounts, After Figures, {closing}"
    expect labeled(tab, ".orders > :last-child")
      == "Actions, Opening, Figures, Discounts, After Figures, Hiring, {closing}"
  })
}

test "rules last through a removal, a rename, a new chair and a restart" with test_tabs {
  play(() => {
    Sales { id, ann, bo, .. } = sales_with_rules()
    put_after(ann, id, "Figures", "Hiring")
    tab = agenda_tab(ann, id)
    tab.click("Remove Figures")
    tab.click("Remove it")
    expect labeled(tab, ".agenda-item")
      == "Actions, Opening, Hiring, Discounts, After Hiring, Other business, Closing, Wrap-up, Closing"
    expect suggested(bo, id) == titles(bo, id) and leaves_at(bo, id) == 20

    _ = ann.send(renaming(id, item_called(ann, id, "Hiring"), "Staffing"))
    expect becomes_true(2s, () => tab.is_visible("After Staffing"))

    items = items_of(ann, id)
    set_account_disabled("Di", true)
    expect ann.send(Server.attendees.hand_over(id, attendee_id(ann, id, "Di"))) fails e
      and e.message == "That person's account is disabled."
    ann.send(Server.attendees.hand_over(id, attendee_id(ann, id, "Bo")))
    kill()
    start([])
    expect items_of(bo, id) == items

    bo.send(Server.agenda.drop_rule(id, items[2].id, items[1].id))
    for item in items { put_in(bo, id, item.title, :main) }
    expect leaving_tab(bo, id).count(css(".rule-labels")) == 0
  })
}

test "adopting keeps the rules, and an Undo that would break a newer one is refused"
    with test_tabs {
  play(() => {
    Sales { id, ann, .. } = sales_with_rules()
    tab = leaving_tab(ann, id)
    tab.click("Use the suggested order")
    expect labeled(tab, ".orders > :first-child")
      == "Actions, Opening, Figures, Discounts, After Figures, Hiring, Other business, Closing, Wrap-up, Closing"

    put_after(ann, id, "Hiring", "Discounts")
    tab.click("Undo")
    expect tab.is_visible("“Hiring” has to come after “Discounts”.")
    expect titles(ann, id) == "Actions Figures Discounts Hiring Other business Wrap-up"
  })
}

test "a row that's moved too far is explained, and goes back" with test_tabs {
  play(() => {
    Sales { id, ann, .. } = sales_with_rules()
    tab = agenda_tab(ann, id)
    tab.focus(css("li:nth-child(4) > button"))
    for key in ["space", "up", "space"] { tab.press(key) }
    expect tab.has_text(css("body"), discounts_too_early)
    expect tab.texts(css(".agenda-item strong")).join(" ") == first_order
  })
}

test "the chair sets and drops rules on a phone, and is told why a part is refused" with test_tabs {
  play(() => {
    Sales { id, ann, .. } = sales_team()
    tab = agenda_tab(ann, id)
    tab.resize(390, 800)
    for (title, part) in [
      ("Actions", "Opening"), ("Other business", "Closing"), ("Wrap-up", "Closing"),
    ] {
      tab.click("Rules for {title}")
      tab.click(part)
      tab.click("Done")
    }

    tab.click("Rules for Discounts")
    tab.click("Comes after")
    expect tab.texts(css("[role=option]")) == ["Actions", "Hiring", "Figures"]
    tab.click(css("[role=option]", text: "Figures"))
    tab.click("Opening")
    expect tab.is_visible(discounts_too_early)
    expect tab.texts(css("dialog [aria-pressed=true]")) == ["Main part"]
    expect labeled(tab, ".agenda-item")
      == "Actions, Opening, Hiring, Figures, Discounts, After Figures, Other business, Closing, Wrap-up, Closing"

    tab.click(css(".chip-remove"))
    expect waits_for(ann, id, "Discounts").is_empty() and titles(ann, id) == first_order
  })
}

test "the chair sets rules by keyboard, and keeps their place when the row moves" with test_tabs {
  play(() => {
    Sales { id, ann, .. } = sales_team()
    tab = agenda_tab(ann, id)
    tab.focus("Rules for Figures")
    for key in ["enter", "tab", "tab", "space", "tab", "w", "r", "enter"] { tab.press(key) }
    expect waits_for(ann, id, "Figures") == ["Wrap-up"]
    for key in ["h", "i", "enter", "tab", "enter"] { tab.press(key) }
    expect labeled(tab, "li:last-child .agenda-item")
      == "Figures, Closing, After Hiring, After Wrap-up"
    expect tab.is_focused("Rules for Figures")
  })
}

test "quick choices on a slow connection show at once, and are saved after the dialog closes"
    with test_tabs {
  play(() => {
    Sales { id, ann, .. } = sales_with_rules()
    tab = agenda_tab(ann, id)
    tab.click("Rules for Discounts")
    tab.set_network(:late_request(5s))
    tab.click(css(".chip-remove"))
    for title in ["Hiring", "Actions"] {
      tab.type("Comes after", title)
      tab.press("enter")
    }

    expect tab.count(css(".chip")) == 2 and not tab.has_text(css(".multi-select"), "Figures")
    tab.click("Done")
    wait(25s)
    expect waits_for(ann, id, "Discounts") == ["Actions", "Hiring"]
  })
}

test "an item can be removed straight after its rules have been changed" with test_tabs {
  play(() => {
    Sales { id, ann, .. } = sales_with_rules()
    tab = agenda_tab(ann, id)
    for title in ["Figures", "Discounts"] {
      tab.click("Remove {title}")
      tab.click("Remove it")
    }

    expect titles(ann, id) == "Actions Hiring Other business Wrap-up"
  })
}
