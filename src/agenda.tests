import tasks
import test_tabs { BrowserTab, css }
import unicode
import server/scenarios { TestClient, wait }
import ./account { joined }
import ./helpers {
  add_item, adopting, agenda_tab, create_meeting, items_of, lengthening, renaming, titles,
}
import ./main { play }

with scenarios

// Returns the chair of a meeting with three items, and its id.
fn three_items() -> (TestClient, Text) {
  ann = joined("Ann")
  id = create_meeting(ann)
  for (title, minutes) in [("Budget", 20), ("Hiring", 10), ("Release", 5)] {
    add_item(ann, id, title, minutes)
  }

  (ann, id)
}

fn add_by_form(tab: BrowserTab, title: Str, minutes: Str) {
  tab.type("New item", title)
  tab.type("Minutes", minutes)
  tab.click("Add item")
}

test "the chair adds, edits, moves and removes items" with test_tabs {
  play(() => {
    (ann, id) = three_items()
    tab = agenda_tab(ann, id)
    add_by_form(tab, "Demos", "40")
    expect tab.is_visible("75 min in all, ending at 11:15 AM.")

    tab.click("Edit Hiring")
    tab.type("Item name", "People")

    // This mustn't lift the row.
    for key in ["space", "backspace"] { tab.press_in("Item name", key) }
    tab.type("Length in minutes", "12")
    tab.click("Save item")
    tab.click("Remove Release")
    tab.click("Remove it")
    tab.focus(css("li:first-child > button"))
    for key in ["space", "down", "space"] { tab.press(key) }
    expect tab.texts(css(".agenda-item strong")) == ["People", "Budget", "Demos"]
    expect tab.texts(css(".agenda-item .number")) == ["12 min", "20 min", "40 min"]
    expect titles(ann, id) == "People Budget Demos"
  })
}

test "two quick moves on a slow connection both show at once, and both are saved" with test_tabs {
  play(() => {
    (ann, id) = three_items()
    tab = agenda_tab(ann, id)
    tab.set_network(:late_request(5s))
    tab.focus(css("li:first-child > button"))
    for key in ["space", "down", "space", "space", "down", "space"] { tab.press(key) }
    expect tab.texts(css(".agenda-item strong")) == ["Hiring", "Release", "Budget"]
    wait(20s)
    expect titles(ann, id) == "Hiring Release Budget"
  })
}

test "a mistake in an item is explained, and nothing is saved" with test_tabs {
  play(() => {
    (ann, id) = three_items()
    tab = agenda_tab(ann, id)
    add_by_form(tab, "Demos", each("0", "241"))
    expect tab.is_visible("Enter from 1 to 240 minutes.")
    add_by_form(tab, " budget", "5")
    expect tab.is_visible("There's already an item with that name.")
    tab.click("Edit Hiring")
    tab.type("Item name", "Release")
    tab.click("Save item")
    expect tab.has_text(css("dialog"), "There's already an item with that name.")
    expect titles(ann, id) == "Budget Hiring Release"
  })
}

test "a doubled space doesn't make a name new" {
  play(() => {
    (ann, id) = three_items()
    add_item(ann, id, "Pay review", 5)
    expect add_item(ann, id, "Pay  review", 5) fails e and e.message.contains("already an item")
  })
}

// A browser draws each gap as one space, and each unseen character as nothing.
const gaps: List<Text> = [" ", "  ", "\t", "\n", "\u{a0}", " \u{200b} "]
const unseen: List<Text> = ["", "\u{200b}", "\u{ad}", "\u{200e}", "\u{2060}", "\u{feff}"]

pub type Choice = Int where 0 <= it <= 5

pub data Disguise {
  gap: Choice,
  unseen: Choice,
  is_upper: Bool,
  is_padded: Bool,
  is_decomposed: Bool,
}

pub fn Disguise.apply(self, name: Str) -> Title {
  var typed: Text = if @is_upper { unicode.upper(name) } else { name }
  if @is_decomposed { typed = unicode.nfd(typed) }
  if @is_padded { typed = " {typed} " }
  typed = typed.replace(" ", gaps[@gap]).replace("P", "P{unseen[@unseen]}")
  Title.of(typed) else panic("a disguise is short")
}

test "an item's name is refused just when it looks like another's" (
  first: Disguise,
  second: Disguise,
) {
  set_time_limit(2m)
  play(() => {
    (ann, id) = three_items()
    add_item(ann, id, first.apply("Pay résumé"), 5)
    twin = Topic { title: second.apply("Pay résumé"), minutes: 20 }
    expect ann.send(Server.agenda.add(id, twin)) fails e and e.message.contains("already an item")
    expect ann.send(renaming(id, items_of(ann, id)[0], twin.title)) fails e
      and e.message.contains("already an item")

    for other in ["Pay resume", "Payrésumé", "Pay-résumé"] {
      add_item(ann, id, second.apply(other), 5)
    }
  })
}

test "an item is added once, whatever the network does" with test_tabs {
  play(() => {
    (ann, id) = three_items()
    tab = agenda_tab(ann, id)
    tab.set_network(each(:lost_request(1), :lost_reply(1), :repeat(5s)))
    add_by_form(tab, "Demos", "5")
    wait(45s)
    expect titles(ann, id) == "Budget Hiring Release Demos" and tab.value("New item") == ""
  })
}

test "a screen that's out of date can't edit, remove or reorder" {
  play(() => {
    (ann, id) = three_items()
    seen = items_of(ann, id)
    order = seen.map(item => item.id)
    _ = ann.send(renaming(id, seen[0], "Costs"))
    ann.send(Server.agenda.reorder(id, order, order.reversed()))

    expect ann.send(lengthening(id, seen[0], 30)) fails e and e.code == "changed_elsewhere"
    expect ann.send(Server.agenda.remove(id, Seen.of(seen[0]))) fails e
      and e.code == "changed_elsewhere"
    expect ann.send(Server.agenda.reorder(id, order, order)) fails e
      and e.message.contains("has changed")
    expect titles(ann, id) == "Release Hiring Costs"
  })
}

test "a new order can't drop an item or repeat one" {
  play(() => {
    (ann, id) = three_items()
    seen = items_of(ann, id).map(item => item.id)
    bad_orders: List<List<Text>> = [
      seen[..2],
      seen + seen[..1],
      seen[..2] + seen[..1],
      [seen[0], seen[1], "unknown"],
      [],
    ]
    for order in bad_orders {
      expect ann.send(Server.agenda.reorder(id, seen, order)) fails e
        and e.message == "An order has to have every item once."
    }
  })
}

test "no item is lost or brought back when the chair's devices change the agenda at once" {
  play(() => {
    (ann, id) = three_items()
    items = items_of(ann, id)
    order = items.map(item => item.id)
    changes = [
      Server.agenda.add(id, Topic { title: "Demos", minutes: 5 }),
      Server.agenda.remove(id, Seen.of(items[1])),
      Server.agenda.reorder(id, order, order[1..] + order[..1]),
      adopting(ann, id),
    ]
    simulate(only: [], () => {
      statuses = tasks.map(changes, change => ann.post_call(change).status())
      expect statuses[..2] == [200, 200] and statuses.all(status => status < 500)

      // Each new order was made from the same agenda, so it makes the other out of date.
      expect statuses[2..] != [200, 200]
    })

    expect items_of(ann, id).map(item => Text(item.title)).sorted()
      == ["Budget", "Demos", "Release"]
  })
}

test "an item's name can have 80 characters, however many bytes they take" with test_tabs {
  play(() => {
    (ann, id) = three_items()
    tab = agenda_tab(ann, id)
    add_by_form(tab, "é".repeat(81), "1")
    expect tab.is_visible("Enter a name of up to 80 characters.")
    add_by_form(tab, "é".repeat(80), "1")
    expect titles(ann, id) == "Budget Hiring Release {"é".repeat(80)}"
  })
}

test "an agenda has room for 50 items" {
  play(() => {
    (ann, id) = three_items()
    for number in 4..=50 { add_item(ann, id, "Item {number}", 240) }
    expect add_item(ann, id, "One more", 1) fails e and e.message.contains("up to 50 items")
  })
}
