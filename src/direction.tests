// Names that could turn the words around them. helpers.tests has the meeting.
import test_tabs { BrowserTab, css, role }
import unicode
import server/scenarios { wait }
import ../share/details { Title }
import ../share/isolating { isolated }
import ../share/items { Item, Mark }
import ./account { joined, signed_in }
import ./agenda
import ./helpers {
  Sales, add_item, admitted, agenda_tab, code_of, create_meeting, item_called, items_of,
  leaving_tab, marking, merging, own_times, renaming, sales_with_rules, warnings,
}
import ./main { play }
import ./meetings

with scenarios, test_tabs

// Someone with these marks leaves when Di does.
const just_hiring: List<Mark?> = [:useless, :needed, :useless, :useless, :useless, :useless]

test "a name that ends in U+202E doesn't turn a leaving time or a question backward" {
  play(() => {
    Sales { id, ann, .. } = sales_with_rules()
    _ = admitted(ann, id, "al", called: "Al\u{202e}", marks: just_hiring)
    tab = leaving_tab(ann, id)
    sentence = "Al and Di can leave at 10:15 AM"
    expect tab.texts(css(".exit-sign", showing: "Di")) == [sentence, sentence]
    for kind in ["current", "suggested"] {
      tab.click("Copy the {kind} order")
      expect (tab.copied() else "").lines().has("  → {sentence}")
    }

    _ = ann.send(renaming(id, item_called(ann, id, "Figures"), "Figures\u{202e}"))
    tab.visit("/meetings/{id}?section=agenda")
    tab.click("Merge into, for Figures")
    tab.click(role(:menuitem, "Discounts"))
    expect tab.texts(css("dialog :is(h2, p)"))
      == ["Merge Figures into Discounts?", "It will cover both, in 20 min."]
  })
}

test "Chromium draws Hebrew names in the order that they're listed" {
  play(() => {
    team = sales_with_rules()
    for i, name in ["דנה", "טל", "נועה"] {
      _ = admitted(team.ann, team.id, "person{i}", called: name, marks: just_hiring)
    }

    tab = leaving_tab(team.ann, team.id)
    names = css(".orders > :first-child .exit-sign:nth-child(3) .person")
    lefts = tab.bounding_boxes(names).map(it => it.x)
    expect lefts.size == 4 and lefts == lefts.sorted()
    expect tab.texts(names)[1].contains("דנה")
  })
}

// ## Every place that a name is shown

// Each of these can reorder the text beyond it. The first five are letters, a digit and a mark that
// run from right to left, and the rest are controls.
const turners: List<Char> = [
  'ד', 'ع', '٣', '\u{1e900}', '\u{200f}', '\u{61c}', '\u{202a}', '\u{202b}', '\u{202c}', '\u{202d}',
  '\u{202e}', '\u{2066}', '\u{2067}', '\u{2068}', '\u{2069}',
]

const breaks: List<Text> = ["", "\n", "\r", "\u{1c}", "\u{85}", "\u{2028}", "\u{2029}"]

type Turner = Int where 0 <= it <= 14
type Break = Int where 0 <= it <= 6

// Unicode's algorithm keeps whatever is between U+2068 and its U+2069 from affecting the rest of
// the line. So those have to pair up, with every such letter between them, and no other control.
fn check_line(line: Str) {
  var is_inside = false
  for c in line.chars {
    if c == (if is_inside { '\u{2069}' } else { '\u{2068}' }) {
      is_inside = not is_inside
    } else if breaks.has("{c}") or (turners.has(c) and not (is_inside and turners[..4].has(c))) {
      expect line == "a line with no loose U+{Int(c).hex(4)}"
    }
  }

  expect not is_inside
}

test "whatever is in a name, it's isolated and keeps its letters" (
  parts: List<(Text, Turner, Break)>,
) {
  name = parts.map(((text, turner, gap)) => "{text}{turners[turner]}{breaks[gap]}").join("")
  check_line(isolated(name))
  expect letters_of(isolated(name)) == letters_of(name)
}

fn letters_of(text: Str) -> Text {
  unicode.split_where(text, c => not unicode.is_letter(c)).join("")
}

fn check_page(tab: BrowserTab) {
  var text = (tab.texts(css("body, dialog, [role=menu]")) + [tab.title()]).join(" ")

  // An avatar's initials are in a box of their own, with no words around them.
  for initials in tab.texts(css(".avatar")) { text = text.replace(" {initials} ", " ") }
  check_line(text)
}

fn check_question(tab: BrowserTab, button: Str) {
  tab.click(button)
  check_page(tab)
  tab.click("Cancel")
}

test "no name of a person, an item or a meeting can turn the words around it" {
  set_time_limit(5m)

  // Each name has every one of them, in one order or the other.
  awkward = turners.map(it => "{it}") + breaks
  tail = each(awkward.join(""), awkward.reversed().join("")) + "z"
  play(() => {
    names = ["A", "B", "C", "D", "E", "F", "G"].map(it => Title.of(it + tail) else never)
    (ann, bo) = (joined("ann", called: names[0]), joined("bo", called: names[1]))
    id = create_meeting(ann, names[2])
    tab = bo.open_tab("/join/{code_of(ann, id)}")
    check_page(tab)
    tab.click("Join this meeting")
    check_page(tab)

    for title in names[3..6] { add_item(ann, id, title, 5) }
    items = items_of(ann, id)
    ann.send(Server.agenda.add_rule(id, items[1].id, items[0].id))
    bo.send(marking(id, items[1], :useless))
    ann.send(merging(id, items[2], items[1]))
    _ = ann.send(renaming(id, items_of(ann, id)[1], names[6]))
    check_attendee_screens(tab)
    check_chair_screens(agenda_tab(ann, id))
    check_page(signed_in("admin").open_tab("/people"))

    now = items_of(ann, id)
    order = now.map(it => it.id)
    add_item(ann, id, names[4], 5)
    ann.send(Server.agenda.add_rule(id, items_of(ann, id)[2].id, order[1]))
    for refused in [
      marking(id, items[1], :needed),
      Server.agenda.set_part(id, order[1], :opening),
      merging(id, items[2], now[0]),
      merging(id, items[1], now[0]),
      merging(id, Item { ..now[1], minutes: 1 }, now[0]),
      merging(id, items_of(ann, id)[2], now[0]),
    ] {
      message = ann.post_call(refused).text_at("message")
      expect message.contains("z")
      check_line(message)
    }
  })
}

fn check_attendee_screens(tab: BrowserTab) {
  tab.reload()
  check_page(tab)
  check_line(tab.attribute(css("h2 + .own-stay .bar > :first-child"), "data-tip") else "")
  for section in ["Feedback", "Leaving times"] {
    tab.click(section)
    check_page(tab)
  }

  // It has the meeting, two items, and the two people who leave after them.
  tab.click("Copy the current order")
  lines = (tab.copied() else "").lines()
  expect lines.size == 4
  for line in lines { check_line(line) }

  tab.click("Attendees")
  check_question(tab, "Leave this meeting")
  tab.click("Meetings")
  check_page(tab)
}

fn check_chair_screens(tab: BrowserTab) {
  second_row = "li:nth-child(2) .item-buttons"
  check_question(tab, css("{second_row} > :last-child"))
  check_question(tab, "Delete this meeting")
  tab.click(css("{second_row} [aria-haspopup]"))
  check_page(tab)
  check_question(tab, role(:menuitem))
  tab.click(css("{second_row} > :first-child"))
  check_page(tab)
  tab.click("Done")

  tab.click("Attendees")
  for text in ["Make chair", "Remove"] { check_question(tab, css("button", text: text)) }
}

test "a name that's changed under an open form doesn't turn the form's notice backward" {
  play(() => {
    Sales { id, ann, .. } = sales_with_rules()
    (tab, other) = (agenda_tab(ann, id), agenda_tab(ann, id))
    (field, button) = each(("Item name", "Save item"), ("Meeting name", "Save meeting"))
    for (editor, name) in [(tab, "Mine"), (other, "Theirs\u{202e}")] {
      if field == "Item name" { editor.click("Edit Hiring") }
      editor.type(field, name)
    }

    other.click(button)
    wait(2s)
    tab.click(button)
    expect tab.has_text(css("body"), "This changed to “Theirs” while you were editing.")

    // Either form can still save over that name.
    if each(true, false) {
      tab.click("Keep mine")
      tab.click(button)
    } else {
      if field == "Item name" { other.click("Edit Theirs") }
      other.type(field, "Mine")
      other.click(button)
    }

    saved = ann.send(Server.meetings.overview(id))
    expect (if field == "Item name" { saved.items[1].title } else { saved.details.title }) == "Mine"
  })
}

test "saving just an item's minutes drops its name's direction controls, and isn't a rename" {
  play(() => {
    Sales { id, ann, bo, di, .. } = sales_with_rules()
    _ = ann.send(renaming(id, item_called(ann, id, "Figures"), "Figures\u{202e}"))
    tab = agenda_tab(ann, id)
    tab.click("Edit Figures")
    tab.type("Length in minutes", "20")
    tab.click("Save item")
    expect item_called(ann, id, "Figures").minutes == 20

    for (person, time) in [(copy di, "10:15 AM"), (copy bo, "10:40 AM")] {
      marks_tab = person.open_tab("/meetings/{id}")
      expect warnings(marks_tab).is_empty()
      expect own_times(marks_tab)[0] == time
    }
  })
}
