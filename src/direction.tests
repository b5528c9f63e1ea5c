// Names that could turn the words around them. helpers.tests has the meeting.
import test_tabs { css, role }
import server/scenarios
import ./account { joined }
import ./attendees
import ./helpers { Team, code_of, item_called, mark_all, renaming, sales_with_rules }
import ./main { play }

with scenarios, test_tabs

// Someone joins under this name, and needs just Hiring, so they leave when Di does.
fn admit_for_hiring(team: Team, address: Str, name: Str) {
  person = joined(address, called: name)
  _ = person.send(Server.attendees.join(code_of(team.ann, team.id)))
  mark_all(person, team.id, [:useless, :needed, :useless, :useless, :useless, :useless])
}

test "a name that ends in U+202E doesn't turn a leaving time or a question backward" {
  play(() => {
    team = sales_with_rules()
    Team { id, ann, .. } = team
    admit_for_hiring(team, "al", "Al\u{202e}")
    tab = ann.open_tab("/meetings/{id}?section=leaving")
    sentence = "Al and Di can leave at 10:15 AM"
    expect tab.texts(css(".exit-sign", showing: "Di")) == [sentence, sentence]
    for kind in ["current", "suggested"] {
      tab.click("Copy the {kind} order")
      expect (tab.copied() else "").lines().has("  → {sentence}")
    }

    _ = ann.send(renaming(id, item_called(ann, id, "Figures"), "Figures\u{202e}"))
    tab.visit("/meetings/{id}?section=agenda")
    tab.click("Merge into, for Figures")
    tab.click(role(:menuitem, "Discounts"))
    expect tab.texts(css("dialog :is(h2, p)"))
      == ["Merge Figures into Discounts?", "It will cover both, in 20 min."]
  })
}

test "Chromium draws Hebrew names in the order that they're listed" {
  play(() => {
    team = sales_with_rules()
    for i, name in ["דנה", "טל", "נועה"] { admit_for_hiring(team, "person{i}", name) }
    tab = team.ann.open_tab("/meetings/{team.id}?section=leaving")
    names = css(".orders > :first-child .exit-sign:nth-child(3) .person")
    lefts = tab.bounding_boxes(names).map(it => it.x)
    expect lefts.size == 4 and lefts == lefts.sorted()
    expect tab.texts(names)[1].contains("דנה")
  })
}
