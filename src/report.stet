// What everyone in a meeting is shown of its marks. It says who needs each item, but "nice to hear"
// and "useless" appear only as counts.
import ../share/items { Item, Mark }
import ./schedule { Marks, Stay }

// One attendee's marks. These go into a report, and are never sent to the page.
pub data Sheet { person_id: Text, name: Text, is_you: Bool, marks: Marks }

// `needed` and `unmarked` hold item ids.
pub data Person {
  key id: Text,
  name: Text,
  is_you: Bool,
  needed: List<Text>,
  unmarked: List<Text>,
  current: Stay,
  suggested: Stay,
}

// How many people gave an item each mark.
pub data Tally { item: Item, needed: Int, unmarked: Int, nice: Int, useless: Int }

// The person-minutes that go on unneeded items each week. `nice` and `useless` are if everyone
// stays to the end, and `current` and `suggested` are if each leaves as soon as that order lets
// them.
pub data Totals { nice: Int, useless: Int, current: Int, suggested: Int }

// The `tallies` are in the current order.
pub data Report {
  current: List<Item>,
  suggested: List<Item>,
  people: List<Person>,
  tallies: List<Tally>,
  totals: Totals,
}

pub fn build(current: [Item], sheets: [Sheet]) -> Report {
  claim schedule.is_most_needed_first(result.suggested, sheets.map(sheet => sheet.marks))
  claim result.people.size == sheets.size
  claim every i in 0..sheets.size {
    result.people[i].id == sheets[i].person_id and result.people[i].is_you == sheets[i].is_you
  }

  suggested = schedule.suggested_order(current, sheets.map(sheet => sheet.marks))
  people = sheets.map(sheet => person(sheet, current, suggested))
  tallies = current.map(item => tally(item, sheets))
  totals = Totals {
    nice: tallies.sum(it => it.nice * it.item.minutes),
    useless: tallies.sum(it => it.useless * it.item.minutes),
    current: people.sum(it => it.current.unneeded),
    suggested: people.sum(it => it.suggested.unneeded),
  }

  Report { current, suggested, people, tallies, totals }
}

fn person(sheet: Sheet, current: [Item], suggested: [Item]) -> Person {
  Person {
    id: sheet.person_id,
    name: sheet.name,
    is_you: sheet.is_you,
    needed: current.filter(item => sheet.mark_for(item) == :needed).map(item => item.id),
    unmarked: current.filter(item => sheet.mark_for(item) is none).map(item => item.id),
    current: schedule.stay(current, sheet.marks),
    suggested: schedule.stay(suggested, sheet.marks),
  }
}

fn tally(item: Item, sheets: [Sheet]) -> Tally {
  given = sheets.map(sheet => sheet.mark_for(item))
  Tally {
    item,
    needed: given.count(mark => mark == :needed),
    unmarked: given.count(mark => mark is none),
    nice: given.count(mark => mark == :nice),
    useless: given.count(mark => mark == :useless),
  }
}

fn Sheet.mark_for(self, item: Item) -> Mark? { @marks.get(item.id)?.mark }
