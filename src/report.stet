// What everyone in a meeting is shown of its marks. It says who needs each item, but "nice to hear"
// and "useless" appear only as counts.
import ../share/items { Item, Mark, has_rules }
import ./counting { CountedMarks, Marks, given_mark, saved_of }
import ./placement { is_free_of_rules }
import ./schedule { Stay, is_order_without_rules, leaving_time, minutes_waiting }

// One attendee's marks. These go into a report, and are never sent to the page.
pub data Sheet { person_id: Text, name: Text, is_you: Bool, marks: Marks }

// `needed` and `unmarked` hold item ids.
pub data Person {
  key id: Text,
  name: Text,
  is_you: Bool,
  needed: List<Text>,
  unmarked: List<Text>,
  current: Stay,
  suggested: Stay,
}

// How many people gave an item each mark.
pub data Tally { item: Item, needed: Int, unmarked: Int, nice: Int, useless: Int }

// The person-minutes that go on unneeded items each week. `nice` and `useless` are if everyone
// stays to the end, and `current` and `suggested` are if each leaves as soon as that order lets
// them.
pub data Totals { nice: Int, useless: Int, current: Int, suggested: Int }

// The `tallies` are in the current order. `price` is how much later people would leave in all under
// the suggestion than under the one without placement rules, and can be negative.
pub data Report {
  current: List<Item>,
  suggested: List<Item>,
  people: List<Person>,
  tallies: List<Tally>,
  totals: Totals,
  price: Int,
}

pub fn build(current: [Item], sheets: [Sheet]) -> Report {
  spec everyone = sheets.map(sheet => sheet.marks)
  claim totals_add_up(result, everyone)
  claim saving_is_real(result)
  claim is_true_price(result.price, current, result.suggested, everyone)
  claim counts_every_mark(result, everyone)
  claim schedule.is_sound_suggestion(result.suggested, current, everyone)
  claim result.people.size == sheets.size
  claim every i in 0..sheets.size {
    result.people[i].id == sheets[i].person_id and result.people[i].is_you == sheets[i].is_you
  }

  counted = counting.for_everyone(current, sheets.map(sheet => sheet.marks))
  suggested = schedule.suggested_order(current, counted)
  price = price_of_rules(current, suggested, counted)
  people = List.filled_by(sheets.size, i => person(sheets[i], counted[i], current, suggested))
  tallies = current.map(item => tally(item, counted))
  totals = Totals {
    nice: tallies.sum(it => it.nice * it.item.minutes),
    useless: tallies.sum(it => it.useless * it.item.minutes),
    current: people.sum(it => it.current.unneeded),
    suggested: people.sum(it => it.suggested.unneeded),
  }

  prove every it in people {
    it.current.unneeded - it.suggested.unneeded == it.current.leaves_at - it.suggested.leaves_at
  }

  proof tallies_add_up(current, tallies, everyone, :nice, it => it.nice)
  proof tallies_add_up(current, tallies, everyone, :useless, it => it.useless)
  Report { current, suggested, people, tallies, totals, price }
}

fn price_of_rules(current: [Item], suggested: [Item], everyone: [CountedMarks]) -> Int {
  spec saved = saved_of(everyone)
  claim is_true_price(result, current, suggested, saved)

  if not current.any(has_rules) { return 0 }
  plain = schedule.order_without_rules(current, everyone)
  price = everyone.sum(marks => {
    schedule.leaving_minute(suggested, marks) - schedule.leaving_minute(plain, marks)
  })

  prove is_order_without_rules(plain, current, saved)
  price
}

fn person(sheet: Sheet, marks: CountedMarks, current: [Item], suggested: [Item]) -> Person {
  claim is_true_row(current, suggested, result, marks.saved)

  Person {
    id: sheet.person_id,
    name: sheet.name,
    is_you: sheet.is_you,
    needed: current.filter(item => marks.mark_for(item) == :needed).map(item => item.id),
    unmarked: current.filter(item => marks.mark_for(item) is none).map(item => item.id),
    current: schedule.stay(current, marks),
    suggested: schedule.stay(suggested, marks),
  }
}

fn tally(item: Item, everyone: [CountedMarks]) -> Tally {
  claim result.item == item and is_true_count(result, saved_of(everyone))

  given = everyone.map(marks => marks.mark_for(item))
  Tally {
    item,
    needed: given.count(mark => mark == :needed),
    unmarked: given.count(mark => mark is none),
    nice: given.count(mark => mark == :nice),
    useless: given.count(mark => mark == :useless),
  }
}

// ## What the claims mean. None of this runs.

spec fn minutes_marked(order: [Item], marks: Marks, mark: Mark) -> Int {
  order.sum(item => if given_mark(item, marks) == mark { item.minutes } else { 0 })
}

pub spec fn is_true_row(current: [Item], suggested: [Item], row: Person, marks: Marks) -> Bool {
  row.current.unneeded == minutes_waiting(current, marks, row.current.leaves_at)
    and row.suggested.unneeded == minutes_waiting(suggested, marks, row.suggested.leaves_at)
    and row.needed == current.filter(item => given_mark(item, marks) == :needed).map(it => it.id)
    and row.unmarked == current.filter(item => given_mark(item, marks) is none).map(it => it.id)
}

// This adds up person by person, where the code goes item by item.
pub spec fn totals_add_up(report: Report, everyone: [Marks]) -> Bool {
  Report { current, people, totals, .. } = report
  totals.nice == everyone.sum(marks => minutes_marked(current, marks, :nice))
    and totals.useless == everyone.sum(marks => minutes_marked(current, marks, :useless))
    and totals.current == people.sum(person => person.current.unneeded)
    and totals.suggested == people.sum(person => person.suggested.unneeded)
}

// What the chair is told that the suggestion saves is just how much sooner people would leave.
pub spec fn saving_is_real(report: Report) -> Bool {
  report.totals.current - report.totals.suggested
    == report.people.sum(person => person.current.leaves_at - person.suggested.leaves_at)
}

pub spec fn is_true_price(
  price: Int,
  current: [Item],
  suggested: [Item],
  everyone: [Marks],
) -> Bool {
  opaque

  if is_free_of_rules(current) { return price == 0 }
  any plain: List<Item> {
    is_order_without_rules(plain, current, everyone)
      and price
        == everyone.sum(marks => leaving_time(suggested, marks) - leaving_time(plain, marks))
  }
}

spec fn is_true_count(tally: Tally, everyone: [Marks]) -> Bool {
  tally.needed == everyone.count(marks => given_mark(tally.item, marks) == :needed)
    and tally.unmarked == everyone.count(marks => given_mark(tally.item, marks) is none)
    and tally.nice == everyone.count(marks => given_mark(tally.item, marks) == :nice)
    and tally.useless == everyone.count(marks => given_mark(tally.item, marks) == :useless)
}

pub spec fn counts_every_mark(report: Report, everyone: [Marks]) -> Bool {
  report.tallies.map(it => it.item) == report.current
    and report.tallies.all(it => is_true_count(it, everyone))
}

// Going item by item gives the same total as going person by person.
proof fn tallies_add_up(
  order: [Item],
  tallies: [Tally],
  everyone: [Marks],
  mark: Mark,
  count: fn(Tally) -> Int,
) {
  require tallies.map(it => it.item) == order
  require every tally in tallies {
    count(tally) == everyone.count(marks => given_mark(tally.item, marks) == mark)
  }

  claim tallies.sum(it => count(it) * it.item.minutes)
    == everyone.sum(marks => minutes_marked(order, marks, mark))

  sum_by_rows_or_columns(
    tallies,
    everyone,
    (tally, marks) => if given_mark(tally.item, marks) == mark { tally.item.minutes } else { 0 },
    tally => count(tally) * tally.item.minutes,
    marks => minutes_marked(order, marks, mark),
  )
}
