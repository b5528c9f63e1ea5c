import ../share/items { Mark, Minutes }
import ./counting { Marking }

// Makes items whose ids are their positions.
fn agenda(lengths: [Minutes]) -> List<Item> {
  List.filled_by(lengths.size, i => Item { id: "{i}", title: "Item", minutes: lengths[i] })
}

fn marked(choices: [Mark?]) -> CountedMarks {
  var marks = Marks()
  for i, choice in choices {
    if choice is some(mark) { marks["{i}"] = Marking { mark, item_title: "Item" } }
  }

  CountedMarks(marks)
}

fn suggested_ids(lengths: [Minutes], everyone: [CountedMarks]) -> Text {
  suggested_order(agenda(lengths), everyone).map(item => item.id).join(" ")
}

test "someone stays to the end of their last needed item, through any that come before it" {
  found = stay(agenda([5, 10, 20, 40]), marked([:needed, :useless, :needed, :nice]))
  expect found == Stay { leaves_at: 35, unneeded: 10 }
}

test "an item that isn't marked keeps them there" {
  expect stay(agenda([5, 10]), marked([:nice, none])) == Stay { leaves_at: 15, unneeded: 5 }
}

test "someone who needs nothing needn't come" {
  expect stay(agenda([5, 10]), marked([:nice, :useless])) == Stay { leaves_at: 0, unneeded: 0 }
  expect stay([], marked([:needed])) == Stay { leaves_at: 0, unneeded: 0 }
}

test "a short item that one person needs comes before a long one that two need" {
  expect suggested_ids([30, 10], [marked([]), marked([:needed, :nice])]) == "1 0"
}

test "items that tie keep their order, and those that nobody needs go last" {
  everyone = [marked([:useless, :nice, :needed, :needed]), marked([:useless, :nice, none, :nice])]
  expect suggested_ids([9, 1, 20, 10], everyone) == "2 3 0 1"
  expect suggested_ids([9, 1], []) == "0 1" and suggested_ids([], everyone) == ""
}

test "once a suggestion is adopted, it's suggested again" (
  lengths: List<Minutes>,
  choices: List<List<Mark?>>,
) {
  everyone = choices.map(it => marked(it))
  adopted = suggested_order(agenda(lengths), everyone)
  expect suggested_order(adopted, everyone) == adopted
}

test "a stay agrees with going through the meeting a minute at a time" (
  rows: List<(Minutes, Mark?)>,
) {
  var is_needed = List<Bool>()
  for (minutes, mark) in rows { is_needed.grow_by(minutes, mark is none or mark == :needed) }
  while is_needed.last() == false { _ = is_needed.pop() }

  found = stay(agenda(rows.map(row => row.0)), marked(rows.map(row => row.1)))
  expect found == Stay { leaves_at: is_needed.size, unneeded: is_needed.count(it => not it) }
}

test "opening and closing items keep their order, however much they're needed" {
  var items = agenda([9, 8, 7, 6, 5, 4])
  for i in [0, 1] { items[i].part = :opening }
  for i in [4, 5] { items[i].part = :closing }
  expect suggested_order(items, [marked([])]).map(it => it.id).join(" ") == "0 1 3 2 4 5"
}

type ShortLength = Minutes where it <= 4

test "with no rules, going group by group gives the same order as sorting" (
  lengths: List<ShortLength>,
  choices: List<List<Mark?>>,
) {
  (items, everyone) = (agenda(lengths.map(it => Minutes(it))), choices.map(it => marked(it)))
  expect groups.best_first(items, item => everyone.count(it => it.needs(item)))
    == suggested_order(items, everyone)
}
