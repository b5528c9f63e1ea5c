// A meeting's standing items, and what people can say about them.
import ./details { Title }

pub type Minutes = Int where 1 <= it <= 240, "Enter from 1 to 240 minutes."

// A meeting's parts run in this order.
pub table Part | label: Str {
  opening      | "Opening"
  main         | "Main part"
  closing      | "Closing"
}

// `part` and `comes_after` are its placement rules. The second holds the ids of earlier items.
pub data Item {
  key id: Text,
  title: Title,
  minutes: Minutes,
  part: Part = :main,
  comes_after: List<Text> = [],
}

pub table Mark | label: Str {
  needed       | "Needed"
  nice         | "Nice to hear"
  useless      | "Useless"
}

pub fn length(order: [Item]) -> Int { order.sum(item => item.minutes) }

pub fn has_rules(item: Item) -> Bool { item.part is not :main or not item.comes_after.is_empty() }

pub fn without_rules(item: Item) -> Item { Item { ..item, part: :main, comes_after: [] } }
