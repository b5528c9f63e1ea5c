// A meeting's standing items, and what people can say about them.
import ./details { Title }

pub type Minutes = Int where 1 <= it <= 240, "Enter from 1 to 240 minutes."

// A meeting's parts run in this order.
pub table Part | label: Str {
  opening      | "Opening"
  main         | "Main part"
  closing      | "Closing"
}

// What a mark is saved for: an item's id, under one name.
pub data Subject { id: Text, title: Title }

// `part` and `comes_after` are its placement rules. The second holds the ids of earlier items.
// When one item is merged into another, the kept one *absorbs* all of its subjects, as they're then
// called. They go at the end of `absorbed`, in their order, and that list never changes otherwise.
pub data Item {
  key id: Text,
  title: Title,
  minutes: Minutes,
  part: Part = :main,
  comes_after: List<Text> = [],
  absorbed: List<Subject> = [],
}

pub table Mark | label: Str {
  needed       | "Needed"
  nice         | "Nice to hear"
  useless      | "Useless"
}

// A saved mark, as its owner is shown it. `former_title` is what the item was called when it was
// marked, if it has been renamed since. `still_needed` names the absorbed items that hold it back.
pub data OwnMark { item_id: Text, mark: Mark, former_title: Text?, still_needed: List<Text> }

// `CountedMarks.explained` claims that this agrees with the leaving times.
pub fn OwnMark.counts(self) -> Bool { @former_title is none and @still_needed.is_empty() }

pub fn length(order: [Item]) -> Int { order.sum(item => item.minutes) }

// The item itself, and then those that it has absorbed.
pub fn subjects_of(item: Item) -> List<Subject> {
  [Subject { id: item.id, title: item.title }] + item.absorbed
}

pub fn has_rules(item: Item) -> Bool { item.part is not :main or not item.comes_after.is_empty() }

pub fn without_rules(item: Item) -> Item { Item { ..item, part: :main, comes_after: [] } }
