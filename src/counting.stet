// Which of a person's saved marks count. A rename or a merge never rewrites anyone's marks, so this
// is worked out whenever they're read.
import ../share/items { Item, Mark, OwnMark, Subject }
import ./naming { KeyCache }

// A mark, and what its item was called when it was given.
pub data Marking { mark: Mark, item_title: Text }

// One person's marks in one meeting, by item id.
pub type Marks = Map<Text, Marking>

// The mark that counts, if any. Two things stop one from counting, until it's given again: its item
// has been renamed, or something that was merged into the item holds it back.
pub fn mark_for(marks: Marks, item: Item, names: KeyCache) -> Mark? {
  claim result == given_mark(item, marks)

  mark = try unless_renamed(marks, item.id, item.title, names)
  if item.absorbed.any(it => holds_back(it, mark, marks, names)) { none } else { mark }
}

// An item that has no mark that counts is needed.
pub fn needs(marks: Marks, item: Item, names: KeyCache) -> Bool {
  claim result == not is_waived(item, marks)

  (mark_for(marks, item, names) else :needed) is :needed
}

// The saved mark, if there is one, with whichever of those two things stops it from counting.
pub fn explained(marks: Marks, item: Item, names: KeyCache) -> OwnMark? {
  claim result?.mark == marks.get(item.id)?.mark
  claim if result is some(own) {
    own.item_id == item.id
      and own.counts() == (given_mark(item, marks) is not none)
      and (own.former_title is none) == (mark_under(item.id, item.title, marks) is not none)
  }

  Marking { mark, item_title } = try marks.get(item.id)
  is_renamed = unless_renamed(marks, item.id, item.title, names) is none
  OwnMark {
    item_id: item.id,
    mark,
    former_title: if is_renamed { item_title } else { none },
    still_needed: item.absorbed
      .filter(it => holds_back(it, mark, marks, names))
      .map(it => Text(it.title)),
  }
}

// A new name may mean a new topic, so a mark is only for the name that it was given under.
fn unless_renamed(marks: Marks, id: Str, title: Str, names: KeyCache) -> Mark? {
  claim result == mark_under(id, title, marks)

  marking = try marks.get(id)
  if names.is_same(marking.item_title, title) { marking.mark } else { none }
}

// "Nice to hear" or "useless" mustn't let someone miss an absorbed item that they need.
fn holds_back(absorbed: Subject, mark: Mark, marks: Marks, names: KeyCache) -> Bool {
  mark is not :needed
    and (unless_renamed(marks, absorbed.id, absorbed.title, names) else :needed) is :needed
}

// ## What the claims mean. None of this runs.

// What the person has said of an item under this name. Case, spacing and invisible characters don't
// make a name different.
pub spec fn mark_under(id: Str, title: Str, marks: Marks) -> Mark? {
  marking = marks.get(id) else return none
  if naming.read_alike(marking.item_title, title) { marking.mark } else { none }
}

pub spec fn is_waiver(mark: Mark?) -> Bool { mark == :nice or mark == :useless }

// The mark that counts. To waive an item, someone has to have waived all that was merged into it.
pub spec fn given_mark(item: Item, marks: Marks) -> Mark? {
  own = mark_under(item.id, item.title, marks)
  waives_the_rest = item.absorbed.all(it => is_waiver(mark_under(it.id, it.title, marks)))
  if own == :needed or waives_the_rest { own } else { none }
}

// The person has said that they can do without the item. The claims go by this, and the code by
// `needs`, so that a slip in one doesn't change the other.
pub spec fn is_waived(item: Item, marks: Marks) -> Bool { is_waiver(given_mark(item, marks)) }

// Whether someone needs an item doesn't depend on its placement rules.
pub proof fn rules_make_nothing_needed(item: Item, twin: Item, marks: Marks) {
  require twin.id == item.id and twin.title == item.title and twin.absorbed == item.absorbed
  claim is_waived(twin, marks) == is_waived(item, marks)
}
