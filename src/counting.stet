// Which of a person's saved marks count. A rename or a merge never rewrites anyone's marks, so this
// is worked out whenever they're read.
import ../share/items { Item, Mark, Subject }
import ./naming { KeyCache }

// A mark, and what its item was called when it was given.
pub data Marking { mark: Mark, item_title: Text }

// One person's marks in one meeting, by item id.
pub type Marks = Map<Text, Marking>

// A new name may be a new subject, so a renamed item is unmarked until the person says otherwise.
// So is one that they waived, once it covers something that they need.
pub fn mark_for(marks: Marks, item: Item, names: KeyCache) -> Mark? {
  claim result == given_mark(item, marks)

  mark = try saved_mark(marks, item.id, item.title, names)
  if mark is not :needed and item.absorbed.any(it => needs_subject(marks, it, names)) {
    return none
  }

  mark
}

fn saved_mark(marks: Marks, id: Str, title: Str, names: KeyCache) -> Mark? {
  claim result == mark_under(id, title, marks)

  marking = try marks.get(id)
  if not names.is_same(marking.item_title, title) { return none }
  marking.mark
}

pub fn needs_subject(marks: Marks, subject: Subject, names: KeyCache) -> Bool {
  (saved_mark(marks, subject.id, subject.title, names) else :needed) is :needed
}

// An item that hasn't been marked is needed.
pub fn needs(marks: Marks, item: Item, names: KeyCache) -> Bool {
  claim result == not is_waived(item, marks)

  (mark_for(marks, item, names) else :needed) is :needed
}

// ## What the claims mean. None of this runs.

// What the person has said of an item under this name. Case, spacing and invisible characters don't
// make a name different.
pub spec fn mark_under(id: Str, title: Str, marks: Marks) -> Mark? {
  marking = marks.get(id) else return none
  if naming.read_alike(marking.item_title, title) { marking.mark } else { none }
}

pub spec fn is_waiver(mark: Mark?) -> Bool { mark == :nice or mark == :useless }

// The mark that counts. To waive an item, someone has to have waived all that was merged into it.
pub spec fn given_mark(item: Item, marks: Marks) -> Mark? {
  own = mark_under(item.id, item.title, marks)
  waives_the_rest = item.absorbed.all(it => is_waiver(mark_under(it.id, it.title, marks)))
  if own == :needed or waives_the_rest { own } else { none }
}

// The person has said that they can do without the item. The claims go by this, and the code by
// `needs`, so that a slip in one doesn't change the other.
pub spec fn is_waived(item: Item, marks: Marks) -> Bool { is_waiver(given_mark(item, marks)) }

// Whether someone needs an item doesn't depend on its placement rules.
pub proof fn rules_make_nothing_needed(item: Item, twin: Item, marks: Marks) {
  require twin.id == item.id and twin.title == item.title and twin.absorbed == item.absorbed
  claim is_waived(twin, marks) == is_waived(item, marks)
}
