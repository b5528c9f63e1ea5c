// Which of a person's saved marks count. A rename or a merge never rewrites anyone's marks, so this
// is worked out whenever they're read.
import ../share/items { Item, Mark, OwnMark, Subject, subjects_of }
import ./naming { KeyCache }

// A mark, and what its item was called when it was given.
pub data Marking { mark: Mark, item_title: Text }

// One person's marks in one meeting, by the id of each one's subject.
pub type Marks = Map<Text, Marking>

// One person's marks, ready to be asked which of them count. `title_keys` only saves time.
pub type CountedMarks { pub readonly saved: Marks, title_keys: Frozen<KeyCache> }

pub fn CountedMarks.new(take saved: Marks) -> CountedMarks {
  CountedMarks { saved, title_keys: Frozen.of(KeyCache()) }
}

// Once an item's name is edited, everyone's mark for it is compared with the new one, again and
// again. That's slow, so they share the keys of those names.
pub fn for_everyone(items: [Item], take everyone: List<Marks>) -> List<CountedMarks> {
  claim identical(saved_of(result), everyone)

  title_keys = Frozen.of(keys_of_edited_titles(items, everyone))
  var counted = List<CountedMarks>()
  for saved in take everyone { counted.push(CountedMarks { saved, title_keys }) }
  counted
}

fn keys_of_edited_titles(items: [Item], everyone: [Marks]) -> KeyCache {
  var keys = KeyCache()
  subjects = items.flat_map(item => subjects_of(item))
  for marks in everyone {
    for subject in subjects {
      if marks.get(subject.id) is some(marking) and marking.item_title != subject.title {
        keys.add(marking.item_title)
        keys.add(subject.title)
      }
    }
  }

  keys
}

// The mark that counts, if any. Two things stop one from counting, until it's given again: its item
// has been renamed, or something that was merged into the item holds it back.
pub fn CountedMarks.mark_for(self, item: Item) -> Mark? {
  claim result == given_mark(item, @saved)

  mark = try @unless_renamed(item.id, item.title)
  if item.absorbed.any(it => @is_held_back(mark, it)) { none } else { mark }
}

// An item that has no mark that counts is needed.
pub fn CountedMarks.needs(self, item: Item) -> Bool {
  claim result == not is_waived(item, @saved)

  (@mark_for(item) else :needed) is :needed
}

// The saved mark, if there is one, with whichever of those two things stops it from counting.
pub fn CountedMarks.explained(self, item: Item) -> OwnMark? {
  claim result?.mark == @saved.get(item.id)?.mark
  claim if result is some(own) {
    own.item_id == item.id
      and own.counts() == (given_mark(item, @saved) is not none)
      and (own.former_title is none) == (mark_under(item.id, item.title, @saved) is not none)
  }

  Marking { mark, item_title } = try @saved.get(item.id)
  OwnMark {
    item_id: item.id,
    mark,
    former_title: if @unless_renamed(item.id, item.title) is none { item_title } else { none },
    still_needed: item.absorbed.filter(it => @is_held_back(mark, it)).map(it => Text(it.title)),
  }
}

// A new name may mean a new topic, so a mark is only for the name that it was given under.
fn CountedMarks.unless_renamed(self, id: Str, title: Str) -> Mark? {
  claim result == mark_under(id, title, @saved)

  marking = try @saved.get(id)
  if @title_keys.is_same(marking.item_title, title) { marking.mark } else { none }
}

// "Nice to hear" or "useless" mustn't let someone miss an absorbed item that they need.
fn CountedMarks.is_held_back(self, mark: Mark, absorbed: Subject) -> Bool {
  mark is not :needed and (@unless_renamed(absorbed.id, absorbed.title) else :needed) is :needed
}

// ## What the claims mean. None of this runs.

pub spec fn saved_of(everyone: [CountedMarks]) -> [Marks] { everyone.map(marks => marks.saved) }

// What the person has said of an item under this name. Case, spacing and invisible characters don't
// make a name different.
pub spec fn mark_under(id: Str, title: Str, marks: Marks) -> Mark? {
  marking = marks.get(id) else return none
  if naming.read_alike(marking.item_title, title) { marking.mark } else { none }
}

pub spec fn is_waiver(mark: Mark?) -> Bool { mark == :nice or mark == :useless }

// The mark that counts. To waive an item, someone has to have waived all that was merged into it.
pub spec fn given_mark(item: Item, marks: Marks) -> Mark? {
  own = mark_under(item.id, item.title, marks)
  waives_the_rest = item.absorbed.all(it => is_waiver(mark_under(it.id, it.title, marks)))
  if own == :needed or waives_the_rest { own } else { none }
}

// The person has said that they can do without the item. The claims go by this, and the code by
// `CountedMarks.needs`, so that a slip in one doesn't change the other.
pub spec fn is_waived(item: Item, marks: Marks) -> Bool { is_waiver(given_mark(item, marks)) }

// Whether someone needs an item doesn't depend on its placement rules.
pub proof fn rules_make_nothing_needed(item: Item, twin: Item, marks: Marks) {
  require twin.id == item.id and twin.title == item.title and twin.absorbed == item.absorbed
  claim is_waived(twin, marks) == is_waived(item, marks)
}
