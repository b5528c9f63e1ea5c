// An attendee's own marks. Neither export takes a person's id, so neither can reach anyone else's.
//
// Marks are saved by *subject*. An item's subjects are itself, and then those that it has
// *absorbed* in merges, which the page lists under "Also covers". A place, such as `at`, is always
// one in `subjects_of(item)`.
import calls
import server/backend { User }
import server/private_rows { Private }
import ../share/details { Title }
import ../share/isolating { quoted }
import ../share/items { Item, Mark, OwnMark, subjects_of }
import ./access
import ./agenda
import ./counting { CountedMarks, Marking, Marks, given_mark, is_waived, is_waiver, mark_under }
import ./naming
import ./promises { attends, saved_agenda, saved_marks }
import ./state { State }

export query mine(user: User, db: State, meeting_id: Text) -> List<OwnMark> {
  spec saved = saved_marks(db, meeting_id, user.id)
  spec marked = saved_agenda(db, meeting_id).filter(item => saved.has(item.id))
  claim succeeds == attends(db, meeting_id, user.id)
  claim if succeeds {
    result.map(own => own.item_id) == marked.map(item => item.id)
  }

  claim if succeeds { result.all(own => saved.get(own.item_id)?.mark == own.mark) }

  // They're asked to confirm just the marks that aren't counting.
  claim if succeeds {
    result.map(own => own.counts()) == marked.map(item => given_mark(item, saved) is not none)
  }

  claim if succeeds {
    result.map(own => own.former_title is none)
      == marked.map(item => mark_under(item.id, item.title, saved) is not none)
  }

  viewer = access.attendee(db, user, meeting_id)
  marks = CountedMarks(viewer.own_marks(db))
  viewer.meeting.items.filter_map(item => marks.explained(item))
}

// A `mark` of none clears it. `seen_title` keeps someone from waiving an item that has become
// something else since their screen was drawn. `seen_absorbed` is how many subjects it had absorbed
// by then, and the mark is for those too, but not for any since. If the item has itself been
// absorbed, the mark is saved just as it would have been before that.
export mutation set(
  user: User,
  edit db: State,
  item_id: Text,
  meeting_id: Text,
  seen_title: Text,
  mark: Mark?,
  seen_absorbed: Size = 0,
) {
  spec listed = saved_agenda(old db, meeting_id)
  spec before = saved_marks(old db, meeting_id, user.id)
  spec found = listed.first_where(it => has_subject(it, item_id))

  // A merge makes no difference to whether it's accepted.
  claim succeeds
    == (attends(old db, meeting_id, user.id)
      and found is some(item)
      and title_in(item, item_id) is some(title)
      and naming.read_alike(title, seen_title))

  // Someone who needs an item, or clears their mark for it, stays for whichever item now has it
  // as a subject.
  claim if succeeds and not is_waiver(mark) {
    every item in listed {
      not (has_subject(item, item_id) and is_waived(item, saved_marks(db, meeting_id, user.id)))
    }
  }

  // The mark is saved as it was chosen, with the name that the person saw, as it's now spelled.
  claim if succeeds and found is some(item) and title_in(item, item_id) is some(item_title) {
    saved_marks(db, meeting_id, user.id).get(item_id)
      == mark.map(it => Marking { mark: it, item_title })
  }

  // If the item is still listed, and their screen had shown all that it has absorbed, the mark then
  // counts.
  claim if succeeds
      and found is some(item)
      and item.id == item_id
      and seen_absorbed >= item.absorbed.size
      and has_distinct_subjects(item) {
    given_mark(item, saved_marks(db, meeting_id, user.id)) == mark
  }

  // Their marks for the agenda's other subjects are as they were, and so is every other row.
  claim every other in listed {
    every subject in subjects_of(other) {
      (found is some(item)
          and subjects_of(item).find_where(it => it.id == item_id) is some(at)
          and was_seen_in(item, at, seen_absorbed, subject.id))
        or saved_marks(db, meeting_id, user.id).get(subject.id) == before.get(subject.id)
    }
  }

  claim db.marks.differs_only_at(old db.marks, (meeting_id, user.id))
  claim identical(db.meetings, old db.meetings) and identical(db.attendees, old db.attendees)

  viewer = access.attendee(db, user, meeting_id)
  items = viewer.meeting.items
  (item, at) = find_subject(items, item_id)
  title = subjects_of(item)[at].title
  if not naming.is_same(title, seen_title) {
    fail calls.invalid("That item is now called {quoted(title)}. Please mark it again.")
  }

  var marks = viewer.own_marks(db)

  // Only their owner can change marks, so this is where those for removed items are dropped.
  drop_strays(edit marks, items)
  mark_subject(edit marks, item, at, seen_absorbed, mark)
  db.marks.put(viewer.seat(), Private(meeting_id, marks))
}

fn drop_strays(edit marks: Marks, items: [Item]) {
  claim every item in items {
    every subject in subjects_of(item) { marks.get(subject.id) == (old marks).get(subject.id) }
  }

  subject_ids = Set.of(items.flat_map(it => subjects_of(it)).map(it => it.id))
  marks.retain((id, _) => subject_ids.has(id))
}

// Gives the item that has this subject, and the subject's place in it.
fn find_subject(items: [Item], id: Str) -> (Item, Int) {
  claim succeeds == items.any(it => has_subject(it, id))
  claim if succeeds {
    items.first_where(it => has_subject(it, id)) == result.0
      and subjects_of(result.0).find_where(it => it.id == id) == result.1
  }

  for item in items {
    if subjects_of(item).find_where(it => it.id == id) is some(at) { return (item, at) }
  }

  fail calls.not_found(agenda.taken_off)
}

// Marks the subject at `at`, and the first `seen_absorbed` that it had absorbed. A merge keeps an
// item's subjects together, so those still come straight after it.
fn mark_subject(edit marks: Marks, item: Item, at: Int, seen_absorbed: Size, mark: Mark?) {
  spec all = subjects_of(item)
  proved require 0 <= at < all.size
  claim marks.get(all[at].id) == mark.map(it => Marking { mark: it, item_title: all[at].title })
  claim every id: Text {
    was_seen_in(item, at, seen_absorbed, id) or marks.get(id) == (old marks).get(id)
  }

  claim if at == 0 and seen_absorbed >= item.absorbed.size and has_distinct_subjects(item) {
    given_mark(item, marks) == mark
  }

  // This ends with the one at `at`, so the first claim holds without assuming that ids differ.
  for i, subject in reverse subjects_of(item) {
    invariant if i <= at {
      marks.get(all[at].id) == mark.map(it => Marking { mark: it, item_title: all[at].title })
    }

    invariant if at == 0 and seen_absorbed >= item.absorbed.size and has_distinct_subjects(item) {
      every done in i..all.size { mark_under(all[done].id, all[done].title, marks) == mark }
    }

    if at <= i <= at + seen_absorbed { put(edit marks, subject.id, subject.title, mark) }
  }
}

spec fn has_distinct_subjects(item: Item) -> Bool {
  item.absorbed.all_distinct(it => it.id) and item.absorbed.all(it => it.id != item.id)
}

spec fn has_subject(item: Item, id: Str) -> Bool { subjects_of(item).any(it => it.id == id) }

spec fn title_in(item: Item, id: Str) -> Title? {
  subjects_of(item).first_where(it => it.id == id)?.title
}

// Whether `id` is the subject at `at`, or one of the first few that it had absorbed.
spec fn was_seen_in(item: Item, at: Int, seen_absorbed: Int, id: Str) -> Bool {
  any i, subject in subjects_of(item) { at <= i <= at + seen_absorbed and subject.id == id }
}

fn put(edit marks: Marks, id: Str, item_title: Str, mark: Mark?) {
  claim marks.get(id) == mark.map(it => Marking { mark: it, item_title })
    and mark_under(id, item_title, marks) == mark
  claim every other: Text { other == id or marks.get(other) == (old marks).get(other) }

  if mark is some(chosen) {
    marks[id] = Marking { mark: chosen, item_title }
  } else {
    _ = marks.swap_remove(id)
  }
}
