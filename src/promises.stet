// What the queries and mutations promise, in terms of the saved rows. Their claims use these
// definitions, which never run, and call none of the code that they judge.
import server/private_rows
import ../share/items { Item }
import ./counting { Marks }
import ./report { Person, Report, counts_every_mark, is_true_price, is_true_row, totals_add_up }
import ./schedule { is_leaving_time, is_sound_suggestion }
import ./state { Meeting, Seat, State }

pub spec fn attends(db: State, meeting_id: Str, person_id: Str) -> Bool {
  db.meetings.row(meeting_id) is not none and db.attendees.row((meeting_id, person_id)) is not none
}

pub spec fn chairs(db: State, meeting_id: Str, person_id: Str) -> Bool {
  attends(db, meeting_id, person_id) and db.meetings.row(meeting_id)?.chair_id == person_id
}

pub spec fn meetings_attended(db: State, person_id: Str) -> Int {
  db.attendees.rows_with(it => it.person, person_id).size()
}

pub spec fn saved_agenda(db: State, meeting_id: Str) -> [Item] {
  meeting = db.meetings.row(meeting_id) else return []
  meeting.items
}

pub spec fn saved_marks(db: State, meeting_id: Str, person_id: Str) -> Marks {
  row = db.marks.row((meeting_id, person_id)) else return Marks()
  row.read(private_rows.read_as(row.owner)) else Marks()
}

pub spec fn only_agenda_differs(before: State, after: State, meeting_id: Str) -> Bool {
  was = before.meetings.row(meeting_id) else return false
  now = after.meetings.row(meeting_id) else return false
  now == Meeting { ..was, items: now.items }
    and after.meetings.differs_only_at(before.meetings, meeting_id)
    and identical(after.attendees, before.attendees)
    and identical(after.marks, before.marks)
}

// The agenda has the same items, with the same names and minutes, and nobody's marks have changed.
pub spec fn only_placement_differs(before: State, after: State, meeting_id: Str) -> Bool {
  only_agenda_differs(before, after, meeting_id)
    and is_permutation(
      saved_agenda(after, meeting_id).map(it => (it.id, it.title, it.minutes, it.absorbed)),
      saved_agenda(before, meeting_id).map(it => (it.id, it.title, it.minutes, it.absorbed)),
    )
}

// The meeting's row is what `edited` makes of it. No other meeting's differs, and no marks do.
pub spec fn only_row_differs(
  before: State,
  after: State,
  meeting_id: Str,
  edited: fn(Meeting) -> Meeting,
) -> Bool {
  was = before.meetings.row(meeting_id) else return false
  after.meetings.row(meeting_id) == edited(was)
    and after.meetings.differs_only_at(before.meetings, meeting_id)
    and identical(after.marks, before.marks)
}

pub spec fn only_link_differs(before: State, after: State, meeting_id: Str) -> Bool {
  now = after.meetings.row(meeting_id) else return false
  only_row_differs(before, after, meeting_id, was => Meeting { ..was, invitation: now.invitation })
}

pub spec fn only_seat_is_gone(before: State, after: State, seat: Seat) -> Bool {
  after.attendees.row(seat) is none and after.attendees.differs_only_at(before.attendees, seat)
}

// They differ at most in one meeting's row and its marks.
pub spec fn agree_outside(a: State, b: State, meeting_id: Str) -> Bool {
  identical(a.names, b.names)
    and identical(a.attendees, b.attendees)
    and b.meetings.differs_only_at(a.meetings, meeting_id)
    and every seat: Seat {
      seat.0 == meeting_id or identical(a.marks.row(seat), b.marks.row(seat))
    }
}

// There's one row for each attendee, and none for anyone else. Only the user's own says "you".
pub spec fn lists_everyone_once(
  db: State,
  meeting_id: Str,
  user_id: Str,
  people: [Person],
) -> Bool {
  people.all_distinct(person => person.id)
    and (every id: Text {
      people.any(it => it.id == id) == db.attendees.has((meeting_id, id))
    })
    and (every person in people { person.is_you == (person.id == user_id) })
}

pub spec fn everyones_marks(db: State, meeting_id: Str, people: [Person]) -> [Marks] {
  people.map(person => saved_marks(db, meeting_id, person.id))
}

// The suggestion has the saved agenda's items, and keeps its placement rules. If there are none, it
// has the most needed per minute first.
pub spec fn has_both_orders(db: State, meeting_id: Str, report: Report) -> Bool {
  everyone = everyones_marks(db, meeting_id, report.people)
  report.current == saved_agenda(db, meeting_id)
    and is_permutation(report.suggested, report.current)
    and is_sound_suggestion(report.suggested, report.current, everyone)
}

// In each order, the person leaves as the last item that they need ends.
pub spec fn leaves_on_time(db: State, meeting_id: Str, report: Report, person: Person) -> Bool {
  marks = saved_marks(db, meeting_id, person.id)
  is_leaving_time(report.current, marks, person.current.leaves_at)
    and is_leaving_time(report.suggested, marks, person.suggested.leaves_at)
}

// Each person's unneeded minutes, the totals, the counts and the price follow from the saved marks.
pub spec fn figures_are_true(db: State, meeting_id: Str, report: Report) -> Bool {
  everyone = everyones_marks(db, meeting_id, report.people)
  totals_add_up(report, everyone)
    and counts_every_mark(report, everyone)
    and is_true_price(report.price, report.current, report.suggested, everyone)
    and every person in report.people {
      is_true_row(report.current, report.suggested, person, saved_marks(db, meeting_id, person.id))
    }
}
