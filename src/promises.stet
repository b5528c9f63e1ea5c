// What the queries and mutations promise, in terms of the saved rows. Their claims use these
// definitions, which never run, and call none of the code that they judge.
import ./report { Person }
import ./state { State }

pub spec fn attends(db: State, meeting_id: Str, person_id: Str) -> Bool {
  db.meetings.row(meeting_id) is not none and db.attendees.row((meeting_id, person_id)) is not none
}

// There's one row for each attendee, and none for anyone else. Only the user's own says "you".
pub spec fn lists_everyone_once(
  db: State,
  meeting_id: Str,
  user_id: Str,
  people: [Person],
) -> Bool {
  people.all_distinct(person => person.id)
    and (every id: Text {
      people.any(it => it.id == id) == db.attendees.has((meeting_id, id))
    })
    and (every person in people { person.is_you == (person.id == user_id) })
}
