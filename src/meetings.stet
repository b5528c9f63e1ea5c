// Setting up meetings, and listing them.
import server/backend { Tx, User }
import ../share/details { Details }
import ./access
import ./state { Meeting, State }

pub data ListedMeeting { key id: Text, details: Details }

// Gives the user's meetings in the order of the week.
export query mine(user: User, db: State) -> List<ListedMeeting> {
  access.meetings_of(db, user)
    .map(((id, meeting)) => ListedMeeting { id, details: meeting.details })
    .sorted_by(it => (Int(it.details.weekday), it.details.starts))
}

export mutation create(edit db: State, edit tx: Tx, details: Details) -> Text {
  id = tx.new_id()
  db.meetings.insert(id, Meeting { details, chair_id: tx.user_id })
  id
}
