// What a meeting's marks add up to.
import server/backend { User }
import ./access
import ./report { Report }
import ./state { State }

export query results(user: User, db: State, meeting_id: Text) -> Report {
  access.attendee(db, user, meeting_id).report(db)
}
