// Who may see and do what. Queries and mutations get their rows from these functions, and don't
// test the user themselves.
import server/backend { User }
import ./state { Meeting, State }

pub fn meetings_of(db: State, user: User) -> List<(Text, Meeting)> {
  db.meetings.all().to_list().filter(((_, meeting)) => meeting.chair_id == user.id)
}
