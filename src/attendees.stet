// Who is in a meeting: joining by its link, leaving, being removed, and handing over the chair.
import calls
import unicode
import server/backend { Request, Tx, User }
import server/members { Members }
import server/saved_state { Database }
import ../share/details { Details }
import ./access { Viewer }
import ./account
import ./promises {
  attends, chairs, meetings_attended, only_link_differs, only_row_differs, only_seat_is_gone,
}
import ./state { Attendance, Meeting, State, database }

pub data Attendee { key id: Text, name: Text, is_you: Bool, is_chair: Bool }

// Only the chair gets the `invitation_code`.
pub data Roster { attendees: List<Attendee>, invitation_code: Text? }

// All that someone sees of a meeting before they join it.
pub data Invitation { details: Details, chair: Text, attendee_count: Int, has_joined: Bool }

// Gives the chair, and then the others by name.
export query roster(user: User, db: State, meeting_id: Text) -> Roster {
  claim succeeds == attends(db, meeting_id, user.id)
  claim if succeeds {
    (result.invitation_code is not none) == chairs(db, meeting_id, user.id)
  }

  viewer = access.attendee(db, user, meeting_id)
  everyone = viewer.named_attendees(db).map(((id, name)) => Attendee {
    id,
    name,
    is_you: id == viewer.id,
    is_chair: id == viewer.meeting.chair_id,
  })

  Roster {
    attendees: everyone.sorted_by(it => (not it.is_chair, unicode.lower(it.name))),
    invitation_code: viewer.invitation_code(),
  }
}

// Gives the ids of the attendees whose accounts are disabled. A query that reads the accounts can't
// take `db`, and is only followed every two seconds, so this isn't part of `roster`.
export query disabled(user: User, request: Request, meeting_id: Text) -> List<Text> {
  accounts = database.members()
  database.read(request, db => disabled_for(user, db, accounts, meeting_id))
}

pub fn disabled_for(user: User, db: State, accounts: Members, meeting_id: Str) -> List<Text> {
  claim succeeds == attends(db, meeting_id, user.id)
  claim if succeeds {
    every id: Text {
      result.has(id) == (attends(db, meeting_id, id) and accounts.get(id)?.disabled == true)
    }
  }

  access.attendee(db, user, meeting_id).disabled_attendees(db, accounts)
}

// This reads the accounts too, so its claims are about the rows and accounts that it fetches.
export query invitation(user: User, code: Text) -> Invitation {
  claim Database<State>.state.calls.size == 1 and Database<State>.members.calls.size == 1
  claim any Database<State>.state(_) returned db {
    any Database<State>.members(_) returned accounts {
      if succeeds { is_working_link(db, accounts, code, result.details) }
    }
  }

  // It replies or refuses just as `invitation_for` does, so privacy.stet's proof of that covers it.
  claim any Database<State>.state(_) returned db {
    any Database<State>.members(_) returned accounts {
      if succeeds {
        invitation_for(user, db, accounts, code) returns reply and identical(result, reply)
      } else {
        fails calls.CallError(sent)
          and invitation_for(user, db, accounts, code) fails refusal
          and identical(sent, refusal)
      }
    }
  }

  invitation_for(user, database.state(), database.members(), code)
}

spec fn is_working_link(db: State, accounts: Members, code: Str, details: Details) -> Bool {
  any id: Text {
    db.meetings.row(id) is some(meeting)
      and meeting.invitation == code
      and meeting.details == details
      and accounts.get(meeting.chair_id)?.disabled != true
  }
}

pub fn invitation_for(user: User, db: State, accounts: Members, code: Str) -> Invitation {
  claim if succeeds { is_working_link(db, accounts, code, result.details) }

  (meeting_id, meeting) = access.invited_to(db, accounts, code)
  Invitation {
    details: meeting.details,
    chair: account.name_of(db, meeting.chair_id),
    attendee_count: db.attendees.count_under(meeting_id),
    has_joined: db.attendees.has((meeting_id, user.id)),
  }
}

// Returns the meeting's id.
export mutation join(edit db: State, edit tx: Tx, code: Text) -> Text {
  claim succeeds
    == ((old db).meetings.find(it => it.invitation, code) is some((id, meeting))
      and tx.members.get(meeting.chair_id)?.disabled != true
      and (attends(old db, id, tx.user_id) or meetings_attended(old db, tx.user_id) < 100))

  // It takes the meeting's current link, and leaves any earlier marks to count again.
  claim if succeeds { (old db).meetings.row(result)?.invitation == code }
  claim if succeeds { attends(db, result, tx.user_id) }
  claim meetings_attended(db, tx.user_id) <= max(100, meetings_attended(old db, tx.user_id))
  claim if succeeds {
    db.attendees.differs_only_at(old db.attendees, (result, tx.user_id))
  }

  claim identical(db.marks, old db.marks) and identical(db.meetings, old db.meetings)

  (meeting_id, _) = access.invited_to(db, tx.members, code)
  if not db.attendees.has((meeting_id, tx.user_id)) {
    access.check_may_add_meeting(db, tx.user_id)
    db.attendees.insert((meeting_id, tx.user_id), Attendance(tx.now))
  }

  meeting_id
}

export mutation leave(user: User, edit db: State, meeting_id: Text) {
  claim if succeeds { only_seat_is_gone(old db, db, (meeting_id, user.id)) }
  claim identical(db.marks, old db.marks) and identical(db.meetings, old db.meetings)

  viewer = access.attendee(db, user, meeting_id)
  unseat(edit db, viewer, viewer.id)
}

// The link is renewed too, or they could walk straight back in.
export mutation remove(user: User, edit db: State, edit tx: Tx, meeting_id: Text, person_id: Text) {
  claim if succeeds { only_seat_is_gone(old db, db, (meeting_id, person_id)) }
  claim if succeeds { only_link_differs(old db, db, meeting_id) }

  viewer = access.chair(db, user, meeting_id)
  check_attends(db, meeting_id, person_id)
  unseat(edit db, viewer, person_id)
  db.meetings.put(meeting_id, Meeting { ..viewer.meeting, invitation: tx.new_id() })
}

export mutation renew_link(user: User, edit db: State, edit tx: Tx, meeting_id: Text) {
  claim if succeeds { only_link_differs(old db, db, meeting_id) }
  claim identical(db.attendees, old db.attendees)

  viewer = access.chair(db, user, meeting_id)
  db.meetings.put(meeting_id, Meeting { ..viewer.meeting, invitation: tx.new_id() })
}

export mutation hand_over(
  user: User,
  edit db: State,
  edit tx: Tx,
  meeting_id: Text,
  person_id: Text,
) {
  claim succeeds
    == (chairs(old db, meeting_id, user.id)
      and attends(old db, meeting_id, person_id)
      and tx.members.get(person_id)?.disabled != true)
  claim if succeeds {
    only_row_differs(old db, db, meeting_id, was => Meeting { ..was, chair_id: person_id })
  }

  claim identical(db.attendees, old db.attendees)

  viewer = access.chair(db, user, meeting_id)
  check_attends(db, meeting_id, person_id)
  if account.is_disabled(tx.members, person_id) {
    fail calls.invalid("That person's account is disabled.")
  }

  db.meetings.put(meeting_id, Meeting { ..viewer.meeting, chair_id: person_id })
}

fn check_attends(db: State, meeting_id: Str, person_id: Str) {
  if not db.attendees.has((meeting_id, person_id)) {
    fail calls.not_found("That person is no longer in this meeting.")
  }
}

fn unseat(edit db: State, viewer: Viewer, person_id: Str) {
  if person_id == viewer.meeting.chair_id {
    fail calls.invalid("A meeting needs its chair. Hand over to someone else first.")
  }

  db.attendees.remove((viewer.meeting_id, person_id))
}
