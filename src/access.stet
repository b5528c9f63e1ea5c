// Who may see and do what. Queries and mutations get their rows from these functions, and don't
// test the user themselves.
import calls
import server/backend { User }
import server/members { Members }
import server/private_rows { Reader }
import ./account
import ./counting { Marks }
import ./naming
import ./promises {
  agree_outside, attends, everyones_marks, figures_are_true, leaves_on_time, lists_everyone_once,
  saved_marks,
}
import ./report { Report, Sheet, saving_is_real }
import ./schedule { is_sound_suggestion }
import ./state { Meeting, Seat, State, max_meetings }

// A user, in a meeting that they attend. Only this module can make one.
pub check Viewer {
  pub readonly id: Text,
  pub readonly meeting_id: Text,
  pub readonly meeting: Meeting,
  reader: Reader,
}

// A stranger gets the same answer as for a meeting that doesn't exist.
pub fn attendee(db: State, user: User, meeting_id: Str) -> Viewer {
  claim succeeds == (db.meetings.has(meeting_id) and db.attendees.has((meeting_id, user.id)))
  claim if succeeds { result.id == user.id and result.reader.owner == meeting_id }

  if db.meetings.get(meeting_id) is some(meeting) and db.attendees.has((meeting_id, user.id)) {
    return Viewer { id: user.id, meeting_id, meeting, reader: private_rows.read_as(meeting_id) }
  }

  fail calls.not_found("That meeting has been deleted, or you aren't in it.")
}

pub fn chair(db: State, user: User, meeting_id: Str) -> Viewer {
  viewer = attendee(db, user, meeting_id)
  if not viewer.is_chair() {
    fail calls.forbidden("Only the meeting's chair can do that.")
  }

  viewer
}

pub fn in_each_meeting(db: State, user: User) -> List<Viewer> {
  claim succeeds == every id: Text {
    if db.attendees.has((id, user.id)) { db.meetings.has(id) }
  }

  claim if succeeds { result.all_distinct(viewer => viewer.meeting_id) }
  claim if succeeds {
    every id: Text {
      result.any(viewer => viewer.meeting_id == id) == attends(db, id, user.id)
    }
  }

  claim if succeeds {
    every viewer in result { identical(viewer, attendee(db, user, viewer.meeting_id)) }
  }

  seats = db.attendees.all_with_key(it => it.person, user.id).keys()
  seats.map(seat => attendee(db, user, seat.0))
}

pub fn Viewer.is_chair(self) -> Bool { @meeting.chair_id == @id }

pub fn Viewer.seat(self) -> Seat { (@meeting_id, @id) }

fn Viewer.attendee_ids(self, db: State) -> List<Text> {
  claim result.all_distinct(id => id) and result.size == db.attendees.count_under(@meeting_id)
  claim every id: Text { result.has(id) == db.attendees.has((@meeting_id, id)) }

  db.attendees.all().under(@meeting_id).keys().map(seat => seat.1)
}

// Gives each attendee's id, and a name that nobody else in the meeting has.
pub fn Viewer.named_attendees(self, db: State) -> List<(Text, Text)> {
  claim result.all_distinct(it => it.0) and result.size == db.attendees.count_under(@meeting_id)
  claim every id: Text {
    result.any(it => it.0 == id) == db.attendees.has((@meeting_id, id))
  }

  ids = @attendee_ids(db)
  names = naming.told_apart(ids.map(id => account.name_of(db, id)))
  List.filled_by(ids.size, i => (ids[i], names[i]))
}

pub fn Viewer.disabled_attendees(self, db: State, accounts: Members) -> List<Text> {
  @attendee_ids(db).filter(id => account.is_disabled(accounts, id))
}

pub fn Viewer.own_marks(self, db: State) -> Marks { @marks_of(db, @id) }

// Other people's marks leave this module only as a Report.
pub fn Viewer.report(self, db: State) -> Report {
  claim result.current == @meeting.items and is_permutation(result.suggested, @meeting.items)
  claim result.people.size == db.attendees.count_under(@meeting_id)
  claim lists_everyone_once(db, @meeting_id, @id, result.people)
  claim is_sound_suggestion(
    result.suggested,
    result.current,
    everyones_marks(db, @meeting_id, result.people),
  )
  claim figures_are_true(db, @meeting_id, result) and saving_is_real(result)
  claim every person in result.people { leaves_on_time(db, @meeting_id, result, person) }

  // privacy.stet relies on this: nothing else that's saved goes into a report.
  claim identical(result, report.build(@meeting.items, @sheets(db)))

  sheets = @sheets(db)
  built = report.build(@meeting.items, sheets)

  // What `build` claims of the sheets' marks is then true of the saved ones.
  prove identical(sheets.map(sheet => sheet.marks), everyones_marks(db, @meeting_id, built.people))
  built
}

// A report depends on no other meeting's marks or agenda.
pub proof fn same_report(viewer: Viewer, a: State, b: State, other_id: Text) {
  require viewer.meeting_id != other_id and agree_outside(a, b, other_id)
  claim if viewer.report(a) returns first and viewer.report(b) returns second {
    identical(first, second)
  }
}

fn Viewer.sheets(self, db: State) -> List<Sheet> {
  @named_attendees(db).map(((person_id, name)) => Sheet {
    person_id,
    name,
    is_you: person_id == @id,
    marks: @marks_of(db, person_id),
  })
}

fn Viewer.marks_of(self, db: State, person_id: Str) -> Marks {
  claim identical(result, saved_marks(db, @meeting_id, person_id))

  stored = db.marks.get((@meeting_id, person_id)) else return Marks()
  stored.read(@reader) else panic("marks are owned by the meeting that they're saved under")
}

// Only the chair decides who gets the link.
pub fn Viewer.invitation_code(self) -> Text? {
  if @is_chair() { @meeting.invitation } else { none }
}

// Returns the meeting that a link leads to, and its id. A link doesn't work while the chair's
// account is disabled, since nobody could renew it, or remove whoever used it.
pub fn invited_to(db: State, accounts: Members, code: Str) -> (Text, Meeting) {
  if db.meetings.find(it => it.invitation, code) is some((id, meeting))
      and not account.is_disabled(accounts, meeting.chair_id) {
    return (id, meeting)
  }

  fail calls.not_found("That invitation link no longer works. Ask the chair for a new one.")
}

pub fn check_may_add_meeting(db: State, user_id: Str) {
  if db.count_meetings_of(user_id) >= max_meetings {
    fail calls.invalid("You can be in up to {max_meetings} meetings. Leave or delete one first.")
  }
}
