// Listing meetings, setting them up, changing them and deleting them.
import calls { Edit, Seen }
import server/backend { Tx, User }
import ../share/details { Details }
import ../share/items { Item }
import ../share/visible { is_visible }
import ./access { Viewer }
import ./account
import ./feedback
import ./naming
import ./promises {
  agree_outside, attends, meetings_attended, only_row_differs, saved_agenda, saved_marks,
}
import ./report { Person }
import ./schedule { is_leaving_time }
import ./state { Attendance, Meeting, Seat, State }

// `you` is the user's own row of the meeting's report.
pub data ListedMeeting { key id: Text, overview: Overview, you: Person }

pub data Overview { id: Text, details: Details, chair: Text, is_chair: Bool, items: List<Item> }

// Gives the user's meetings in the order of the week.
export query mine(user: User, db: State) -> List<ListedMeeting> {
  // It could only fail on a seat that had outlasted its meeting, which `State.invariants` forbids.
  claim succeeds == every id: Text {
    if db.attendees.has((id, user.id)) { db.meetings.has(id) }
  }

  claim if succeeds { result.all_distinct(listed => listed.id) }
  claim if succeeds {
    every id: Text {
      result.any(listed => listed.id == id) == attends(db, id, user.id)
    }
  }

  claim if succeeds {
    every listed in result { is_own_row(db, user, listed) }
  }

  var viewers = access.in_each_meeting(db, user)
  viewers.sort_by(it => (Int(it.meeting.details.weekday), it.meeting.details.starts))
  viewers.map(viewer => listing(db, viewer))
}

fn listing(db: State, viewer: Viewer) -> ListedMeeting {
  claim result.id == viewer.meeting_id and result.overview == shown(db, viewer)
  claim result.you.id == viewer.id and viewer.report(db).people.has(result.you)

  ListedMeeting {
    id: viewer.meeting_id,
    overview: shown(db, viewer),
    you: viewer.report(db).people.first_where(it => it.is_you)
      else panic("a viewer is an attendee"),
  }
}

// The first screen shows the same row as the meeting's own, so all that's proved there holds here.
spec fn is_own_row(db: State, user: User, listed: ListedMeeting) -> Bool {
  ListedMeeting { id, overview, you } = listed
  overview.id == id
    and overview.items == saved_agenda(db, id)
    and you.id == user.id
    and is_leaving_time(overview.items, saved_marks(db, id, user.id), you.current.leaves_at)
    and feedback.results(user, db, id) returns report
    and report.people.has(you)
}

export query overview(user: User, db: State, id: Text) -> Overview {
  claim succeeds == attends(db, id, user.id)
  claim if succeeds {
    result.items == saved_agenda(db, id) and db.meetings.row(id)?.details == result.details
  }

  shown(db, access.attendee(db, user, id))
}

fn shown(db: State, viewer: Viewer) -> Overview {
  Overview {
    id: viewer.meeting_id,
    details: viewer.meeting.details,
    chair: account.name_of(db, viewer.meeting.chair_id),
    is_chair: viewer.is_chair(),
    items: viewer.meeting.items,
  }
}

export mutation create(edit db: State, edit tx: Tx, details: Details) -> Text {
  claim succeeds == (meetings_attended(old db, tx.user_id) < 100 and is_visible(details.title))
  claim if succeeds { not (old db).meetings.has(result) }
  claim if succeeds { db.meetings.differs_only_at(old db.meetings, result) }
  claim if succeeds {
    db.attendees.differs_only_at(old db.attendees, (result, tx.user_id))
  }

  claim identical(db.marks, old db.marks)

  naming.check_title_is_visible(details.title)
  access.check_may_add_meeting(db, tx.user_id)
  (id, invitation) = (tx.new_id(), tx.new_id())
  db.meetings.insert(id, Meeting { details, chair_id: tx.user_id, invitation })
  db.attendees.insert((id, tx.user_id), Attendance(tx.now))
  id
}

export mutation update(user: User, edit db: State, id: Text, change: Edit<Details>) -> Details {
  claim if succeeds {
    only_row_differs(old db, db, id, was => Meeting { ..was, details: result })
  }

  claim identical(db.attendees, old db.attendees)

  viewer = access.chair(db, user, id)
  saved = viewer.meeting.details
  details = naming.typed_over(change, saved.title, title => Details { ..saved, title })
  naming.check_title_is_visible(details.title)
  db.meetings.put(id, Meeting { ..viewer.meeting, details })
  details
}

export mutation delete(user: User, edit db: State, id: Text, seen: Seen<Details>) {
  // No other meeting loses anything, not even the caller's own place or marks.
  claim if succeeds {
    not db.meetings.has(id) and db.meetings.differs_only_at(old db.meetings, id)
  }

  claim every seat: Seat {
    seat.0 == id or identical(db.attendees.row(seat), (old db).attendees.row(seat))
  }

  claim every seat: Seat {
    seat.0 == id or identical(db.marks.row(seat), (old db).marks.row(seat))
  }

  seen.check_unchanged(access.chair(db, user, id).meeting.details)
  db.meetings.remove(id)
  for seat in db.attendees.all().under(id).keys() { db.attendees.remove(seat) }
  for seat in db.marks.all().under(id).keys() { db.marks.remove(seat) }
}

// The first screen doesn't depend on the marks or the agenda of a meeting that the user isn't in.
pub proof fn same_first_screen(user: User, a: State, b: State, other_id: Text) {
  require agree_outside(a, b, other_id)
  claim if not a.attendees.has((other_id, user.id))
      and mine(user, a) returns first
      and mine(user, b) returns second {
    identical(first, second)
  }

  if a.attendees.has((other_id, user.id)) { return }
  prove if access.in_each_meeting(a, user) returns first
      and access.in_each_meeting(b, user) returns second {
    identical(first, second)
  }

  prove every viewer: Viewer {
    if viewer.meeting_id != other_id
        and listing(a, viewer) returns first
        and listing(b, viewer) returns second {
      identical(first, second)
    }
  } by {
    access.same_report(viewer, a, b, other_id)
  }
}
