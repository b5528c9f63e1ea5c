// What the server saves, and the rules that it follows. Rows are held in memory, and each change is
// synced to a log on disk before the reply is sent.
import server/members
import server/private_rows { Private }
import server/saved_state
import server/store
import ../share/details { Details }
import ../share/items { Item, subjects_of, without_rules }
import ../share/visible { is_visible }
import ./counting { Marks }
import ./placement
import ./roles { Role }

// A person's name. One that an older release saved may show as nothing, so a new one has to be an
// `account.EnteredName`.
pub type SavedName = Text where not it.is_blank() and it.char_count() <= 100

// Whoever has the `invitation` code can join. The `items` are in their current order.
pub data Meeting { details: Details, chair_id: Text, invitation: Text, items: List<Item> = [] }

pub data MeetingIndexes { invitation: store.Index<Text> }

pub MeetingIndexes is store.Indexes<Text, Meeting> {
  fn add_keys(edit self, _id: Text, meeting: Meeting) { @invitation.add_unique(meeting.invitation) }
}

// One person's place in one meeting: the meeting's id, and then theirs.
pub type Seat = (Text, Text)

// Other modules can only make one with `new`, and main.stet says who may call that.
pub type Attendance { joined: Moment }

pub Attendance is store.Row

pub fn Attendance.new(joined: Moment) -> Attendance { Attendance { joined } }

pub data AttendanceIndexes { person: store.Index<Text> }

pub AttendanceIndexes is store.Indexes<Seat, Attendance> {
  fn add_keys(edit self, seat: Seat, _attendance: Attendance) { @person.add(seat.1) }
}

pub type State {
  // By user id. Show these to others, and not email addresses.
  pub names: store.Table<Text, SavedName> = store.Table(),
  pub meetings: store.Table<Text, Meeting, store.InMemory, MeetingIndexes> = store.Table(),
  pub attendees: store.Table<Seat, Attendance, store.InMemory, AttendanceIndexes> = store.Table(),

  // Their owner is the meeting. They stay when someone leaves it, so that a chair can't wipe
  // anyone's marks by removing them and inviting them back.
  pub marks: store.Table<Seat, Private<Marks>> = store.Table(),
}

pub State is store.Tables

pub const max_meetings = 100

// This counts those that they chair, since a chair attends.
pub fn State.count_meetings_of(self, person_id: Str) -> Int {
  @attendees.count_by(it => it.person, person_id)
}

pub const database = saved_state.Database<State>.new()

// Users sign in with an email address that they've shown is theirs. Their session is in a cookie.
pub const store_options: saved_state.Options = saved_state.Options {
  members: members.Options {
    token_transport: :cookie,
    names: :confirmed_emails,
    // So that an admin who leaves can be removed by another. Any admin can then demote or disable
    // the rest, so say that in your README.
    top_role: Role.admin.rank(),
  },
}

pub State is saved_state.Stored {
  keeps_members = true
  keeps_jobs = true
  staff_role = Role.staff.rank()  // The lowest rank for an export that takes `Staff`.

  // This runs after every change, whichever mutation, job or sign-up made it. If a rule is broken,
  // nothing is saved. Each `proved require` shows that no mutation can break its rule.
  fn rules(before: State, after: State, edit tx: saved_state.Tx) {
    State { names, meetings, attendees, marks } = after

    only_own_name = names.all_changes(before.names, (member_id, _, _) => member_id == tx.user_id)
    tx.guard_rule(
      "only staff can set someone else's name",
      only_own_name or tx.role >= Role.staff.rank(),
    )

    only_own_marks = marks.all_changes(before.marks, (seat, _, new_marks) => {
      is_own = seat.1 == tx.user_id and before.attendees.has(seat)
      is_own or (new_marks is none and not meetings.has(seat.0))
    })

    kept_own_marks = tx.keeps_rule("only an attendee can change their own marks", only_own_marks)
    proved require kept_own_marks

    by_chair = meetings.all_changes(before.meetings, (_, old_meeting, new_meeting) => {
      if old_meeting is some(meeting) { return meeting.chair_id == tx.user_id }
      new_meeting?.chair_id == tx.user_id
    })

    kept_by_chair = tx.keeps_rule("only its chair can change a meeting", by_chair)
    proved require kept_by_chair

    by_choice = attendees.all_changes(before.attendees, (seat, _, attendance) => {
      seat.1 == tx.user_id
        or (attendance is none and before.meetings.get(seat.0)?.chair_id == tx.user_id)
    })

    kept_by_choice =
      tx.keeps_rule("people join by themselves, and only the chair removes them", by_choice)
    proved require kept_by_choice

    link_is_renewed = attendees.all_changes(before.attendees, (seat, _, _) => {
      seat.1 == tx.user_id
        or meetings.get(seat.0)?.invitation != before.meetings.get(seat.0)?.invitation
    })

    tx.guard_rule("removing someone ends the link that they had", link_is_renewed)

    chair_is_enabled = attendees.all_changes(before.attendees, (seat, old_attendance, _) => {
      meeting = before.meetings.get(seat.0) else return true
      old_attendance is not none or tx.members.get(meeting.chair_id)?.disabled != true
    })

    kept_closed =
      tx.keeps_rule("nobody joins while the chair's account is disabled", chair_is_enabled)
    proved require kept_closed

    heir_is_enabled = meetings.all_changes(before.meetings, (_, old_meeting, new_meeting) => {
      was = old_meeting else return true
      now = new_meeting else return true
      now.chair_id == was.chair_id or tx.members.get(now.chair_id)?.disabled != true
    })

    kept_heir = tx.keeps_rule("the chair isn't handed to a disabled account", heir_is_enabled)
    proved require kept_heir

    // Only a new seat is tested, since someone may have been in more before there was a limit.
    within_limit = attendees.all_changes(before.attendees, (seat, old_attendance, _) => {
      old_attendance is not none or after.count_meetings_of(seat.1) <= max_meetings
    })

    kept_limit = tx.keeps_rule("nobody is taken past the limit on meetings", within_limit)
    proved require kept_limit

    // These aren't in the saved types, since older rows may have names that show as nothing.
    names_show = names.all_new_values(before.names, name => name, name => is_visible(name))
      and meetings.all_new_values(before.meetings, it => it.details.title, it => is_visible(it))
    kept_names = tx.keeps_rule("a person's or a meeting's new name is visible", names_show)
    proved require kept_names

    items_show = meetings.all_changes(before.meetings, (_, old_meeting, new_meeting) => {
      now = new_meeting else return true
      now.items.all(
        item => is_visible(item.title)
          or (old_meeting is some(was) and was.items.any(it => is_unedited(item, it)))
      )
    })

    kept_items = tx.keeps_rule("a new or edited item's name is visible", items_show)
    proved require kept_items
  }

  // These run after every change too, and on the rows that a new release starts with.
  fn invariants(before: State, after: State, edit checks: saved_state.Checks) {
    State { meetings, attendees, marks, .. } = after

    chair_attends = meetings.all_changes(before.meetings, (id, _, _) => after.has_its_chair(id))
      and attendees.all_changes(before.attendees, (seat, _, _) => after.has_its_chair(seat.0))
    checks.guard_rule("a meeting's chair attends it", chair_attends)

    nothing_is_left = meetings.all_changes(before.meetings, (id, _, _) => after.has_no_strays(id))
      and attendees.all_changes(before.attendees, (seat, _, _) => after.has_no_strays(seat.0))
      and marks.all_changes(before.marks, (seat, _, _) => after.has_no_strays(seat.0))
    checks.guard_rule("nothing outlasts its meeting", nothing_is_left)

    // Marks go by id, so two items that shared one would share their marks, even once merged.
    ids_differ =
      meetings.all_new_values(before.meetings, it => it.items, it => has_distinct_ids(it))
    checks.guard_rule("no two items in an agenda share an id, even merged ones", ids_differ)

    // The suggestion only keeps the placement rules if the current order does.
    rules_are_kept = meetings.all_new_values(
      before.meetings,
      it => it.items,
      it => placement.broken_pair(it) is none,
    )
    checks.guard_rule("an agenda keeps its placement rules", rules_are_kept)

    rules_are_tidy =
      meetings.all_new_values(before.meetings, it => it.items, it => has_tidy_rules(it))
    checks.guard_rule("an item only comes after others on its agenda, once each", rules_are_tidy)

    // One row with another owner would make its meeting's report panic for everyone.
    owner_is_right =
      marks.all_changes(before.marks, (seat, _, row) => row is none or row?.owner == seat.0)
    kept_owner =
      checks.keeps_rule("marks are owned by the meeting that they're for", owner_is_right)
    proved require kept_owner
  }
}

// Changing an item's placement rules doesn't count as editing it.
fn is_unedited(item: Item, was: Item) -> Bool { without_rules(item) == without_rules(was) }

fn has_tidy_rules(items: [Item]) -> Bool {
  items.all(item => {
    item.comes_after.size
      == items.count(other => other.id != item.id and item.comes_after.has(other.id))
  })
}

fn has_distinct_ids(items: [Item]) -> Bool {
  claim result == items.flat_map(item => subjects_of(item)).all_distinct(subject => subject.id)

  // This is what other claims assume of a saved agenda.
  claim if result { items.all_distinct(item => item.id) }

  ids = items.flat_map(item => subjects_of(item)).map(subject => subject.id)
  proof items_are_subjects(items)
  Set.of(ids).size == ids.size
}

// Each item is its own first subject, so if the subjects' ids differ, the items' do.
proof fn items_are_subjects(items: [Item]) {
  spec subjects = items.flat_map(item => subjects_of(item))

  require every item in items { subjects_of(item) returns _ }

  claim every item in items { subjects.any(subject => subject.id == item.id) }
  claim if subjects.all_distinct(subject => subject.id) { items.all_distinct(item => item.id) }

  last = items.last() else return
  earlier = items[..items.size - 1]
  items_are_subjects(earlier)
  front = earlier.flat_map(item => subjects_of(item))
  prove subjects == front + subjects_of(last)
  prove subjects[front.size].id == last.id
}

fn State.has_its_chair(self, meeting_id: Str) -> Bool {
  meeting = @meetings.get(meeting_id) else return true
  @attendees.has((meeting_id, meeting.chair_id))
}

fn State.has_no_strays(self, meeting_id: Str) -> Bool {
  @meetings.has(meeting_id)
    or (@attendees.count_under(meeting_id) == 0 and @marks.count_under(meeting_id) == 0)
}
