// These tests break each rule on purpose. The mutations never do, so nothing else would notice if a
// rule were weakened or removed.
import time
import ../share/items { Mark, Part, Subject }
import ./counting { Marking }

fn chaired_by(chair_id: Str) -> Meeting {
  starts = time.TimeOfDay.from_ms_since_midnight(0)
  Meeting {
    details: Details { title: "Sync", weekday: :monday, starts },
    chair_id,
    invitation: "link-of-{chair_id}",
  }
}

fn seat(edit db: State, person_id: Str, meeting_id: Str = "sync") {
  db.attendees.put((meeting_id, person_id), Attendance { joined: Moment.epoch() })
}

fn unseat(edit db: State, person_id: Str) { db.attendees.remove(("sync", person_id)) }

fn mark(edit db: State, person_id: Str, chosen: Mark) {
  var marks = Marks()
  marks["budget"] = Marking { mark: chosen, item_title: "Budget" }
  db.marks.put(("sync", person_id), Private("sync", marks))
}

// Ann chairs the meeting "sync". Bo and Cy attend it, and Bo has marked an item.
fn sample_state() -> State {
  var sample = State {}
  sample.meetings.insert("sync", chaired_by("ann"))
  for person_id in ["ann", "bo", "cy"] { seat(edit sample, person_id) }
  mark(edit sample, "bo", :needed)
  sample
}

// Returns the name of the rule that stops `user_id` from making this edit, or none if they may.
fn broken_rule(user_id: Str, role: Int = 0, make_edit: fn(edit State)) -> Text? {
  before = sample_state()
  var after = copy before, tx = saved_state.fake_tx(user_id, Moment.epoch(), role)
  make_edit(edit after)
  saved_state.run_rules(before, after, edit tx)
  tx.broken_rule.map(rule => "{rule.text()}")
}

test "only staff can set someone else's name" {
  expect broken_rule("ann", db => db.names.put("ann", "Ann")) is none
  expect broken_rule("bo", db => db.names.put("ann", "Ann")) is not none
  expect broken_rule("bo", Role.staff.rank(), db => db.names.put("ann", "Ann")) is none
}

test "only an attendee can change their own marks" {
  rule = "only an attendee can change their own marks"
  expect broken_rule("bo", db => mark(edit db, "bo", :useless)) is none
  expect broken_rule("di", db => mark(edit db, "di", :useless)) == rule
  expect broken_rule("ann", db => mark(edit db, "cy", :useless)) == rule

  (other, role) = (each("ann", "cy", ""), Role.admin.rank())
  expect broken_rule(other, role, db => mark(edit db, "bo", :useless)) == rule
  expect broken_rule(other, role, db => db.marks.remove(("sync", "bo"))) == rule
}

test "only its chair can change a meeting" {
  rule = "only its chair can change a meeting"
  expect broken_rule("ann", db => db.meetings.put("sync", chaired_by("bo"))) is none
  expect broken_rule("bo", db => db.meetings.put("sync", chaired_by("bo"))) == rule
  expect broken_rule("bo", db => db.meetings.put("other", chaired_by("cy"))) == rule
  expect broken_rule("bo", Role.admin.rank(), db => db.meetings.remove("sync")) == rule
}

test "people join by themselves, and only the chair removes them" {
  rule = "people join by themselves, and only the chair removes them"
  expect broken_rule("di", db => seat(edit db, "di")) is none
  expect broken_rule("bo", db => unseat(edit db, "bo")) is none
  expect broken_rule("ann", db => seat(edit db, "di")) == rule
  expect broken_rule("cy", db => unseat(edit db, "bo")) == rule
}

test "removing someone ends the link that they had" {
  expect broken_rule("ann", db => unseat(edit db, "bo"))
    == "removing someone ends the link that they had"
  with_new_link = broken_rule("ann", db => {
    unseat(edit db, "bo")
    db.meetings.put("sync", Meeting { ..chaired_by("ann"), invitation: "new" })
  })

  expect with_new_link is none
}

test "a meeting's chair attends it" {
  rule = "a meeting's chair attends it"
  expect broken_rule("ann", db => unseat(edit db, "ann")) == rule
  expect broken_rule("ann", db => db.meetings.put("sync", chaired_by("di"))) == rule
}

test "nothing outlasts its meeting" {
  rule = "nothing outlasts its meeting"
  expect broken_rule("ann", db => db.meetings.remove("sync")) == rule
  expect broken_rule("bo", db => seat(edit db, "bo", meeting_id: "gone")) == rule

  with_marks_left = broken_rule("ann", db => {
    db.meetings.remove("sync")
    for person_id in ["ann", "bo", "cy"] { unseat(edit db, person_id) }
  })

  expect with_marks_left == rule
}

fn set_agenda(edit db: State, ids: [Str]) {
  items = List.filled_by(ids.size, i => Item { id: ids[i], title: "Item {i}", minutes: 5 })
  db.meetings.put("sync", Meeting { ..chaired_by("ann"), items })
}

const ids_differ = "no two items in an agenda share an id, even merged ones"

test "no two items in an agenda share an id" {
  expect broken_rule("ann", db => set_agenda(edit db, ["a", "b", "c"])) is none
  expect broken_rule("ann", db => set_agenda(edit db, ["a", "a"])) == ids_differ
  expect broken_rule("ann", db => set_agenda(edit db, ["a", "b", "a"])) == ids_differ
}

// Saves the items "a" and "b", and says that these have been merged into the second.
fn set_absorbed(edit db: State, ids: [Text]) {
  absorbed = ids.map(id => Subject { id, title: "Merged" })
  items: List<Item> = [
    Item { id: "a", title: "A", minutes: 5 },
    Item { id: "b", title: "B", minutes: 5, absorbed },
  ]
  db.meetings.put("sync", Meeting { ..chaired_by("ann"), items })
}

test "an agenda covers a merged item just once" {
  expect broken_rule("ann", db => set_absorbed(edit db, ["c", "d"])) is none
  repeats: List<List<Text>> = [["a"], ["b"], ["c", "c"]]
  for ids in repeats {
    expect broken_rule("ann", db => set_absorbed(edit db, ids)) == ids_differ
  }
}

// Saves the items "a" and "b" in that order, each with its part and what it comes after.
fn set_rules(edit db: State, a: (Part, List<Text>), b: (Part, List<Text>)) {
  items: List<Item> = [
    Item { id: "a", title: "A", minutes: 5, part: a.0, comes_after: a.1 },
    Item { id: "b", title: "B", minutes: 5, part: b.0, comes_after: b.1 },
  ]
  db.meetings.put("sync", Meeting { ..chaired_by("ann"), items })
}

test "an agenda keeps its placement rules" {
  rule = "an agenda keeps its placement rules"
  expect broken_rule("ann", db => set_rules(edit db, (:opening, []), (:closing, ["a"]))) is none
  expect broken_rule("ann", db => set_rules(edit db, (:main, []), (:opening, []))) == rule
  expect broken_rule("ann", db => set_rules(edit db, (:closing, []), (:main, []))) == rule
  expect broken_rule("ann", db => set_rules(edit db, (:main, ["b"]), (:main, []))) == rule
}

test "an item only comes after others on its agenda, once each" {
  untidy: List<List<Text>> = [["gone"], ["b"], ["a", "a"]]
  for ids in untidy {
    expect broken_rule("ann", db => set_rules(edit db, (:main, []), (:main, ids)))
      == "an item only comes after others on its agenda, once each"
  }
}

test "marks are owned by the meeting that they're for" {
  expect broken_rule("bo", db => db.marks.put(("sync", "bo"), Private("bo", Marks())))
    == "marks are owned by the meeting that they're for"
}

test "a name that's new has to be visible" {
  rule = "a person's or a meeting's new name is visible"
  expect broken_rule("ann", db => db.names.put("ann", "\u{3164}")) == rule

  var nameless = chaired_by("ann")
  nameless.details.title = "\u{3164}"
  expect broken_rule("ann", db => db.meetings.put("sync", nameless)) == rule

  with_item = Meeting {
    ..chaired_by("ann"),
    items: [Item { id: "a", title: "\u{3164}", minutes: 5 }],
  }

  expect broken_rule("ann", db => db.meetings.put("sync", with_item))
    == "a new or edited item's name is visible"
}

fn set_up_meetings(edit db: State, chair_id: Str, count: Int) {
  for number in 0..count {
    db.meetings.put("{number}", Meeting { ..chaired_by(chair_id), invitation: "link-{number}" })
    seat(edit db, chair_id, meeting_id: "{number}")
  }
}

test "nobody is taken past the limit on meetings" {
  expect broken_rule("bo", db => set_up_meetings(edit db, "bo", 99)) is none
  expect broken_rule("bo", db => set_up_meetings(edit db, "bo", 100))
    == "nobody is taken past the limit on meetings"
}

test "nobody joins while the chair's account is disabled" {
  var tx = saved_state.fake_tx("di", Moment.epoch())
  chair = members.add_account(edit tx, "ann", members.no_password(), database)
  var before = State {}
  before.meetings.insert("sync", chaired_by(chair.id))
  seat(edit before, chair.id)
  var after = copy before
  seat(edit after, "di")
  saved_state.run_rules(before, after, edit tx)
  expect tx.broken_rule is none

  members.disable(edit tx, chair.id, members.allowed_by_app(), database)
  saved_state.run_rules(before, after, edit tx)
  expect tx.broken_rule.map(rule => "{rule.text()}")
    == "nobody joins while the chair's account is disabled"
}

test "the chair isn't handed to a disabled account" {
  var tx = saved_state.fake_tx("ann", Moment.epoch())
  heir = members.add_account(edit tx, "di", members.no_password(), database)
  var before = sample_state()
  seat(edit before, heir.id)
  var after = copy before
  after.meetings.put("sync", chaired_by(heir.id))
  saved_state.run_rules(before, after, edit tx)
  expect tx.broken_rule is none

  members.disable(edit tx, heir.id, members.allowed_by_app(), database)
  saved_state.run_rules(before, after, edit tx)
  expect tx.broken_rule.map(rule => "{rule.text()}")
    == "the chair isn't handed to a disabled account"
}
