// Plays generated histories on the server and on a plain model, and compares what each person is
// shown after every step. The proofs take one call at a time, so this is for how calls combine.
import calls { Edit, Seen }
import server/scenarios { TestClient, kill, start }
import ../share/details { Title }
import ../share/items { Mark, Minutes }
import ./account { joined, signed_in }
import ./agenda { Topic }
import ./attendees
import ./feedback
import ./helpers { add_item, adopting, code_of, create_meeting, id_of, items_of, marking, renaming }
import ./main { play }
import ./marks
import ./meetings
import ./people { set_account_disabled }
import ./report { Report, Totals }
import ./schedule { Stay }

with scenarios

// ## The model, which has no ids and shares no code with the server

const names: List<Text> = ["Ann", "Bo", "Cy"]

// These are small, so that steps meet and items tie.
type Who = Int where 0 <= it <= 2
type Place = Int where 0 <= it <= 5
type Length = Int where 1 <= it <= 6

data Slot { title: Title, minutes: Minutes, marks: [Mark?; 3] }
data Model { slots: List<Slot> = [], present: List<Who> = [0, 1, 2], chair: Who = 0 }

fn Slot.is_needed_by(self, who: Who) -> Bool { @marks[who] != :nice and @marks[who] != :useless }

fn Model.rate(self, slot: Slot) -> F64 {
  F64(@present.count(who => slot.is_needed_by(who))) / F64(slot.minutes)
}

// Keeps picking the first of the best items that are left.
fn Model.suggestion(self) -> List<Slot> {
  var left = copy @slots, picked = List<Slot>()
  while left.find_where(slot => left.all(other => @rate(slot) >= @rate(other))) is some(best) {
    picked.push(left.remove(best))
  }

  picked
}

// They stay for as long as something that they need is still to come.
fn sit_through(slots: [Slot], who: Who) -> Stay {
  var stay = Stay { leaves_at: 0, unneeded: 0 }
  for i, slot in slots {
    if not slots[i..].any(later => later.is_needed_by(who)) { break }
    stay.leaves_at += slot.minutes
    if not slot.is_needed_by(who) { stay.unneeded += slot.minutes }
  }

  stay
}

fn Model.totals(self) -> Totals {
  var totals = Totals { nice: 0, useless: 0, current: 0, suggested: 0 }
  for who in @present {
    totals.current += sit_through(@slots, who).unneeded
    totals.suggested += sit_through(@suggestion(), who).unneeded
    for slot in @slots {
      if slot.marks[who] == :nice { totals.nice += slot.minutes }
      if slot.marks[who] == :useless { totals.useless += slot.minutes }
    }
  }

  totals
}

// ## Taking a step on both

type Step =
  | mark(Who, Place, Mark?)
  | add_item(Length, [Mark?; 3])
  | edit_item(Place, Length, is_renamed: Bool)
  | respell_item(Place)
  | remove_item(Place)
  | move_to_top(Place)
  | adopt
  | join(Who)
  | leave(Who)
  | remove_person(Who)
  | hand_over(Who)
  | disable_for_a_while(Who)
  | crash

// A meeting on the server, and its model.
data Trial { id: Text, people: List<TestClient>, model: Model = Model {}, steps_taken: Int = 0 }

fn new_trial(people: [TestClient]) -> Trial {
  id = create_meeting(people[0])
  for person in people {
    _ = person.send(Server.attendees.join(code_of(people[0], id)))
  }

  Trial { id, people }
}

fn Trial.take_step(edit self, step: Step) {
  @steps_taken += 1
  (id, chair) = (copy @id, copy @people[@model.chair])
  items = items_of(chair, id)
  title = Title.of("Item {@steps_taken}") else never
  match step {
    :mark(_, _, _) | :edit_item(_, _, _) | :respell_item(_) | :remove_item(_) | :move_to_top(_)
      if items.is_empty() => {}
    :mark(who, place, mark) => @mark(who, place % items.size, mark)
    :add_item(minutes, choices) => {
      add_item(chair, id, title, minutes)
      @model.slots.push(Slot { title, minutes, marks: [none, none, none] })
      for who, mark in choices { @mark(who, items.size, mark) }
    }
    :edit_item(place, minutes, is_renamed) => {
      edit slot = @model.slots[place % items.size]
      slot.minutes = minutes

      // Nobody has said what they think of it under this name.
      if is_renamed { slot = Slot { title, minutes, marks: [none, none, none] } }

      item = items[place % items.size]
      seen = Topic { title: item.title, minutes: item.minutes }
      change = Edit.of(seen, Topic { title: slot.title, minutes })
      _ = chair.send(Server.agenda.update(id, item.id, change))
    }
    :respell_item(place) => {
      // It's the same name, so its marks stay.
      edit slot = @model.slots[place % items.size]
      slot.title = Title.of("{slot.title.upper_ascii()} \u{200b}") else panic("a history is short")
      _ = chair.send(renaming(id, items[place % items.size], slot.title))
    }
    :remove_item(place) => {
      chair.send(Server.agenda.remove(id, Seen.of(items[place % items.size])))
      _ = @model.slots.remove(place % items.size)
    }
    :move_to_top(place) => {
      seen = items.map(item => item.id)
      chair.send(Server.agenda.reorder(id, seen, moved_to_top(seen, place % items.size)))
      @model.slots = moved_to_top(@model.slots, place % items.size)
    }
    :adopt => {
      chair.send(adopting(chair, id))
      @model.slots = @model.suggestion()
    }
    :join(who) => {
      expect @people[who].send(Server.attendees.join(code_of(chair, id))) == id
      if not @model.present.has(who) { @model.present.push(who) }
    }
    :leave(who) => @unseat(who, @people[who].post_call(Server.attendees.leave(id)).status())
    :remove_person(who) => if @model.present.has(who) {
      removal = Server.attendees.remove(id, id_of(chair, id, names[who]))
      @unseat(who, chair.post_call(removal).status())
    }
    :hand_over(who) => if @model.present.has(who) {
      chair.send(Server.attendees.hand_over(id, id_of(chair, id, names[who])))
      @model.chair = who
    }
    :disable_for_a_while(who) => @disable_for_a_while(who)
    :crash => {
      kill()
      start([])
    }
  }
}

fn moved_to_top<T: Copy + Owned>(all: [T], at: Int) -> List<T> {
  all[at..at + 1] + all[..at] + all[at + 1..]
}

fn Trial.mark(edit self, who: Who, at: Int, mark: Mark?) {
  item = items_of(@people[@model.chair], @id)[at]
  status = @people[who].post_call(marking(@id, item, mark)).status()
  expect status == if @model.present.has(who) { 200 } else { 404 }
  if status == 200 { @model.slots[at].marks[who] = mark }
}

fn Trial.unseat(edit self, who: Who, status: Int) {
  expect status
    == if who == @model.chair { 400 } else if @model.present.has(who) { 200 } else { 404 }
  if status == 200 { @model.present.retain(other => other != who) }
}

// Meanwhile each of the others tries the link, and looks at the meeting.
fn Trial.disable_for_a_while(edit self, who: Who) {
  chair = copy @people[@model.chair]
  code = code_of(chair, @id)
  labeled = @model.present.filter(it => it == who).map(it => id_of(chair, @id, names[it]))
  set_account_disabled(names[who], true)
  for other in 0..3 {
    if other == who { continue }
    status = @people[other].post_call(Server.attendees.join(code)).status()
    expect status == if who == @model.chair { 404 } else { 200 }
    if status == 200 and not @model.present.has(other) { @model.present.push(other) }
    if @model.present.has(other) {
      expect @people[other].send(Server.attendees.disabled(@id)) == labeled
      @model.compare(@people[other].send(Server.feedback.results(@id)))
    }
  }

  set_account_disabled(names[who], false)
  @people[who] = signed_in(names[who])
}

// ## Comparing them

fn Trial.compare(self) {
  for who, person in @people {
    listed = person.send(Server.meetings.mine()).filter(it => it.id == @id)
    if not @model.present.has(who) {
      expect listed.is_empty() and person.post_call(Server.feedback.results(@id)).status() == 404
      continue
    }

    report = person.send(Server.feedback.results(@id))
    @model.compare(report)
    own_rows = report.people.filter(it => it.is_you)
    expect own_rows.map(it => it.name) == [names[who]] and listed.map(it => it.you) == own_rows
    standing = person.send(Server.marks.mine(@id)).filter(it => it.former_title is none)
    expect standing.map(it => it.mark) == @model.slots.filter_map(slot => slot.marks[who])
  }
}

fn Model.compare(self, report: Report) {
  expect report.current.map(it => (it.title, it.minutes))
    == @slots.map(it => (it.title, it.minutes))
  expect report.suggested.map(it => it.title) == @suggestion().map(it => it.title)
  expect report.totals == @totals()
  expect report.people.sorted_by(it => it.name[..]).map(it => (it.name, it.current, it.suggested))
    == @present.sorted()
      .map(who => (names[who], sit_through(@slots, who), sit_through(@suggestion(), who)))
}

type Opening = [(Length, [Mark?; 3]); 3]
type History = List<(Bool, Step)> where 6 <= it.size <= 16

// The same people are in two meetings, so that a step in one could show up in the other.
test "the server agrees with a plain model of two meetings" (opening: Opening, history: History) {
  set_time_limit(5m)
  play(() => {
    people = names.map(name => joined(name))
    var trials = [new_trial(people), new_trial(people)]
    for edit trial in trials {
      for (minutes, choices) in opening { trial.take_step(:add_item(minutes, choices)) }
    }

    for (is_in_first, step) in history {
      at = if is_in_first { 0 } else { 1 }
      trials[at].take_step(step)
      trials[1 - at].people = trials[at].people  // Someone may have had to sign in again.
      for trial in trials { trial.compare() }
    }
  })
}

// A generated history is seldom this long in one meeting.
test "someone's marks still fit when they come back to an agenda that has changed" {
  play(() => {
    var trial = new_trial(names.map(name => joined(name)))
    steps: List<Step> = [
      :add_item(6, [:needed, :useless, :nice]),
      :add_item(2, [:nice, :needed, none]),
      :add_item(3, [:useless, :nice, :needed]),
      :remove_person(1),
      :remove_item(2),
      :add_item(3, [:nice, :useless, :useless]),
      :edit_item(0, 5, false),
      :edit_item(1, 2, true),
      :respell_item(0),
      :adopt,
      :hand_over(2),
      :leave(2),
      :leave(0),
      :crash,
      :disable_for_a_while(2),
      :join(1),
      :move_to_top(2),
      :mark(1, 1, none),
      :join(0),
      :disable_for_a_while(1),
    ]
    for step in steps {
      trial.take_step(step)
      trial.compare()
    }
  })
}
