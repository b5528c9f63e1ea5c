// Plays generated histories on the server and on the model in model.tests, and compares what each
// person is shown after every step. The proofs take one call at a time, so this is for how calls
// combine.
import calls { Seen }
import test_tabs { BrowserTab, css }
import server/scenarios { Reply, TestClient, kill, start }
import ../share/details { Title }
import ../share/items { Item, Mark, Part }
import ./account { joined, signed_in }
import ./agenda
import ./attendees
import ./counting { Marking }
import ./feedback
import ./helpers {
  add_item, adopting, attendee_id, code_of, create_meeting, editing, items_of, marking, merging,
  renaming,
}
import ./main { play }
import ./marks
import ./meetings
import ./model { Answer, Model, Slot, Who, moved_to_top, names, sit_through }
import ./people { set_account_disabled }
import ./report { Report, Sheet, build }

with scenarios

// ## Taking a step on both

// These are small, so that steps meet and items tie.
type Place = Int where 0 <= it <= 5
type Length = Int where 1 <= it <= 6

// An item's minutes, and each person's mark for it.
type NewItem = (Length, [Mark?; 3])

type Step =
  | mark(Who, Place, Mark?)
  | late_mark(Who, Place, Mark?, overtaken_by: [(Place, Place); 2])
  | add_item(Length, [Mark?; 3])
  | edit_item(Place, Length, is_renamed: Bool)
  | respell_item(Place)
  | remove_item(Place)
  | merge(Place, kept: Place)
  | move_to_top(Place)
  | set_part(Place, Part)
  | add_rule(Place, earlier: Place)
  | drop_rule(Place, earlier: Place)
  | adopt
  | join(Who)
  | leave(Who)
  | remove_person(Who)
  | hand_over(Who)
  | disable_for_a_while(Who)
  | crash

// A meeting on the server, and its model.
data Trial { id: Text, people: List<TestClient>, model: Model = Model {}, steps_taken: Int = 0 }

fn accounts() -> List<TestClient> { names.map(name => joined(name)) }

// Ann sets up a meeting, everyone joins it, and she lists its first items.
fn new_trial(people: [TestClient], first_items: [NewItem]) -> Trial {
  var trial = Trial { id: create_meeting(people[0]), people }
  for who in 0..3 { trial.join(who) }
  for (minutes, choices) in first_items { trial.take_step(:add_item(minutes, choices)) }
  trial
}

fn Trial.take_step(edit self, step: Step) {
  @steps_taken += 1
  match step {
    :add_item(minutes, choices) => @add_item(minutes, choices)
    :adopt => @adopt()
    :join(who) => @join(who)
    :leave(who) => @leave(who)
    :remove_person(who) => if @model.present.has(who) { @remove_person(who) }
    :hand_over(who) => if @model.present.has(who) { @hand_over(who) }
    :disable_for_a_while(who) => @disable_for_a_while(who)
    :crash => {
      kill()
      start([])
    }

    // Each of the rest picks an item.
    _ if @model.slots.is_empty() => {}
    :mark(who, place, mark) => @mark(who, @at(place), mark)
    :late_mark(who, place, mark, merges) => @mark(who, @at(place), mark, overtaken_by: merges)
    :edit_item(place, minutes, is_renamed) => @edit_item(@at(place), minutes, is_renamed)
    :respell_item(place) => @respell_item(@at(place))
    :remove_item(place) => @remove_item(@at(place))
    :merge(place, kept) => @merge(@at(place), @at(kept))
    :move_to_top(place) => @move_to_top(@at(place))
    :set_part(place, part) => @set_part(@at(place), part)
    :add_rule(place, earlier) => @add_rule(@at(place), @at(earlier))
    :drop_rule(place, earlier) => @drop_rule(@at(place), @at(earlier))
  }
}

fn Trial.at(self, place: Place) -> Int { place % @model.slots.size }

fn Trial.chair(self) -> TestClient { @people[@model.chair] }

fn Trial.items(self) -> List<Item> { items_of(@chair(), @id) }

fn Trial.new_title(self) -> Title { Title.of("Item {@steps_taken}") else never }

fn expect_answer(reply: Reply, answer: Answer) {
  match answer {
    :accepted => expect reply.status() == 200
    :refused(reasons) => expect reply.status() == 400 and reasons.has(reply.text_at("message"))
    :not_found => expect reply.status() == 404
  }
}

fn Trial.add_item(edit self, minutes: Length, choices: [Mark?; 3]) {
  title = @new_title()
  add_item(@chair(), @id, title, minutes)
  at = @model.add_item(@steps_taken, title, minutes)
  for who, mark in choices { @mark(who, at, mark) }
}

// The model gets the mark before these merges, and the server gets it after them.
fn Trial.mark(edit self, who: Who, at: Int, mark: Mark?, overtaken_by: [(Place, Place)] = []) {
  call = marking(@id, @items()[at], mark)
  answer = @model.mark(who, at, mark)
  for (place, kept) in overtaken_by { @take_step(:merge(place, kept)) }
  expect_answer(@people[who].post_call(call), answer)
}

fn Trial.edit_item(edit self, at: Int, minutes: Length, is_renamed: Bool) {
  @model.slots[at].minutes = minutes
  if is_renamed { @model.rename(at, @new_title()) }
  _ = @chair().send(editing(@id, @items()[at], @model.slots[at].title, minutes))
}

fn Trial.respell_item(edit self, at: Int) {
  @model.respell(at)
  _ = @chair().send(renaming(@id, @items()[at], @model.slots[at].title))
}

fn Trial.remove_item(edit self, at: Int) {
  @chair().send(Server.agenda.remove(@id, Seen.of(@items()[at])))
  @model.remove_item(at)
}

fn Trial.merge(edit self, at: Int, kept_at: Int) {
  items = @items()
  reply = @chair().post_call(merging(@id, items[at], items[kept_at]))
  expect_answer(reply, @model.merge(at, kept_at))
}

fn Trial.move_to_top(edit self, at: Int) {
  seen = @items().map(item => item.id)
  reply = @chair().post_call(Server.agenda.reorder(@id, seen, moved_to_top(seen, at)))
  expect_answer(reply, @model.move_to_top(at))
}

fn Trial.set_part(edit self, at: Int, part: Part) {
  reply = @chair().post_call(Server.agenda.set_part(@id, @items()[at].id, part))
  expect_answer(reply, @model.set_part(at, part))
}

fn Trial.add_rule(edit self, at: Int, earlier: Int) {
  items = @items()
  reply = @chair().post_call(Server.agenda.add_rule(@id, items[at].id, items[earlier].id))
  expect_answer(reply, @model.add_rule(at, earlier))
}

fn Trial.drop_rule(edit self, at: Int, earlier: Int) {
  items = @items()
  @chair().send(Server.agenda.drop_rule(@id, items[at].id, items[earlier].id))
  @model.drop_rule(at, earlier)
}

fn Trial.adopt(edit self) {
  @chair().send(adopting(@chair(), @id))
  @model.adopt()
}

fn Trial.join(edit self, who: Who) {
  expect @people[who].send(Server.attendees.join(code_of(@chair(), @id))) == @id
  _ = @model.join(who)
}

fn Trial.leave(edit self, who: Who) {
  reply = @people[who].post_call(Server.attendees.leave(@id))
  expect_answer(reply, @model.unseat(who))
}

fn Trial.remove_person(edit self, who: Who) {
  reply = @chair().post_call(Server.attendees.remove(@id, attendee_id(@chair(), @id, names[who])))
  expect_answer(reply, @model.unseat(who))
}

fn Trial.hand_over(edit self, who: Who) {
  @chair().send(Server.attendees.hand_over(@id, attendee_id(@chair(), @id, names[who])))
  @model.chair = who
}

// Meanwhile each of the others tries the link, and looks at the meeting.
fn Trial.disable_for_a_while(edit self, who: Who) {
  code = code_of(@chair(), @id)
  labeled = @model.present.filter(it => it == who).map(it => attendee_id(@chair(), @id, names[it]))
  set_account_disabled(names[who], true)
  for other in 0..3 {
    if other == who { continue }
    reply = @people[other].post_call(Server.attendees.join(code))
    expect_answer(reply, @model.join(other, disabled: who))
    if @model.present.has(other) {
      expect @people[other].send(Server.attendees.disabled(@id)) == labeled
      compare_report(@people[other].send(Server.feedback.results(@id)), @model)
    }
  }

  set_account_disabled(names[who], false)
  @people[who] = signed_in(names[who])
}

// ## Comparing them

fn Trial.compare(self) {
  for who, person in @people {
    listed = person.send(Server.meetings.mine()).filter(it => it.id == @id)
    if not @model.present.has(who) {
      expect listed.is_empty() and person.post_call(Server.feedback.results(@id)).status() == 404
      continue
    }

    report = person.send(Server.feedback.results(@id))
    compare_report(report, @model)
    own_rows = report.people.filter(it => it.is_you)
    expect own_rows.map(it => it.name) == [names[who]] and listed.map(it => it.you) == own_rows
    standing = person.send(Server.marks.mine(@id)).filter(it => it.counts())
    expect standing.map(it => it.mark) == @model.slots.filter_map(slot => slot.marks[who])
  }
}

fn compare_report(report: Report, model: Model) {
  expect report.current.map(it => (it.title, it.minutes))
    == model.slots.map(it => (it.title, it.minutes))
  expect report.suggested.map(it => it.title) == model.suggestion().map(it => it.title)
  for i, item in report.current {
    expect item.part == model.slots[i].part
    expect report.current.map(it => item.comes_after.has(it.id))
      == model.slots.map(it => model.slots[i].waits_for.has(it.number))
  }

  expect report.totals == model.totals() and report.price == model.price()
  expect report.people.sorted_by(it => it.name[..]).map(it => (it.name, it.current, it.suggested))
    == model.present.sorted()
      .map(who => (names[who], sit_through(model.slots, who), sit_through(model.suggestion(), who)))
}

// Each row has to name its item, and quote all that was merged into that and nothing else.
fn compare_rows(tab: BrowserTab, list: Str, slots: [Slot]) {
  for i, slot in slots {
    row = "{list} > :nth-child({i + 1} of .slot)"
    expect tab.texts(css("{row} strong")) == [slot.title]
    label = tab.texts(css("{row} .also-covers")).join("")
    expect label.starts_with("Also covers") == not slot.covers.is_empty()
    expect label.split_text("“").list()[1..].map(it => Text(it.cut_text("”").0)) == slot.covers
  }
}

// ## The histories

type History = List<(Bool, Step)> where 6 <= it.size <= 16

// The same people are in two meetings, so that a step in one could show up in the other.
test "the server agrees with a plain model of two meetings" (
  first_items: [NewItem; 3],
  history: History,
) {
  set_time_limit(5m)
  play(() => {
    people = accounts()
    var trials = [new_trial(people, first_items), new_trial(people, first_items)]
    for (is_in_first, step) in history {
      at = if is_in_first { 0 } else { 1 }
      trials[at].take_step(step)
      trials[1 - at].people = trials[at].people  // Someone may have had to sign in again.
      for trial in trials { trial.compare() }
    }
  })
}

// A generated history is seldom this long in one meeting.
test "someone's marks still fit when they come back to an agenda that has changed" {
  play(() => {
    var trial = new_trial(accounts(), [])
    steps: List<Step> = [
      :add_item(6, [:needed, :useless, :nice]),
      :add_item(2, [:nice, :needed, none]),
      :add_item(3, [:useless, :nice, :needed]),
      :remove_person(1),
      :remove_item(2),
      :add_item(3, [:nice, :useless, :useless]),
      :edit_item(0, 5, false),
      :edit_item(1, 2, true),
      :respell_item(0),
      :adopt,
      :hand_over(2),
      :leave(2),
      :leave(0),
      :crash,
      :disable_for_a_while(2),
      :join(1),
      :move_to_top(2),
      :mark(1, 1, none),
      :join(0),
      :disable_for_a_while(1),
    ]
    for step in steps {
      trial.take_step(step)
      trial.compare()
    }
  })
}

type Rounds = [(Place, Place, Part, Step); 6]

// Rules seldom meet one another in the histories above, so these are thick with them.
test "the server agrees with the model on an agenda with many rules" (
  first_items: [NewItem; 6],
  rounds: Rounds,
) {
  set_time_limit(5m)
  play(() => {
    var trial = new_trial(accounts(), first_items)
    for (a, b, _, _) in rounds { trial.take_step(:add_rule(max(a, b), min(a, b))) }
    for (place, _, part, step) in rounds {
      trial.take_step(:set_part(place, part))
      trial.take_step(step)
      trial.compare()
    }

    for (_, place, _, _) in rounds[..3] {
      trial.take_step(:remove_item(place))
      trial.compare()
    }
  })
}

// Most of these merges are of neighbors, so that few are refused and they pile up.
test "the server agrees with the model as items are merged again and again" (
  first_items: [NewItem; 6],
  rules: [(Place, Place); 3],
  rounds: [(Place, Bool, Who, Mark?, Step); 5],
) {
  set_time_limit(5m)
  play(() => {
    var trial = new_trial(accounts(), first_items)
    for (a, b) in rules { trial.take_step(:add_rule(max(a, b), min(a, b))) }
    for (place, is_first_kept, who, mark, step) in rounds {
      next = (place + 1) % 6
      trial.take_step(if is_first_kept { :merge(next, place) } else { :merge(place, next) })
      trial.compare()
      trial.take_step(:mark(who, place, mark))
      trial.take_step(step)
      trial.compare()
    }
  })
}

// The marked item and its neighbor are merged, either way round, and then any two are.
test "a mark counts the same whether it arrives before or after any merges" (
  first_items: [NewItem; 6],
  rounds: [(Who, Place, Mark?, Bool, (Place, Place)); 3],
) {
  set_time_limit(5m)
  play(() => {
    var trial = new_trial(accounts(), first_items)
    for (who, place, mark, is_kept, second) in rounds {
      next = (place + 1) % 6
      first = if is_kept { (next, place) } else { (place, next) }
      trial.take_step(:late_mark(who, place, mark, [first, second]))
      trial.compare()
    }
  })
}

test "each item that can be marked shows all that the mark would cover, and so do both orders" (
  first_items: [NewItem; 6],
  rounds: [(Place, Place, Step); 4],
  reader: Who,
) with test_tabs {
  set_time_limit(5m)
  play(() => {
    var trial = new_trial(accounts(), first_items)
    for (place, kept_place, step) in rounds {
      trial.take_step(:merge(place, kept_place))
      trial.take_step(step)
    }

    who = trial.model.present[reader % trial.model.present.size]
    tab = trial.people[who].open_tab("/meetings/{trial.id}")
    compare_rows(tab, ".running-order", trial.model.slots)
    tab.click("Leaving times")
    compare_rows(tab, ".orders > :first-child > ol", trial.model.slots)
    compare_rows(tab, ".orders > :last-child > ol", trial.model.suggestion())
  })
}

// With no server to start, this can try hundreds of agendas.
test "a report agrees with the model, whatever waits for what" (
  first_items: [NewItem; 6],
  rules: [(Place, Place); 5],
) {
  var model = Model {}
  for number, (minutes, choices) in first_items {
    earlier =
      rules.filter(((a, b)) => a != b and max(a, b) == number).map(((a, b)) => Int(min(a, b)))
    title = Title.of("Item {number}") else never
    model.slots.push(Slot { number, title, minutes, marks: choices, waits_for: earlier })
  }

  items = model.slots.map(slot => Item {
    id: "{slot.number}",
    title: slot.title,
    minutes: slot.minutes,
    comes_after: slot.waits_for.map(number => "{number}"),
  })

  var sheets = names.map(name => Sheet { person_id: name, name, is_you: false, marks: Map() })
  for slot in model.slots {
    for who, choice in slot.marks {
      if choice is some(mark) {
        sheets[who].marks["{slot.number}"] = Marking { mark, item_title: slot.title }
      }
    }
  }

  compare_report(build(items, sheets), model)
}
