// Plays generated histories on the server and on a plain model, and compares what each person is
// shown after every step. The proofs take one call at a time, so this is for how calls combine.
import calls { Seen }
import test_tabs { BrowserTab, css }
import server/scenarios { Reply, TestClient, kill, start }
import ../share/details { Title }
import ../share/items { Item, Mark, Minutes, Part }
import ./account { joined, signed_in }
import ./agenda
import ./attendees
import ./counting { Marking }
import ./feedback
import ./helpers {
  add_item, adopting, attendee_id, code_of, create_meeting, editing, items_of, marking, merging,
  renaming,
}
import ./main { play }
import ./marks
import ./meetings
import ./people { set_account_disabled }
import ./report { Report, Sheet, Totals, build }
import ./schedule { Stay }

with scenarios

// ## The model, which has no ids and shares no code with the server

const names: List<Text> = ["Ann", "Bo", "Cy"]

// These are small, so that steps meet and items tie.
type Who = Int where 0 <= it <= 2
type Place = Int where 0 <= it <= 5
type Length = Int where 1 <= it <= 6

// `number` is the step that added it, and `waits_for` holds other slots' numbers. `covers` has the
// names of those that were merged into it.
data Slot {
  number: Int,
  title: Title,
  minutes: Minutes,
  marks: [Mark?; 3],
  part: Part = :main,
  waits_for: List<Int> = [],
  covers: List<Text> = [],
}

data Model { slots: List<Slot> = [], present: List<Who> = [0, 1, 2], chair: Who = 0 }

fn Slot.is_needed_by(self, who: Who) -> Bool { @marks[who] != :nice and @marks[who] != :useless }

fn Model.rate(self, group: [Slot]) -> F64 {
  needs = group.sum(slot => @present.count(who => slot.is_needed_by(who)))
  F64(needs) / F64(group.sum(slot => slot.minutes))
}

// Keeps picking the first of the best items that are left.
fn Model.suggestion_without_rules(self) -> List<Slot> {
  var left = copy @slots, picked = List<Slot>()
  while left.find_where(slot => left.all(other => @rate([slot]) >= @rate([other]))) is some(best) {
    picked.push(left.remove(best))
  }

  picked
}

fn is_in_group(slot: Slot, owner: Slot, left: [Slot]) -> Bool {
  slot == owner or left.any(it => owner.waits_for.has(it.number) and is_in_group(slot, it, left))
}

// Keeps picking the first of the best groups that are left in the main part.
fn Model.suggestion(self) -> List<Slot> {
  var left = @slots.filter(it => it.part is :main)
  var picked = @slots.filter(it => it.part is :opening)
  while not left.is_empty() {
    groups = left.map(owner => left.filter(slot => is_in_group(slot, owner, left)))
    best = groups.first_where(group => groups.all(other => @rate(group) >= @rate(other)))
      else panic("one is best")
    picked += best
    left.retain(slot => not best.has(slot))
  }

  picked + @slots.filter(it => it.part is :closing)
}

// Gives a message for each rule that the order breaks.
fn complaints(slots: [Slot]) -> List<Text> {
  var found = List<Text>()
  for i, slot in slots {
    for later in slots[i + 1..] {
      is_in_later_part =
        (slot.part, later.part) is (:main, :opening) | (:closing, :opening) | (:closing, :main)
      if is_in_later_part or slot.waits_for.has(later.number) {
        found.push("“{slot.title}” has to come after “{later.title}”.")
      }
    }
  }

  found
}

// Tries every place, from the last to the first.
fn placed_last(others: [Slot], slot: Slot) -> List<Slot>? {
  for at in reverse 0..others.size + 1 {
    tried = others[..at] + [slot] + others[at..]
    if complaints(tried).is_empty() { return tried }
  }

  none
}

// They stay for as long as something that they need is still to come.
fn sit_through(slots: [Slot], who: Who) -> Stay {
  var stay = Stay { leaves_at: 0, unneeded: 0 }
  for i, slot in slots {
    if not slots[i..].any(later => later.is_needed_by(who)) { break }
    stay.leaves_at += slot.minutes
    if not slot.is_needed_by(who) { stay.unneeded += slot.minutes }
  }

  stay
}

fn Model.totals(self) -> Totals {
  var totals = Totals { nice: 0, useless: 0, current: 0, suggested: 0 }
  for who in @present {
    totals.current += sit_through(@slots, who).unneeded
    totals.suggested += sit_through(@suggestion(), who).unneeded
    for slot in @slots {
      if slot.marks[who] == :nice { totals.nice += slot.minutes }
      if slot.marks[who] == :useless { totals.useless += slot.minutes }
    }
  }

  totals
}

fn Model.price(self) -> Int {
  @present.sum(who => sit_through(@suggestion(), who).leaves_at)
    - @present.sum(who => sit_through(@suggestion_without_rules(), who).leaves_at)
}

// ## Changing it

// What the server should say to a change. A refusal may give any one of its reasons.
type Answer = accepted | refused(reasons: List<Text>) | not_found

fn Model.mark(edit self, who: Who, at: Int, mark: Mark?) -> Answer {
  if not @present.has(who) { return :not_found }
  @slots[at].marks[who] = mark
  :accepted
}

// Returns its position.
fn Model.add_item(edit self, number: Int, title: Title, minutes: Minutes) -> Int {
  at = @slots.count(slot => slot.part is not :closing)
  @slots.insert(at, Slot { number, title, minutes, marks: [none, none, none] })
  at
}

// Nobody has said what they think of it under this name.
fn Model.rename(edit self, at: Int, title: Title) {
  @slots[at].title = title
  @slots[at].marks = [none, none, none]
}

// It's the same name, so its marks stay.
fn Model.respell(edit self, at: Int) {
  edit slot = @slots[at]
  slot.title = Title.of("{slot.title.upper_ascii()} \u{200b}") else panic("a history is short")
}

fn Model.remove_item(edit self, at: Int) {
  gone = @slots.remove(at)
  for edit slot in @slots {
    if slot.waits_for.has(gone.number) { slot.waits_for += gone.waits_for }
  }
}

fn Model.merge(edit self, at: Int, kept_at: Int) -> Answer {
  if at == kept_at { return :refused(["An item can't be merged into itself."]) }

  (gone, kept_number) = (copy @slots[at], @slots[kept_at].number)
  var slots = copy @slots
  edit kept = slots[kept_at]
  kept.minutes = Minutes.of(kept.minutes + gone.minutes) else panic("a history is short")
  kept.waits_for += gone.waits_for
  kept.covers += [Text(gone.title)] + gone.covers
  for who in 0..3 {
    if gone.is_needed_by(who) and not kept.is_needed_by(who) { kept.marks[who] = none }
  }

  for edit slot in slots {
    slot.waits_for = slot.waits_for
      .map(number => if number == gone.number { kept_number } else { number })
      .filter(number => number != slot.number)
  }

  _ = slots.remove(at)
  reasons = complaints(slots)
  if not reasons.is_empty() {
    return :refused(
      reasons.map(it => "If they're merged, {it} Change the order or the rules first.")
    )
  }

  @slots = slots
  :accepted
}

fn moved_to_top<T: Copy + Owned>(all: [T], at: Int) -> List<T> {
  all[at..at + 1] + all[..at] + all[at + 1..]
}

fn Model.move_to_top(edit self, at: Int) -> Answer {
  moved = moved_to_top(@slots, at)
  reasons = complaints(moved)
  if not reasons.is_empty() { return :refused(reasons) }
  @slots = moved
  :accepted
}

fn Model.set_part(edit self, at: Int, part: Part) -> Answer {
  slot = Slot { ..@slots[at], part }
  others = @slots[..at] + @slots[at + 1..]
  if placed_last(others, slot) is some(moved) {
    if @slots[at].part != part { @slots = moved }
    return :accepted
  }

  // The refusal names one of the item's own "after" rules, either way round.
  ahead = others.filter(it => slot.waits_for.has(it.number) and Int(it.part) > Int(part))
  behind = others.filter(it => it.waits_for.has(slot.number) and Int(it.part) < Int(part))
  :refused(
    ahead.map(it => "“{slot.title}” has to come after “{it.title}”.")
      + behind.map(it => "“{it.title}” has to come after “{slot.title}”.")
  )
}

fn Model.add_rule(edit self, at: Int, earlier: Int) -> Answer {
  if earlier >= at {
    return :refused(["Choose an item that's earlier on the agenda."])
  }

  @slots[at].waits_for.push(@slots[earlier].number)
  :accepted
}

fn Model.drop_rule(edit self, at: Int, earlier: Int) {
  dropped = @slots[earlier].number
  @slots[at].waits_for.retain(number => number != dropped)
}

fn Model.adopt(edit self) { @slots = @suggestion() }

// `disabled` is anyone whose account is disabled at the time.
fn Model.join(edit self, who: Who, disabled: Who? = none) -> Answer {
  if disabled == @chair { return :not_found }
  if not @present.has(who) { @present.push(who) }
  :accepted
}

// They leave, or are removed.
fn Model.unseat(edit self, who: Who) -> Answer {
  if who == @chair {
    return :refused(["A meeting needs its chair. Hand over to someone else first."])
  }

  if not @present.has(who) { return :not_found }
  @present.retain(other => other != who)
  :accepted
}

// ## Taking a step on both

type Step =
  | mark(Who, Place, Mark?)
  | late_mark(Who, Place, Mark?, overtaken_by: [(Place, Place); 2])
  | add_item(Length, [Mark?; 3])
  | edit_item(Place, Length, is_renamed: Bool)
  | respell_item(Place)
  | remove_item(Place)
  | merge(Place, kept: Place)
  | move_to_top(Place)
  | set_part(Place, Part)
  | add_rule(Place, earlier: Place)
  | drop_rule(Place, earlier: Place)
  | adopt
  | join(Who)
  | leave(Who)
  | remove_person(Who)
  | hand_over(Who)
  | disable_for_a_while(Who)
  | crash

// A meeting on the server, and its model.
data Trial { id: Text, people: List<TestClient>, model: Model = Model {}, steps_taken: Int = 0 }

fn new_trial(people: [TestClient]) -> Trial {
  id = create_meeting(people[0])
  for person in people {
    _ = person.send(Server.attendees.join(code_of(people[0], id)))
  }

  Trial { id, people }
}

fn Trial.take_step(edit self, step: Step) {
  @steps_taken += 1
  match step {
    :add_item(minutes, choices) => @add_item(minutes, choices)
    :adopt => @adopt()
    :join(who) => @join(who)
    :leave(who) => @leave(who)
    :remove_person(who) => if @model.present.has(who) { @remove_person(who) }
    :hand_over(who) => if @model.present.has(who) { @hand_over(who) }
    :disable_for_a_while(who) => @disable_for_a_while(who)
    :crash => {
      kill()
      start([])
    }

    // Each of the rest picks an item.
    _ if @model.slots.is_empty() => {}
    :mark(who, place, mark) => @mark(who, @at(place), mark)
    :late_mark(who, place, mark, merges) => @mark(who, @at(place), mark, overtaken_by: merges)
    :edit_item(place, minutes, is_renamed) => @edit_item(@at(place), minutes, is_renamed)
    :respell_item(place) => @respell_item(@at(place))
    :remove_item(place) => @remove_item(@at(place))
    :merge(place, kept) => @merge(@at(place), @at(kept))
    :move_to_top(place) => @move_to_top(@at(place))
    :set_part(place, part) => @set_part(@at(place), part)
    :add_rule(place, earlier) => @add_rule(@at(place), @at(earlier))
    :drop_rule(place, earlier) => @drop_rule(@at(place), @at(earlier))
  }
}

fn Trial.at(self, place: Place) -> Int { place % @model.slots.size }

fn Trial.chair(self) -> TestClient { @people[@model.chair] }

fn Trial.items(self) -> List<Item> { items_of(@chair(), @id) }

fn Trial.new_title(self) -> Title { Title.of("Item {@steps_taken}") else never }

fn expect_answer(reply: Reply, answer: Answer) {
  match answer {
    :accepted => expect reply.status() == 200
    :refused(reasons) => expect reply.status() == 400 and reasons.has(reply.text_at("message"))
    :not_found => expect reply.status() == 404
  }
}

fn Trial.add_item(edit self, minutes: Length, choices: [Mark?; 3]) {
  title = @new_title()
  add_item(@chair(), @id, title, minutes)
  at = @model.add_item(@steps_taken, title, minutes)
  for who, mark in choices { @mark(who, at, mark) }
}

// The model gets the mark before these merges, and the server gets it after them.
fn Trial.mark(edit self, who: Who, at: Int, mark: Mark?, overtaken_by: [(Place, Place)] = []) {
  call = marking(@id, @items()[at], mark)
  answer = @model.mark(who, at, mark)
  for (place, kept) in overtaken_by { @take_step(:merge(place, kept)) }
  expect_answer(@people[who].post_call(call), answer)
}

fn Trial.edit_item(edit self, at: Int, minutes: Length, is_renamed: Bool) {
  @model.slots[at].minutes = minutes
  if is_renamed { @model.rename(at, @new_title()) }
  _ = @chair().send(editing(@id, @items()[at], @model.slots[at].title, minutes))
}

fn Trial.respell_item(edit self, at: Int) {
  @model.respell(at)
  _ = @chair().send(renaming(@id, @items()[at], @model.slots[at].title))
}

fn Trial.remove_item(edit self, at: Int) {
  @chair().send(Server.agenda.remove(@id, Seen.of(@items()[at])))
  @model.remove_item(at)
}

fn Trial.merge(edit self, at: Int, kept_at: Int) {
  items = @items()
  reply = @chair().post_call(merging(@id, items[at], items[kept_at]))
  expect_answer(reply, @model.merge(at, kept_at))
}

fn Trial.move_to_top(edit self, at: Int) {
  seen = @items().map(item => item.id)
  reply = @chair().post_call(Server.agenda.reorder(@id, seen, moved_to_top(seen, at)))
  expect_answer(reply, @model.move_to_top(at))
}

fn Trial.set_part(edit self, at: Int, part: Part) {
  reply = @chair().post_call(Server.agenda.set_part(@id, @items()[at].id, part))
  expect_answer(reply, @model.set_part(at, part))
}

fn Trial.add_rule(edit self, at: Int, earlier: Int) {
  items = @items()
  reply = @chair().post_call(Server.agenda.add_rule(@id, items[at].id, items[earlier].id))
  expect_answer(reply, @model.add_rule(at, earlier))
}

fn Trial.drop_rule(edit self, at: Int, earlier: Int) {
  items = @items()
  @chair().send(Server.agenda.drop_rule(@id, items[at].id, items[earlier].id))
  @model.drop_rule(at, earlier)
}

fn Trial.adopt(edit self) {
  @chair().send(adopting(@chair(), @id))
  @model.adopt()
}

fn Trial.join(edit self, who: Who) {
  expect @people[who].send(Server.attendees.join(code_of(@chair(), @id))) == @id
  _ = @model.join(who)
}

fn Trial.leave(edit self, who: Who) {
  reply = @people[who].post_call(Server.attendees.leave(@id))
  expect_answer(reply, @model.unseat(who))
}

fn Trial.remove_person(edit self, who: Who) {
  reply = @chair().post_call(Server.attendees.remove(@id, attendee_id(@chair(), @id, names[who])))
  expect_answer(reply, @model.unseat(who))
}

fn Trial.hand_over(edit self, who: Who) {
  @chair().send(Server.attendees.hand_over(@id, attendee_id(@chair(), @id, names[who])))
  @model.chair = who
}

// Meanwhile each of the others tries the link, and looks at the meeting.
fn Trial.disable_for_a_while(edit self, who: Who) {
  code = code_of(@chair(), @id)
  labeled = @model.present.filter(it => it == who).map(it => attendee_id(@chair(), @id, names[it]))
  set_account_disabled(names[who], true)
  for other in 0..3 {
    if other == who { continue }
    reply = @people[other].post_call(Server.attendees.join(code))
    expect_answer(reply, @model.join(other, disabled: who))
    if @model.present.has(other) {
      expect @people[other].send(Server.attendees.disabled(@id)) == labeled
      @model.compare(@people[other].send(Server.feedback.results(@id)))
    }
  }

  set_account_disabled(names[who], false)
  @people[who] = signed_in(names[who])
}

// ## Comparing them

fn Trial.compare(self) {
  for who, person in @people {
    listed = person.send(Server.meetings.mine()).filter(it => it.id == @id)
    if not @model.present.has(who) {
      expect listed.is_empty() and person.post_call(Server.feedback.results(@id)).status() == 404
      continue
    }

    report = person.send(Server.feedback.results(@id))
    @model.compare(report)
    own_rows = report.people.filter(it => it.is_you)
    expect own_rows.map(it => it.name) == [names[who]] and listed.map(it => it.you) == own_rows
    standing = person.send(Server.marks.mine(@id)).filter(it => it.counts())
    expect standing.map(it => it.mark) == @model.slots.filter_map(slot => slot.marks[who])
  }
}

fn Model.compare(self, report: Report) {
  expect report.current.map(it => (it.title, it.minutes))
    == @slots.map(it => (it.title, it.minutes))
  expect report.suggested.map(it => it.title) == @suggestion().map(it => it.title)
  for i, item in report.current {
    expect item.part == @slots[i].part
    expect report.current.map(it => item.comes_after.has(it.id))
      == @slots.map(it => @slots[i].waits_for.has(it.number))
  }

  expect report.totals == @totals() and report.price == @price()
  expect report.people.sorted_by(it => it.name[..]).map(it => (it.name, it.current, it.suggested))
    == @present.sorted()
      .map(who => (names[who], sit_through(@slots, who), sit_through(@suggestion(), who)))
}

type Opening = [(Length, [Mark?; 3]); 3]
type History = List<(Bool, Step)> where 6 <= it.size <= 16

// The same people are in two meetings, so that a step in one could show up in the other.
test "the server agrees with a plain model of two meetings" (opening: Opening, history: History) {
  set_time_limit(5m)
  play(() => {
    people = names.map(name => joined(name))
    var trials = [new_trial(people), new_trial(people)]
    for edit trial in trials {
      for (minutes, choices) in opening { trial.take_step(:add_item(minutes, choices)) }
    }

    for (is_in_first, step) in history {
      at = if is_in_first { 0 } else { 1 }
      trials[at].take_step(step)
      trials[1 - at].people = trials[at].people  // Someone may have had to sign in again.
      for trial in trials { trial.compare() }
    }
  })
}

// A generated history is seldom this long in one meeting.
test "someone's marks still fit when they come back to an agenda that has changed" {
  play(() => {
    var trial = new_trial(names.map(name => joined(name)))
    steps: List<Step> = [
      :add_item(6, [:needed, :useless, :nice]),
      :add_item(2, [:nice, :needed, none]),
      :add_item(3, [:useless, :nice, :needed]),
      :remove_person(1),
      :remove_item(2),
      :add_item(3, [:nice, :useless, :useless]),
      :edit_item(0, 5, false),
      :edit_item(1, 2, true),
      :respell_item(0),
      :adopt,
      :hand_over(2),
      :leave(2),
      :leave(0),
      :crash,
      :disable_for_a_while(2),
      :join(1),
      :move_to_top(2),
      :mark(1, 1, none),
      :join(0),
      :disable_for_a_while(1),
    ]
    for step in steps {
      trial.take_step(step)
      trial.compare()
    }
  })
}

type FullOpening = [(Length, [Mark?; 3]); 6]
type Rounds = [(Place, Place, Part, Step); 6]

// Rules seldom meet one another in the histories above, so these are thick with them.
test "the server agrees with the model on an agenda with many rules" (
  opening: FullOpening,
  rounds: Rounds,
) {
  set_time_limit(5m)
  play(() => {
    var trial = new_trial(names.map(name => joined(name)))
    for (minutes, choices) in opening { trial.take_step(:add_item(minutes, choices)) }
    for (a, b, _, _) in rounds { trial.take_step(:add_rule(max(a, b), min(a, b))) }
    for (place, _, part, step) in rounds {
      trial.take_step(:set_part(place, part))
      trial.take_step(step)
      trial.compare()
    }

    for (_, place, _, _) in rounds[..3] {
      trial.take_step(:remove_item(place))
      trial.compare()
    }
  })
}

// Most of these merges are of neighbors, so that few are refused and they pile up.
test "the server agrees with the model as items are merged again and again" (
  opening: FullOpening,
  rules: [(Place, Place); 3],
  rounds: [(Place, Bool, Who, Mark?, Step); 5],
) {
  set_time_limit(5m)
  play(() => {
    var trial = new_trial(names.map(name => joined(name)))
    for (minutes, choices) in opening { trial.take_step(:add_item(minutes, choices)) }
    for (a, b) in rules { trial.take_step(:add_rule(max(a, b), min(a, b))) }
    for (place, is_first_kept, who, mark, step) in rounds {
      next = (place + 1) % 6
      trial.take_step(if is_first_kept { :merge(next, place) } else { :merge(place, next) })
      trial.compare()
      trial.take_step(:mark(who, place, mark))
      trial.take_step(step)
      trial.compare()
    }
  })
}

// The marked item and its neighbor are merged, either way round, and then any two are.
test "a mark counts the same whether it arrives before or after any merges" (
  opening: FullOpening,
  rounds: [(Who, Place, Mark?, Bool, (Place, Place)); 3],
) {
  set_time_limit(5m)
  play(() => {
    var trial = new_trial(names.map(name => joined(name)))
    for (minutes, choices) in opening { trial.take_step(:add_item(minutes, choices)) }
    for (who, place, mark, is_kept, second) in rounds {
      next = (place + 1) % 6
      first = if is_kept { (next, place) } else { (place, next) }
      trial.take_step(:late_mark(who, place, mark, [first, second]))
      trial.compare()
    }
  })
}

// Each row has to name its item, and quote all that was merged into that and nothing else.
fn compare_rows(tab: BrowserTab, list: Str, slots: [Slot]) {
  for i, slot in slots {
    row = "{list} > :nth-child({i + 1} of .slot)"
    expect tab.texts(css("{row} strong")) == [slot.title]
    label = tab.texts(css("{row} .also-covers")).join("")
    expect label.starts_with("Also covers") == not slot.covers.is_empty()
    expect label.split_text("“").list()[1..].map(it => Text(it.cut_text("”").0)) == slot.covers
  }
}

test "each item that can be marked shows all that the mark would cover, and so do both orders" (
  opening: FullOpening,
  rounds: [(Place, Place, Step); 4],
  reader: Who,
) with test_tabs {
  set_time_limit(5m)
  play(() => {
    var trial = new_trial(names.map(name => joined(name)))
    for (minutes, choices) in opening { trial.take_step(:add_item(minutes, choices)) }
    for (place, kept_place, step) in rounds {
      trial.take_step(:merge(place, kept_place))
      trial.take_step(step)
    }

    who = trial.model.present[reader % trial.model.present.size]
    tab = trial.people[who].open_tab("/meetings/{trial.id}")
    compare_rows(tab, ".running-order", trial.model.slots)
    tab.click("Leaving times")
    compare_rows(tab, ".orders > :first-child > ol", trial.model.slots)
    compare_rows(tab, ".orders > :last-child > ol", trial.model.suggestion())
  })
}

// With no server to start, this can try hundreds of agendas.
test "a report agrees with the model, whatever waits for what" (
  opening: FullOpening,
  rules: [(Place, Place); 5],
) {
  var model = Model {}
  for number, (minutes, choices) in opening {
    earlier =
      rules.filter(((a, b)) => a != b and max(a, b) == number).map(((a, b)) => Int(min(a, b)))
    title = Title.of("Item {number}") else never
    model.slots.push(Slot { number, title, minutes, marks: choices, waits_for: earlier })
  }

  items = model.slots.map(slot => Item {
    id: "{slot.number}",
    title: slot.title,
    minutes: slot.minutes,
    comes_after: slot.waits_for.map(number => "{number}"),
  })

  var sheets = names.map(name => Sheet { person_id: name, name, is_you: false, marks: Map() })
  for slot in model.slots {
    for who, choice in slot.marks {
      if choice is some(mark) {
        sheets[who].marks["{slot.number}"] = Marking { mark, item_title: slot.title }
      }
    }
  }

  model.compare(build(items, sheets))
}
