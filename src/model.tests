// A plain model of one meeting. It has no ids, and shares no code with the server. trials.tests
// compares the two.
import ../share/details { Title }
import ../share/items { Mark, Minutes, Part }
import ./report { Totals }
import ./schedule { Stay }

pub const names: List<Text> = ["Ann", "Bo", "Cy"]

pub type Who = Int where 0 <= it <= 2

// `number` is the step that added it, and `waits_for` holds other slots' numbers. `covers` has the
// names of those that were merged into it.
pub data Slot {
  number: Int,
  title: Title,
  minutes: Minutes,
  marks: [Mark?; 3],
  part: Part = :main,
  waits_for: List<Int> = [],
  covers: List<Text> = [],
}

pub data Model { slots: List<Slot> = [], present: List<Who> = [0, 1, 2], chair: Who = 0 }

// ## What it shows

fn Slot.is_needed_by(self, who: Who) -> Bool { @marks[who] != :nice and @marks[who] != :useless }

fn Model.rate(self, group: [Slot]) -> F64 {
  needs = group.sum(slot => @present.count(who => slot.is_needed_by(who)))
  F64(needs) / F64(group.sum(slot => slot.minutes))
}

// Keeps picking the first of the best items that are left.
fn Model.suggestion_without_rules(self) -> List<Slot> {
  var left = copy @slots, picked = List<Slot>()
  while left.find_where(slot => left.all(other => @rate([slot]) >= @rate([other]))) is some(best) {
    picked.push(left.remove(best))
  }

  picked
}

fn is_in_group(slot: Slot, owner: Slot, left: [Slot]) -> Bool {
  slot == owner or left.any(it => owner.waits_for.has(it.number) and is_in_group(slot, it, left))
}

// Keeps picking the first of the best groups that are left in the main part.
pub fn Model.suggestion(self) -> List<Slot> {
  var left = @slots.filter(it => it.part is :main)
  var picked = @slots.filter(it => it.part is :opening)
  while not left.is_empty() {
    groups = left.map(owner => left.filter(slot => is_in_group(slot, owner, left)))
    best = groups.first_where(group => groups.all(other => @rate(group) >= @rate(other)))
      else panic("one is best")
    picked += best
    left.retain(slot => not best.has(slot))
  }

  picked + @slots.filter(it => it.part is :closing)
}

// Gives a message for each rule that the order breaks.
fn complaints(slots: [Slot]) -> List<Text> {
  var found = List<Text>()
  for i, slot in slots {
    for later in slots[i + 1..] {
      is_in_later_part =
        (slot.part, later.part) is (:main, :opening) | (:closing, :opening) | (:closing, :main)
      if is_in_later_part or slot.waits_for.has(later.number) {
        found.push("“{slot.title}” has to come after “{later.title}”.")
      }
    }
  }

  found
}

// Tries every place, from the last to the first.
fn placed_last(others: [Slot], slot: Slot) -> List<Slot>? {
  for at in reverse 0..others.size + 1 {
    tried = others[..at] + [slot] + others[at..]
    if complaints(tried).is_empty() { return tried }
  }

  none
}

// They stay for as long as something that they need is still to come.
pub fn sit_through(slots: [Slot], who: Who) -> Stay {
  var stay = Stay { leaves_at: 0, unneeded: 0 }
  for i, slot in slots {
    if not slots[i..].any(later => later.is_needed_by(who)) { break }
    stay.leaves_at += slot.minutes
    if not slot.is_needed_by(who) { stay.unneeded += slot.minutes }
  }

  stay
}

pub fn Model.totals(self) -> Totals {
  var totals = Totals { nice: 0, useless: 0, current: 0, suggested: 0 }
  for who in @present {
    totals.current += sit_through(@slots, who).unneeded
    totals.suggested += sit_through(@suggestion(), who).unneeded
    for slot in @slots {
      if slot.marks[who] == :nice { totals.nice += slot.minutes }
      if slot.marks[who] == :useless { totals.useless += slot.minutes }
    }
  }

  totals
}

pub fn Model.price(self) -> Int {
  @present.sum(who => sit_through(@suggestion(), who).leaves_at)
    - @present.sum(who => sit_through(@suggestion_without_rules(), who).leaves_at)
}

// ## Changing it

// What the server should say to a change. A refusal may give any one of its reasons.
pub type Answer = accepted | refused(reasons: List<Text>) | not_found

pub fn Model.mark(edit self, who: Who, at: Int, mark: Mark?) -> Answer {
  if not @present.has(who) { return :not_found }
  @slots[at].marks[who] = mark
  :accepted
}

// Returns its position.
pub fn Model.add_item(edit self, number: Int, title: Title, minutes: Minutes) -> Int {
  at = @slots.count(slot => slot.part is not :closing)
  @slots.insert(at, Slot { number, title, minutes, marks: [none, none, none] })
  at
}

// Nobody has said what they think of it under this name.
pub fn Model.rename(edit self, at: Int, title: Title) {
  @slots[at].title = title
  @slots[at].marks = [none, none, none]
}

// It's the same name, so its marks stay.
pub fn Model.respell(edit self, at: Int) {
  edit slot = @slots[at]
  slot.title = Title.of("{slot.title.upper_ascii()} \u{200b}") else panic("a history is short")
}

pub fn Model.remove_item(edit self, at: Int) {
  gone = @slots.remove(at)
  for edit slot in @slots {
    if slot.waits_for.has(gone.number) { slot.waits_for += gone.waits_for }
  }
}

pub fn Model.merge(edit self, at: Int, kept_at: Int) -> Answer {
  if at == kept_at { return :refused(["An item can't be merged into itself."]) }

  (gone, kept_number) = (copy @slots[at], @slots[kept_at].number)
  var slots = copy @slots
  edit kept = slots[kept_at]
  kept.minutes = Minutes.of(kept.minutes + gone.minutes) else panic("a history is short")
  kept.waits_for += gone.waits_for
  kept.covers += [Text(gone.title)] + gone.covers
  for who in 0..3 {
    if gone.is_needed_by(who) and not kept.is_needed_by(who) { kept.marks[who] = none }
  }

  for edit slot in slots {
    slot.waits_for = slot.waits_for
      .map(number => if number == gone.number { kept_number } else { number })
      .filter(number => number != slot.number)
  }

  _ = slots.remove(at)
  reasons = complaints(slots)
  if not reasons.is_empty() {
    return :refused(
      reasons.map(it => "If they're merged, {it} Change the order or the rules first.")
    )
  }

  @slots = slots
  :accepted
}

pub fn moved_to_top<T: Copy + Owned>(all: [T], at: Int) -> List<T> {
  all[at..at + 1] + all[..at] + all[at + 1..]
}

pub fn Model.move_to_top(edit self, at: Int) -> Answer {
  moved = moved_to_top(@slots, at)
  reasons = complaints(moved)
  if not reasons.is_empty() { return :refused(reasons) }
  @slots = moved
  :accepted
}

pub fn Model.set_part(edit self, at: Int, part: Part) -> Answer {
  slot = Slot { ..@slots[at], part }
  others = @slots[..at] + @slots[at + 1..]
  if placed_last(others, slot) is some(moved) {
    if @slots[at].part != part { @slots = moved }
    return :accepted
  }

  // The refusal names one of the item's own "after" rules, either way round.
  ahead = others.filter(it => slot.waits_for.has(it.number) and Int(it.part) > Int(part))
  behind = others.filter(it => it.waits_for.has(slot.number) and Int(it.part) < Int(part))
  :refused(
    ahead.map(it => "“{slot.title}” has to come after “{it.title}”.")
      + behind.map(it => "“{it.title}” has to come after “{slot.title}”.")
  )
}

pub fn Model.add_rule(edit self, at: Int, earlier: Int) -> Answer {
  if earlier >= at {
    return :refused(["Choose an item that's earlier on the agenda."])
  }

  @slots[at].waits_for.push(@slots[earlier].number)
  :accepted
}

pub fn Model.drop_rule(edit self, at: Int, earlier: Int) {
  dropped = @slots[earlier].number
  @slots[at].waits_for.retain(number => number != dropped)
}

pub fn Model.adopt(edit self) { @slots = @suggestion() }

// `disabled` is anyone whose account is disabled at the time.
pub fn Model.join(edit self, who: Who, disabled: Who? = none) -> Answer {
  if disabled == @chair { return :not_found }
  if not @present.has(who) { @present.push(who) }
  :accepted
}

// They leave, or are removed.
pub fn Model.unseat(edit self, who: Who) -> Answer {
  if who == @chair {
    return :refused(["A meeting needs its chair. Hand over to someone else first."])
  }

  if not @present.has(who) { return :not_found }
  @present.retain(other => other != who)
  :accepted
}
