// The arithmetic of an agenda: when someone can leave, and which order to suggest. Times are in
// minutes from the start of the meeting.
import ../share/items { Item, has_rules }
import ./counting { CountedMarks, Marks, is_waived, saved_of }
import ./groups
import ./placement { is_free_of_rules, items_in, keeps_rules }

pub spec fn end_of(order: [Item], position: Int) -> Int {
  order[..position + 1].sum(item => item.minutes)
}

// Someone who leaves at this minute hears the whole of every item that they haven't waived.
pub spec fn misses_nothing(order: [Item], marks: Marks, minute: Int) -> Bool {
  every i in 0..order.size { is_waived(order[i], marks) or end_of(order, i) <= minute }
}

// Nobody is kept past the last item that they need.
pub spec fn is_not_kept(order: [Item], marks: Marks, minute: Int) -> Bool {
  minute == 0 or any i in 0..order.size {
    not is_waived(order[i], marks) and end_of(order, i) == minute
  }
}

pub spec fn is_leaving_time(order: [Item], marks: Marks, minute: Int) -> Bool {
  misses_nothing(order, marks, minute) and is_not_kept(order, marks, minute)
}

// The one minute that fits.
pub spec fn leaving_time(order: [Item], marks: Marks) -> Int {
  claim is_leaving_time(order, marks, result)

  last = order.find_last_where(item => not is_waived(item, marks)) else return 0
  end_of(order, last)
}

pub fn leaving_minute(order: [Item], marks: CountedMarks) -> Int {
  claim is_leaving_time(order, marks.saved, result)
  claim result == leaving_time(order, marks.saved)

  var elapsed = 0, leaving = 0
  for item in order {
    elapsed += item.minutes
    if marks.needs(item) { leaving = elapsed }
  }

  leaving
}

// How long someone has to stay, and how much of that goes on items that they don't need.
pub data Stay { leaves_at: Int, unneeded: Int }

// The minutes of waived items that someone sits through, if they leave at this minute.
pub spec fn minutes_waiting(order: [Item], marks: Marks, minute: Int) -> Int {
  last = order.last() else return 0
  is_sat_through = is_waived(last, marks) and end_of(order, order.size - 1) <= minute
  earlier = minutes_waiting(order[..order.size - 1], marks, minute)
  if is_sat_through { earlier + last.minutes } else { earlier }
}

pub spec fn minutes_needed(order: [Item], marks: Marks) -> Int {
  order.sum(item => if is_waived(item, marks) { 0 } else { item.minutes })
}

// Each minute of a stay goes on an item that's needed, or else on one that's sat through.
proof fn stay_adds_up(order: [Item], marks: Marks, minute: Int) {
  spec whole = order.sum(item => item.minutes)

  require minute >= whole or is_leaving_time(order, marks, minute)

  claim min(minute, whole) == minutes_needed(order, marks) + minutes_waiting(order, marks, minute)

  if order.is_empty() { return }
  earlier = order[..order.size - 1]
  stay_adds_up(earlier, marks, minute)
}

pub fn stay(order: [Item], marks: CountedMarks) -> Stay {
  claim is_leaving_time(order, marks.saved, result.leaves_at)
  claim result.unneeded == minutes_waiting(order, marks.saved, result.leaves_at)
  claim result.leaves_at == result.unneeded + minutes_needed(order, marks.saved)

  leaves_at = leaving_minute(order, marks)
  proof stay_adds_up(order, marks.saved, leaves_at)
  needed = order.sum(item => if marks.needs(item) { item.minutes } else { 0 })
  Stay { leaves_at, unneeded: leaves_at - needed }
}

// An item, and how many people need it.
data Demand { item: Item, people: Size }

// This multiplies across, since dividing would round two different rates to the same one.
fn Demand.outranks(self, other: Demand) -> Bool {
  i128(@people) * other.item.minutes > i128(other.people) * @item.minutes
}

// Sorting needs to know that ranks can't go round in a circle.
proof fn ranks_agree(a: Demand, b: Demand, c: Demand) {
  claim if a.outranks(c) { a.outranks(b) or b.outranks(c) }
}

pub spec fn is_most_needed_first(order: [Item], everyone: [Marks]) -> Bool {
  every i in 1..order.size {
    everyone.count(marks => not is_waived(order[i - 1], marks)) * order[i].minutes
      >= everyone.count(marks => not is_waived(order[i], marks)) * order[i - 1].minutes
  }
}

// Of two items that are equally needed per minute, the one that came first still does.
pub spec fn leaves_ties_alone(suggested: [Item], current: [Item], everyone: [Marks]) -> Bool {
  every j in 0..suggested.size {
    every i in 0..j {
      if everyone.count(marks => not is_waived(suggested[i], marks)) * suggested[j].minutes
          == everyone.count(marks => not is_waived(suggested[j], marks)) * suggested[i].minutes {
        appears_before(current, suggested[i], suggested[j])
      }
    }
  }
}

// Only one order fits this. It takes no notice of placement rules.
pub spec fn is_order_without_rules(sorted: [Item], current: [Item], everyone: [Marks]) -> Bool {
  is_permutation(sorted, current)
    and is_most_needed_first(sorted, everyone)
    and leaves_ties_alone(sorted, current, everyone)
}

// Where there are rules, this doesn't say which of the main part's allowed orders is chosen.
pub spec fn is_sound_suggestion(suggested: [Item], current: [Item], everyone: [Marks]) -> Bool {
  opaque

  (if keeps_rules(current) { keeps_rules(suggested) })
    and items_in(suggested, :opening) == items_in(current, :opening)
    and items_in(suggested, :closing) == items_in(current, :closing)
    and (if is_free_of_rules(current) { is_order_without_rules(suggested, current, everyone) })
}

pub fn suggested_order(order: [Item], everyone: [CountedMarks]) -> List<Item> {
  claim is_permutation(result, order)
  claim is_sound_suggestion(result, order, saved_of(everyone))

  // Each group would be one item, so a sort gives the same order sooner.
  if not order.any(has_rules) { return order_without_rules(order, everyone) }

  main_part = groups.best_first(
    order.filter(item => item.part == :main),
    item => everyone.count(marks => marks.needs(item)),
  )

  proof placement.filter_keeps_rules(order, item => item.part == :main)
  proof placement.parts_fit_together(order, main_part)
  order.filter(item => item.part == :opening)
    + main_part
    + order.filter(item => item.part == :closing)
}

// Items that tie keep their order, so that nothing is moved for no reason.
pub fn order_without_rules(order: [Item], everyone: [CountedMarks]) -> List<Item> {
  claim is_permutation(result, order)
  claim is_most_needed_first(result, saved_of(everyone))
  claim leaves_ties_alone(result, order, saved_of(everyone))

  var demands =
    order.map(item => Demand { item, people: everyone.count(marks => marks.needs(item)) })

  // The sort is only known to work if the ranks are consistent.
  prove every a in demands {
    every b in demands {
      every c in demands { not a.outranks(c) or a.outranks(b) or b.outranks(c) }
    }
  } by {
    ranks_agree(a, b, c)
  }

  prove is_strict_weak_order(demands, (a, b) => a.outranks(b))
  spec unsorted = demands
  demands.sort_with((a, b) => a.outranks(b))
  proof sorting_leaves_ties(demands, unsorted, order, saved_of(everyone))
  demands.map(demand => demand.item)
}

proof fn sorting_leaves_ties(
  sorted: [Demand],
  unsorted: [Demand],
  order: [Item],
  everyone: [Marks],
) {
  require keeps_ties(sorted, unsorted, (a, b) => a.outranks(b))
  require unsorted.map(demand => demand.item) == order
  require every demand in sorted {
    demand.people == everyone.count(marks => not is_waived(demand.item, marks))
  }

  claim leaves_ties_alone(sorted.map(demand => demand.item), order, everyone)

  prove every j in 0..sorted.size {
    every i in 0..j {
      if sorted[i].people * sorted[j].item.minutes == sorted[j].people * sorted[i].item.minutes {
        appears_before(order, sorted[i].item, sorted[j].item)
      }
    }
  }
}
