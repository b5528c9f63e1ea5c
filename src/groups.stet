// Orders an agenda's main part so that a much-needed item pulls forward those that it waits for.
import ../share/items { Item }
import ./placement { filter_keeps_rules, join_keeps_rules, keeps_rules }

// An item that's still to be placed, and how many people need it. `group` has its own id, and those
// of all that it waits for, whether or not they've been placed.
data Candidate { item: Item, people: Size, group: Set<Text> }

// A person counts once for each of a group's items that they need.
data Rate { needs: Int, minutes: Int }

// This multiplies across, since dividing would round two different rates to the same one.
fn Rate.beats(self, other: Rate) -> Bool {
  i128(@needs) * other.minutes > i128(other.needs) * @minutes
}

pub fn best_first(items: [Item], people_needing: fn(Item) -> Size) -> List<Item> {
  proved require items.all(item => item.part is :main)
  claim is_permutation(result, items)
  claim if keeps_rules(items) { keeps_rules(result) }

  var unplaced = items.map(item => Candidate {
    item,
    people: people_needing(item),
    group: group_of(item, items),
  })

  var placed = List<Item>()
  while not unplaced.is_empty() {
    invariant is_permutation(placed + unplaced.map(it => it.item), items)
    invariant if keeps_rules(items) { keeps_rules(placed + unplaced.map(it => it.item)) }
    invariant every candidate in unplaced {
      items.has(candidate.item) and if keeps_rules(items) { is_closed(candidate.group, items) }
    }

    group = best_group(unplaced)
    spec left = unplaced.map(it => it.item)
    proof filter_items(unplaced, it => group.has(it.id))
    proof filter_items(unplaced, it => not group.has(it.id))
    spec earlier = placed
    proof pulling_forward(placed, left, group)
    placed += unplaced.filter(it => group.has(it.item.id)).map(it => it.item)
    unplaced.retain(it => not group.has(it.item.id))
    prove placed == earlier + left.filter(it => group.has(it.id))
    prove unplaced.map(it => it.item) == left.filter(it => not group.has(it.id))
  }

  placed
}

// An item only waits for earlier ones, so one pass from the end finds them all.
fn group_of(item: Item, items: [Item]) -> Set<Text> {
  claim result.has(item.id)
  claim if keeps_rules(items) { is_closed(result, items) }

  var group = Set<Text>()
  group.add(item.id)
  for at, other in reverse items {
    invariant if keeps_rules(items) { is_closed(group, items[at..]) }

    if not group.has(other.id) { continue }
    for id in other.comes_after { group.add(id) }
  }

  group
}

// Of groups that tie, this gives the one whose own item is earliest.
fn best_group(unplaced: [Candidate]) -> Set<Text> {
  claim any candidate in unplaced { identical(result, candidate.group) }

  rates = unplaced.map(it => rate_of(it.group, unplaced))
  var best = 0
  for i, rate in rates {
    if rate.beats(rates[best]) { best = i }
  }

  unplaced[best].group
}

fn rate_of(group: Set<Text>, unplaced: [Candidate]) -> Rate {
  var rate = Rate { needs: 0, minutes: 0 }
  for candidate in unplaced {
    if not group.has(candidate.item.id) { continue }
    rate.needs += candidate.people
    rate.minutes += candidate.item.minutes
  }

  rate
}

// The group has all that its items wait for.
spec fn is_closed(group: Set<Text>, items: [Item]) -> Bool {
  every item in items {
    if group.has(item.id) {
      every id in item.comes_after { group.has(id) }
    }
  }
}

// Placing a group next loses no item, and breaks no rule.
proof fn pulling_forward(placed: [Item], left: [Item], group: Set<Text>) {
  spec pulled = left.filter(it => group.has(it.id))
  spec rest = left.filter(it => not group.has(it.id))

  require left.all(item => item.part is :main)

  claim is_permutation(placed + pulled + rest, placed + left)
  claim if keeps_rules(placed + left) and is_closed(group, left) {
    keeps_rules(placed + pulled + rest)
  }

  filter_keeps_rules(left, it => group.has(it.id))
  filter_keeps_rules(left, it => not group.has(it.id))
  join_keeps_rules(placed, pulled)
  join_keeps_rules(placed + pulled, rest)
}

proof fn filter_items(candidates: [Candidate], is_kept: fn(Item) -> Bool) {
  claim identical(
    candidates.filter(it => is_kept(it.item)).map(it => it.item),
    candidates.map(it => it.item).filter(is_kept),
  )
}
