// Orders an agenda's main part so that a much-needed item pulls forward those that it waits for.
import ../share/items { Item }
import ./placement { keeps_rules }

// An item that's still to be placed, and how many people need it. `group` has its own id, and those
// of all that it waits for, whether or not they've been placed.
data Candidate { item: Item, people: Size, group: Set<Text> }

// A person counts once for each of a group's items that they need.
data Rate { needs: Int, minutes: Int }

// This multiplies across, since dividing would round two different rates to the same one.
fn Rate.beats(self, other: Rate) -> Bool {
  i128(@needs) * other.minutes > i128(other.needs) * @minutes
}

pub fn best_first(items: [Item], people_needing: fn(Item) -> Size) -> List<Item> {
  claim is_permutation(result, items)
  claim if keeps_rules(items) { keeps_rules(result) }

  var unplaced = items.map(item => Candidate {
    item,
    people: people_needing(item),
    group: group_of(item, items),
  })

  var placed = List<Item>()
  while not unplaced.is_empty() {
    group = best_group(unplaced)
    placed += unplaced.filter(it => group.has(it.item.id)).map(it => it.item)
    unplaced.retain(it => not group.has(it.item.id))
  }

  placed
}

// An item only waits for earlier ones, so one pass from the end finds them all.
fn group_of(item: Item, items: [Item]) -> Set<Text> {
  var group = Set<Text>()
  group.add(item.id)
  for other in reverse items {
    if not group.has(other.id) { continue }
    for id in other.comes_after { group.add(id) }
  }

  group
}

// Of groups that tie, this gives the one whose own item is earliest.
fn best_group(unplaced: [Candidate]) -> Set<Text> {
  rates = unplaced.map(it => rate_of(it.group, unplaced))
  var best = 0
  for i, rate in rates {
    if rate.beats(rates[best]) { best = i }
  }

  unplaced[best].group
}

fn rate_of(group: Set<Text>, unplaced: [Candidate]) -> Rate {
  var rate = Rate { needs: 0, minutes: 0 }
  for candidate in unplaced {
    if not group.has(candidate.item.id) { continue }
    rate.needs += candidate.people
    rate.minutes += candidate.item.minutes
  }

  rate
}
