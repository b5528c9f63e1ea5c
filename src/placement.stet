// An agenda's placement rules: which part each item is in, and which items it has to come after.
import ../share/items { Item, Part }

pub fn has_rules(order: [Item]) -> Bool {
  claim result == not is_free_of_rules(order)

  order.any(item => item.part is not :main or not item.comes_after.is_empty())
}

// Returns the first item that's ahead of one that it has to follow, and the first such one.
pub fn broken_pair(order: [Item]) -> (Item, Item)? {
  claim (result is none) == keeps_rules(order)
  claim if result is some((item, other)) {
    has_to_follow(item, other) and appears_before(order, item, other)
  }

  for i, item in order {
    for other in order[i + 1..] {
      if Int(item.part) > Int(other.part) or item.comes_after.has(other.id) { return (item, other) }
    }
  }

  none
}

// Puts an item among the others, as late in its part as the items of that part allow. If a rule
// ties it to the wrong side of another part, that's then the only kind that's broken.
pub fn with_item(others: [Item], item: Item) -> List<Item> {
  at = others.find_where(other => {
    Int(other.part) > Int(item.part) or (other.part == item.part and other.comes_after.has(item.id))
  })

  var order: List<Item> = others
  order.insert(at else others.size, item)
  order
}

// ## What the claims mean. None of this runs.

pub spec fn has_to_follow(item: Item, other: Item) -> Bool {
  (other.part is :opening and item.part is not :opening)
    or (item.part is :closing and other.part is not :closing)
    or item.comes_after.has(other.id)
}

// No item is ahead of one that it has to follow.
pub spec fn keeps_rules(order: [Item]) -> Bool {
  every j in 0..order.size {
    every i in 0..j { not has_to_follow(order[i], order[j]) }
  }
}

pub spec fn is_free_of_rules(order: [Item]) -> Bool {
  every item in order { item.part is :main and item.comes_after.size == 0 }
}

pub spec fn items_in(order: [Item], part: Part) -> [Item] {
  order.filter(item => item.part == part)
}

pub spec fn inserted(others: [Item], at: Int, item: Item) -> [Item] {
  others[..at] + [item] + others[at..]
}

// The others are in their order, and the item is in the last place that breaks no rule.
pub spec fn is_as_late_as_allowed(order: [Item], others: [Item], item: Item) -> Bool {
  keeps_rules(order) and any at in 0..=others.size {
    order == inserted(others, at, item)
      and every later in at + 1..=others.size { not keeps_rules(inserted(others, later, item)) }
  }
}
