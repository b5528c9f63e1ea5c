// An agenda's placement rules: which part each item is in, and which items it has to come after.
import ../share/items { Item, Part }

pub fn has_rules(order: [Item]) -> Bool {
  claim result == not is_free_of_rules(order)

  order.any(item => item.part is not :main or not item.comes_after.is_empty())
}

// ## What the claims mean. None of this runs.

pub spec fn has_to_follow(item: Item, other: Item) -> Bool {
  (other.part is :opening and item.part is not :opening)
    or (item.part is :closing and other.part is not :closing)
    or item.comes_after.has(other.id)
}

// No item is ahead of one that it has to follow.
pub spec fn keeps_rules(order: [Item]) -> Bool {
  every j in 0..order.size {
    every i in 0..j { not has_to_follow(order[i], order[j]) }
  }
}

pub spec fn is_free_of_rules(order: [Item]) -> Bool {
  every item in order { item.part is :main and item.comes_after.size == 0 }
}

pub spec fn items_in(order: [Item], part: Part) -> [Item] {
  order.filter(item => item.part == part)
}
