// An agenda's placement rules: which part each item is in, and which items it has to come after.
import ../share/items { Item, Part }

// Returns the first item that's ahead of one that it has to follow, and the first such one.
pub fn broken_pair(order: [Item]) -> (Item, Item)? {
  claim (result is none) == keeps_rules(order)
  claim if result is some((item, other)) {
    has_to_follow(item, other) and appears_before(order, item, other)
  }

  for i, item in order {
    invariant every a in 0..i {
      every b in a + 1..order.size { not has_to_follow(order[a], order[b]) }
    }

    for j in i + 1..order.size {
      invariant every b in i + 1..j { not has_to_follow(item, order[b]) }

      other = order[j]
      if Int(item.part) > Int(other.part) or item.comes_after.has(other.id) { return (item, other) }
    }
  }

  none
}

// Puts an item among the others, as late in its part as the items of that part allow. If a rule
// ties it to the wrong side of another part, that's then the only kind that's broken.
pub fn with_item(others: [Item], item: Item) -> List<Item> {
  at = others.find_where(other => {
    Int(other.part) > Int(item.part) or (other.part == item.part and other.comes_after.has(item.id))
  })

  var order: List<Item> = others
  order.insert(at else others.size, item)
  order
}

// Whatever had to come after the removed item now has to come after each item that it did.
pub fn bridged(others: [Item], removed: Item) -> List<Item> {
  claim is_bridged(result, others, removed)

  others.map(item => {
    if not item.comes_after.has(removed.id) { return item }
    kept = item.comes_after.filter(id => id != removed.id)
    Item { ..item, comes_after: kept + removed.comes_after.filter(id => not kept.has(id)) }
  })
}

// The kept item takes the merged one's place in each "after" rule, and a rule between them goes.
pub fn redirected(others: [Item], merged: Item, kept_id: Str) -> List<Item> {
  claim if kept_id != merged.id { is_redirected(result, others, merged, kept_id) }

  others.map(item => {
    own = item.comes_after.filter(id => id != merged.id)
    gained: List<Text> = if item.id == kept_id {
      merged.comes_after.filter(id => id != kept_id and id != merged.id)
    } else if item.comes_after.has(merged.id) {
      [kept_id]
    } else {
      []
    }

    Item { ..item, comes_after: own + gained.filter(id => not own.has(id)) }
  })
}

// ## What the claims mean. None of this runs.

pub spec fn has_to_follow(item: Item, other: Item) -> Bool {
  (other.part is :opening and item.part is not :opening)
    or (item.part is :closing and other.part is not :closing)
    or item.comes_after.has(other.id)
}

// No item is ahead of one that it has to follow.
pub spec fn keeps_rules(order: [Item]) -> Bool {
  every j in 0..order.size {
    every i in 0..j { not has_to_follow(order[i], order[j]) }
  }
}

pub spec fn is_free_of_rules(order: [Item]) -> Bool {
  every item in order { item.part is :main and item.comes_after.size == 0 }
}

pub spec fn items_in(order: [Item], part: Part) -> [Item] {
  order.filter(item => item.part == part)
}

pub spec fn inserted(others: [Item], at: Int, item: Item) -> [Item] {
  others[..at] + [item] + others[at..]
}

// The others are in their order, and the item is in the last place that breaks no rule.
pub spec fn is_as_late_as_allowed(order: [Item], others: [Item], item: Item) -> Bool {
  keeps_rules(order) and any at in 0..=others.size {
    order == inserted(others, at, item)
      and every later in at + 1..=others.size { not keeps_rules(inserted(others, later, item)) }
  }
}

// The item now comes after just the ids that pass the test, and is otherwise as it was.
pub spec fn comes_after_just(now: Item, was: Item, is_earlier: fn(Text) -> Bool) -> Bool {
  now == Item { ..was, comes_after: now.comes_after }
    and every id: Text { now.comes_after.has(id) == is_earlier(id) }
}

pub spec fn is_bridged(order: [Item], others: [Item], removed: Item) -> Bool {
  order.size == others.size and every i, was in others {
    if was.comes_after.has(removed.id) {
      comes_after_just(
        order[i],
        was,
        id => (id != removed.id and was.comes_after.has(id)) or removed.comes_after.has(id),
      )
    } else {
      order[i] == was
    }
  }
}

// Whether an item is to come after the one with this id, once `merged` is part of the kept item.
pub spec fn follows_once_merged(item: Item, id: Str, merged: Item, kept_id: Str) -> Bool {
  if id == merged.id { return false }
  if item.comes_after.has(id) { return true }
  if item.id == kept_id {
    id != kept_id and merged.comes_after.has(id)
  } else {
    id == kept_id and item.comes_after.has(merged.id)
  }
}

pub spec fn is_redirected(order: [Item], others: [Item], merged: Item, kept_id: Str) -> Bool {
  order.size == others.size and every i, was in others {
    comes_after_just(order[i], was, id => follows_once_merged(was, id, merged, kept_id))
  }
}

// No item would be ahead of one that it then had to come after.
pub spec fn fits_once_merged(others: [Item], merged: Item, kept_id: Str) -> Bool {
  every j in 0..others.size {
    every i in 0..j {
      not follows_once_merged(others[i], others[j].id, merged, kept_id)
    }
  }
}

// Whether one item comes after another is now `is_rule`. Nothing has moved, or changed otherwise.
pub spec fn only_rule_differs(
  before: [Item],
  after: [Item],
  id: Str,
  earlier_id: Str,
  is_rule: Bool,
) -> Bool {
  at = before.find_where(item => item.id == id) else return false
  now = after.get(at) else return false
  after == before.with_item_at(at, now)
    and comes_after_just(now, before[at], other => if other == earlier_id {
      is_rule
    } else {
      before[at].comes_after.has(other)
    })
}

pub proof fn join_keeps_rules(front: [Item], back: [Item]) {
  claim keeps_rules(front + back)
    == (keeps_rules(front) and keeps_rules(back) and every a in front {
      every b in back { not has_to_follow(a, b) }
    })
}

pub proof fn filter_keeps_rules(order: [Item], is_kept: fn(Item) -> Bool) {
  claim if keeps_rules(order) { keeps_rules(order.filter(is_kept)) }
}

// The main part can be reordered by itself.
pub proof fn parts_fit_together(order: [Item], main_part: [Item]) {
  spec opening = items_in(order, :opening)
  spec closing = items_in(order, :closing)
  spec whole = opening + main_part + closing

  require is_permutation(main_part, items_in(order, :main))

  claim items_in(whole, :opening) == opening and items_in(whole, :closing) == closing
  claim if keeps_rules(order) and keeps_rules(main_part) { keeps_rules(whole) }

  prove every item in main_part { item.part is :main }
  only_in(opening, :opening)
  only_in(main_part, :main)
  only_in(closing, :closing)
  filter_keeps_rules(order, item => item.part == :opening)
  filter_keeps_rules(order, item => item.part == :closing)
  join_keeps_rules(opening, main_part)
  join_keeps_rules(opening + main_part, closing)
}

proof fn only_in(items: [Item], part: Part) {
  require every item in items { item.part == part }
  claim identical(items_in(items, part), items)
  claim every other: Part { other == part or items_in(items, other).size == 0 }
}
