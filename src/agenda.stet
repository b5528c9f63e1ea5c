// The chair's changes to a meeting's items, their order and their placement rules.
import calls { Edit, Seen }
import server/backend { Tx, User }
import ../share/details { Title }
import ../share/isolating { quoted }
import ../share/items { Item, Minutes, Part }
import ./access { Viewer }
import ./merging { SeenItem, edited_names_are_visible, is_merged, keeps_every_need, may_merge }
import ./naming
import ./placement { inserted, is_as_late_as_allowed, is_bridged, keeps_rules, only_rule_differs }
import ./promises { chairs, only_agenda_differs, only_placement_differs, saved_agenda }
import ./state { Meeting, State }

const max_items = 50

pub const taken_off = "That item has been taken off the agenda."

// The part of an item that the chair types.
pub data Topic { title: Title, minutes: Minutes }

spec fn is_about(item: Item, topic: Topic) -> Bool {
  item.title == topic.title and item.minutes == topic.minutes
}

export mutation add(user: User, edit db: State, edit tx: Tx, meeting_id: Text, topic: Topic) {
  claim if succeeds { only_agenda_differs(old db, db, meeting_id) }
  claim if succeeds { saved_agenda(db, meeting_id).size <= 50 }
  claim if succeeds {
    any added in saved_agenda(db, meeting_id) {
      added == Item { id: added.id, title: topic.title, minutes: topic.minutes, part: :main }
        and is_as_late_as_allowed(
          saved_agenda(db, meeting_id),
          saved_agenda(old db, meeting_id),
          added,
        )
    }
  }

  viewer = access.chair(db, user, meeting_id)
  naming.check_title_is_visible(topic.title)
  items = viewer.meeting.items
  if items.size >= max_items {
    fail calls.invalid("An agenda can have up to {max_items} items. Remove one first.")
  }

  item = Item { id: tx.new_id(), title: topic.title, minutes: topic.minutes }
  check_title_is_free(items, item)
  save(edit db, viewer, placement.with_item(items, item))
}

export mutation update(
  user: User,
  edit db: State,
  meeting_id: Text,
  id: Text,
  change: Edit<Topic>,
) -> Topic {
  spec before = saved_agenda(old db, meeting_id)
  claim if succeeds { only_agenda_differs(old db, db, meeting_id) }

  // Each item keeps its place and its id, and so its marks.
  claim if succeeds {
    saved_agenda(db, meeting_id).map(it => it.id) == before.map(it => it.id)
  }

  claim if succeeds {
    saved_agenda(db, meeting_id).map(it => (it.part, it.comes_after, it.absorbed))
      == before.map(it => (it.part, it.comes_after, it.absorbed))
  }

  claim if succeeds and before.all_distinct(it => it.id) {
    every i, item in saved_agenda(db, meeting_id) {
      if item.id == id { is_about(item, result) } else { before.get(i) == item }
    }
  }

  viewer = access.chair(db, user, meeting_id)
  var items = viewer.meeting.items
  at = position_of(items, id)
  saved = items[at]
  topic = naming.typed_over(change, saved.title, title => Topic { title, minutes: saved.minutes })
  naming.check_title_is_visible(topic.title)
  items[at].title = topic.title
  items[at].minutes = topic.minutes
  check_title_is_free(items, items[at])
  save(edit db, viewer, items)
  topic
}

export mutation remove(user: User, edit db: State, meeting_id: Text, seen: Seen<Item>) {
  spec before = saved_agenda(old db, meeting_id)
  claim if succeeds { only_agenda_differs(old db, db, meeting_id) }
  claim if succeeds {
    any i in 0..before.size {
      before[i].id == seen.value.id
        and is_about(before[i], Topic { title: seen.value.title, minutes: seen.value.minutes })
        and is_bridged(saved_agenda(db, meeting_id), before.without(i), before[i])
    }
  }

  viewer = access.chair(db, user, meeting_id)
  var items = copy viewer.meeting.items
  at = position_of(items, seen.value.id)
  removed = items.remove(at)

  // The chair decides on its name and minutes, and not on its rules.
  seen.check_unchanged(Item { ..seen.value, title: removed.title, minutes: removed.minutes })
  save(edit db, viewer, placement.bridged(items, removed))
}

export mutation merge(
  user: User,
  edit db: State,
  meeting_id: Text,
  seen_merged: SeenItem,
  seen_kept: SeenItem,
) {
  spec before = saved_agenda(old db, meeting_id)
  claim if fails { identical(db, old db) } else { only_agenda_differs(old db, db, meeting_id) }
  claim if succeeds {
    saved_agenda(db, meeting_id).sum(item => item.minutes) == before.sum(item => item.minutes)
  }

  claim if succeeds {
    is_merged(saved_agenda(db, meeting_id), before, seen_merged.id, seen_kept.id)
  }

  claim if keeps_rules(before) {
    succeeds == (chairs(old db, meeting_id, user.id) and may_merge(before, seen_merged, seen_kept))
  }

  claim if succeeds {
    edited_names_are_visible(saved_agenda(db, meeting_id), before)
  }

  // Whatever someone's marks are, they need the kept item just if they needed either.
  claim if succeeds {
    keeps_every_need(saved_agenda(db, meeting_id), before, seen_merged.id, seen_kept.id)
  }

  viewer = access.chair(db, user, meeting_id)
  save(edit db, viewer, merging.merged_agenda(viewer.meeting.items, seen_merged, seen_kept))
}

// Both orders are lists of ids. `seen` is the one that the chair began from.
export mutation reorder(
  user: User,
  edit db: State,
  meeting_id: Text,
  seen: List<Text>,
  order: List<Text>,
) {
  spec before = saved_agenda(old db, meeting_id)
  spec ids = before.map(item => item.id)
  claim succeeds
    == (chairs(old db, meeting_id, user.id)
      and seen == ids
      and is_permutation(order, ids)
      and keeps_rules(order.filter_map(id => with_id(before, id))))
  claim if succeeds { only_agenda_differs(old db, db, meeting_id) }
  claim if succeeds { saved_agenda(db, meeting_id).map(item => item.id) == order }

  // Every item is kept once. `State.invariants` sees to it that their ids differ.
  claim if succeeds and before.all_distinct(item => item.id) {
    is_permutation(saved_agenda(db, meeting_id), before)
  }

  viewer = access.chair(db, user, meeting_id)
  items = viewer.meeting.items
  if seen != items.map(item => item.id) {
    fail calls.invalid("The agenda has changed since you saw it, so its order was left alone.")
  }

  if order.sorted() != seen.sorted() { fail calls.invalid("An order has to have every item once.") }
  save(edit db, viewer, in_order(items, order))
}

export mutation set_part(user: User, edit db: State, meeting_id: Text, id: Text, part: Part) {
  spec before = saved_agenda(old db, meeting_id)
  spec found = before.find_where(it => it.id == id)
  claim if succeeds {
    only_placement_differs(old db, db, meeting_id) and found is not none
  }

  claim if succeeds and found is some(at) {
    if before[at].part == part {
      saved_agenda(db, meeting_id) == before
    } else {
      is_as_late_as_allowed(saved_agenda(db, meeting_id), before.without(at), Item {
        ..before[at],
        part,
      })
    }
  }

  // The chair is only refused if no place is allowed.
  claim if fails and chairs(old db, meeting_id, user.id) and found is some(at) {
    every place in 0..before.size {
      not keeps_rules(inserted(before.without(at), place, Item { ..before[at], part }))
    }
  }

  viewer = access.chair(db, user, meeting_id)
  var others = copy viewer.meeting.items
  item = others.remove(position_of(others, id))
  if item.part == part { return }
  save(edit db, viewer, placement.with_item(others, Item { ..item, part }))
}

// Makes an item come after another.
export mutation add_rule(user: User, edit db: State, meeting_id: Text, id: Text, earlier_id: Text) {
  spec before = saved_agenda(old db, meeting_id)
  claim if succeeds { only_placement_differs(old db, db, meeting_id) }
  claim if succeeds {
    only_rule_differs(before, saved_agenda(db, meeting_id), id, earlier_id, true)
  }

  claim if keeps_rules(before) and before.all_distinct(it => it.id) {
    succeeds
      == (chairs(old db, meeting_id, user.id)
        and appears_before(before.map(it => it.id), earlier_id, id))
  }

  viewer = access.chair(db, user, meeting_id)
  var items = viewer.meeting.items
  at = position_of(items, id)
  if not items[..at].any(item => item.id == earlier_id) {
    fail calls.invalid("Choose an item that's earlier on the agenda.")
  }

  if not items[at].comes_after.has(earlier_id) { items[at].comes_after.push(earlier_id) }
  save(edit db, viewer, items)
}

export mutation drop_rule(
  user: User,
  edit db: State,
  meeting_id: Text,
  id: Text,
  earlier_id: Text,
) {
  spec before = saved_agenda(old db, meeting_id)
  claim if succeeds { only_placement_differs(old db, db, meeting_id) }
  claim if succeeds {
    only_rule_differs(before, saved_agenda(db, meeting_id), id, earlier_id, false)
  }

  claim if keeps_rules(before) {
    succeeds == (chairs(old db, meeting_id, user.id) and before.any(it => it.id == id))
  }

  viewer = access.chair(db, user, meeting_id)
  var items = viewer.meeting.items
  at = position_of(items, id)
  items[at].comes_after.retain(other => other != earlier_id)
  save(edit db, viewer, items)
}

fn in_order(items: [Item], order: [Text]) -> List<Item> {
  proved require is_permutation(order, items.map(item => item.id))
  claim succeeds and result.map(item => item.id) == order
  claim if succeeds {
    identical(result, order.filter_map(id => with_id(items, id)))
  }

  claim if succeeds and items.all_distinct(item => item.id) { is_permutation(result, items) }

  reordered = order.map(id => items[position_of(items, id)])
  prove reordered.map(item => item.id) == order
  proof same_ids_same_items(reordered, items)
  reordered
}

// If ids differ, then a list of an agenda's items that has each id once has each item once.
proof fn same_ids_same_items(reordered: [Item], items: [Item]) {
  require is_permutation(reordered.map(item => item.id), items.map(item => item.id))
  require reordered.all(item => items.has(item))
  claim if items.all_distinct(item => item.id) { is_permutation(reordered, items) }

  if not items.all_distinct(item => item.id) { return }
  first = items.first() else return
  (new_ids, ids) = (reordered.map(item => item.id), items.map(item => item.id))
  permutation_map(new_ids, ids, id => with_id(items, id) else first)
  prove ids.map(id => with_id(items, id) else first) == items
  prove new_ids.map(id => with_id(items, id) else first) == reordered
}

spec fn with_id(items: [Item], id: Str) -> Item? { items.first_where(item => item.id == id) }

fn position_of(items: [Item], id: Str) -> Int {
  items.find_where(item => item.id == id) else fail calls.not_found(taken_off)
}

// People mark items by name, so two that look alike would get each other's marks.
fn check_title_is_free(items: [Item], item: Item) {
  key = naming.key_of(item.title)
  if items.any(other => other.id != item.id and naming.key_of(other.title) == key) {
    fail calls.invalid("There's already an item with that name.", field: "title")
  }
}

fn save(edit db: State, viewer: Viewer, take items: List<Item>) {
  if placement.broken_pair(items) is some((item, other)) {
    fail calls.invalid("{quoted(item.title)} has to come after {quoted(other.title)}.")
  }

  db.meetings.put(viewer.meeting_id, Meeting { ..viewer.meeting, items })
}
