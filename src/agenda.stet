// The chair's changes to a meeting's items and their order.
import calls { Edit, Seen }
import unicode
import server/backend { Tx, User }
import ../share/details { Title }
import ../share/items { Item, Minutes }
import ./access { Viewer }
import ./state { Meeting, State }

const max_items = 50

// The part of an item that the chair types.
pub data Topic { title: Title, minutes: Minutes }

export mutation add(user: User, edit db: State, edit tx: Tx, meeting_id: Text, topic: Topic) {
  viewer = access.chair(db, user, meeting_id)
  var items = viewer.meeting.items
  if items.size >= max_items {
    fail calls.invalid("An agenda can have up to {max_items} items. Remove one first.")
  }

  item = Item { id: tx.new_id(), title: topic.title, minutes: topic.minutes }
  check_title_is_free(items, item)
  items.push(item)
  save(edit db, viewer, items)
}

export mutation update(
  user: User,
  edit db: State,
  meeting_id: Text,
  id: Text,
  change: Edit<Topic>,
) -> Topic {
  viewer = access.chair(db, user, meeting_id)
  var items = viewer.meeting.items
  at = position_of(items, id)
  topic = change.over(Topic { title: items[at].title, minutes: items[at].minutes })
  items[at] = Item { id, title: topic.title, minutes: topic.minutes }
  check_title_is_free(items, items[at])
  save(edit db, viewer, items)
  topic
}

export mutation remove(user: User, edit db: State, meeting_id: Text, seen: Seen<Item>) {
  viewer = access.chair(db, user, meeting_id)
  var items = viewer.meeting.items
  at = position_of(items, seen.value.id)
  seen.check_unchanged(items.remove(at))
  save(edit db, viewer, items)
}

// Both orders are lists of ids. `seen` is the one that the chair began from.
export mutation reorder(
  user: User,
  edit db: State,
  meeting_id: Text,
  seen: List<Text>,
  order: List<Text>,
) {
  viewer = access.chair(db, user, meeting_id)
  items = viewer.meeting.items
  if seen != items.map(item => item.id) {
    fail calls.invalid("The agenda has changed since you saw it, so its order was left alone.")
  }

  if order.sorted() != seen.sorted() { fail calls.invalid("An order has to have every item once.") }
  save(edit db, viewer, order.map(id => items[position_of(items, id)]))
}

pub fn position_of(items: [Item], id: Str) -> Int {
  items.find_where(item => item.id == id)
    else fail calls.not_found("That item has been taken off the agenda.")
}

// People mark items by name, so two that look alike would get each other's marks.
fn check_title_is_free(items: [Item], item: Item) {
  key = unicode.name_key(item.title)
  if items.any(other => other.id != item.id and unicode.name_key(other.title) == key) {
    fail calls.invalid("There's already an item with that name.", field: "title")
  }
}

fn save(edit db: State, viewer: Viewer, take items: List<Item>) {
  db.meetings.put(viewer.meeting_id, Meeting { ..viewer.meeting, items })
}
