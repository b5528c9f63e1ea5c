// What merging one item into another makes of an agenda, and when that's refused.
import calls
import ../share/details { Title }
import ../share/isolating { quoted }
import ../share/items { Item, Minutes, subjects_of, without_rules }
import ../share/visible { is_visible }
import ./counting { Marks, given_mark, is_waived }
import ./naming
import ./placement { comes_after_just, fits_once_merged, follows_once_merged, keeps_rules }

// What the chair was told of an item when they were asked about a merge.
pub data SeenItem { id: Text, title: Title, minutes: Minutes }

pub fn merged_agenda(items: [Item], seen_merged: SeenItem, seen_kept: SeenItem) -> List<Item> {
  claim if keeps_rules(items) { succeeds == may_merge(items, seen_merged, seen_kept) }
  claim if succeeds {
    keeps_rules(result) and edited_names_are_visible(result, items)
  }

  claim if succeeds {
    result.sum(item => item.minutes) == items.sum(item => item.minutes)
  }

  claim if succeeds { is_merged(result, items, seen_merged.id, seen_kept.id) }
  claim if succeeds {
    keeps_every_need(result, items, seen_merged.id, seen_kept.id)
  }

  if seen_merged.id == seen_kept.id { fail calls.invalid("An item can't be merged into itself.") }
  var others: List<Item> = items
  merged = others.remove(position_if_unchanged(items, seen_merged))
  at = position_if_unchanged(others, seen_kept)
  spec unmerged = others
  others[at] = covering_both(others[at], merged)
  order = placement.redirected(others, merged, seen_kept.id)
  prove every i in 0..order.size {
    order[i].id == unmerged[i].id and others[i].comes_after == unmerged[i].comes_after
  }

  prove every i in 0..order.size {
    every id: Text {
      order[i].comes_after.has(id) == follows_once_merged(unmerged[i], id, merged, seen_kept.id)
    }
  }

  if placement.broken_pair(order) is some((item, other)) {
    fail calls.invalid(
      "If they're merged, {quoted(item.title)} has to come after {quoted(other.title)}. Change the order or the rules first."
    )
  }

  order
}

fn covering_both(kept: Item, merged: Item) -> Item {
  claim if succeeds { is_needed_as_both(result, kept, merged) }

  if not is_visible(kept.title) {
    fail calls.invalid("Give that item a name before you merge another into it.")
  }

  minutes = Minutes.of(kept.minutes + merged.minutes)
    else fail calls.invalid("Together they'd take more than 240 minutes.")

  // Nobody's marks are rewritten, so this is how a need for the merged item is still found.
  Item { ..kept, minutes, absorbed: kept.absorbed + subjects_of(merged) }
}

fn position_if_unchanged(items: [Item], seen: SeenItem) -> Int {
  at = items.find_where(item => item.id == seen.id) else fail calls.not_found(
    "{quoted(seen.title)} has been taken off the agenda, so nothing was merged."
  )
  if not naming.is_same(items[at].title, seen.title) {
    fail calls.invalid(
      "{quoted(seen.title)} is now called {quoted(items[at].title)}, so nothing was merged."
    )
  }

  if items[at].minutes != seen.minutes {
    fail calls.invalid(
      "{quoted(seen.title)} now takes {items[at].minutes} min, so nothing was merged."
    )
  }

  at
}

// ## What the claims mean. None of this runs.

// The rest keep their order, names and parts. Only the kept item's minutes change.
pub spec fn is_merged(after: [Item], before: [Item], merged_id: Str, kept_id: Str) -> Bool {
  from = before.find_where(item => item.id == merged_id) else return false
  (merged, others) = (before[from], before.without(from))
  at = others.find_where(item => item.id == kept_id) else return false
  after.size == others.size and every i, was in others {
    after[i].minutes == was.minutes + (if i == at { merged.minutes } else { 0 })
      and (i == at or after[i].absorbed == was.absorbed)
      and comes_after_just(
        Item { ..after[i], minutes: was.minutes, absorbed: was.absorbed },
        was,
        id => follows_once_merged(was, id, merged, kept_id),
      )
  }
}

pub spec fn may_merge(before: [Item], seen_merged: SeenItem, seen_kept: SeenItem) -> Bool {
  from = before.find_where(item => item.id == seen_merged.id) else return false
  (merged, others) = (before[from], before.without(from))
  kept = others.first_where(item => item.id == seen_kept.id) else return false
  merged.id != kept.id
    and is_as_seen(merged, seen_merged)
    and is_as_seen(kept, seen_kept)
    and is_visible(kept.title)
    and merged.minutes + kept.minutes <= 240
    and fits_once_merged(others, merged, kept.id)
}

// An item whose name shows as nothing is as it was, apart from its placement rules. `State.rules`
// asks this of every change.
pub spec fn edited_names_are_visible(after: [Item], before: [Item]) -> Bool {
  every item in after {
    is_visible(item.title) or before.any(was => without_rules(item) == without_rules(was))
  }
}

spec fn is_as_seen(item: Item, seen: SeenItem) -> Bool {
  naming.read_alike(item.title, seen.title) and item.minutes == seen.minutes
}

pub spec fn keeps_every_need(after: [Item], before: [Item], merged_id: Str, kept_id: Str) -> Bool {
  merged = before.first_where(item => item.id == merged_id) else return false
  was = before.first_where(item => item.id == kept_id) else return false
  now = after.first_where(item => item.id == kept_id) else return false
  is_needed_as_both(now, was, merged)
}

// The kept item's mark carries on, unless that would waive a merged item that was needed.
spec fn is_needed_as_both(now: Item, was: Item, merged: Item) -> Bool {
  every marks: Marks {
    is_waived(now, marks) == (is_waived(was, marks) and is_waived(merged, marks))
      and if is_waived(merged, marks) or not is_waived(was, marks) {
        given_mark(now, marks) == given_mark(was, marks)
      }
  }
}
