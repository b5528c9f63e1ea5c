// Drawings of one person's way through a meeting.
import icons { Icon }
import ../../share/isolating { isolated }
import ../../share/items { Item, length }
import ../../src/report { Person }

// What an item is to the person whose timeline it's on.
table Stretch | label: Str {
  needed      | "Needed"
  unmarked    | "Not marked"
  waiting     | "Sat through"
  gone        | "After leaving"
}

fn stretch_of(item: Item, person: Person, has_left: Bool) -> Stretch {
  if person.needed.has(item.id) { return :needed }
  if person.unmarked.has(item.id) { return :unmarked }
  if has_left { :gone } else { :waiting }
}

// A block for each item, as wide as the item is long, and a post where the person can leave.
pub view Timeline(order: List<Item>, person: Person, leaves_at: Int) {
  <div
    class="bar timeline"
    role="img"
    aria-label="Stays for {leaves_at} of {length(order)} minutes"
  >
    for i, item in order {
      ends_at = length(order[..i + 1])
      stretch = stretch_of(item, person, has_left: ends_at > leaves_at)
      <span
        class="mark-{stretch.name}"
        class.last={ends_at == leaves_at}
        style.flex-grow="{item.minutes}"
        data-tip="{isolated(item.title)}: {stretch.label}"
      ></span>
    }
  </div>
}

pub view TimelineKey() {
  <ul class="key">
    for stretch in Stretch.all { <li class="mark-{stretch.name}">{stretch.label}</li> }
  </ul>
}

// A line in a running order, where someone can leave.
pub view ExitSign(children: view()) {
  <li class="exit-sign"><Icon name={icons.door_open}/><span>children()</span></li>
}
