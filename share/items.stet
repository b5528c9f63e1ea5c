// A meeting's standing items, and what people can say about them.
import ./details { Title }

pub type Minutes = Int where 1 <= it <= 240, "Enter from 1 to 240 minutes."

pub data Item { key id: Text, title: Title, minutes: Minutes }

pub table Mark | label: Str {
  needed       | "Needed"
  nice         | "Nice to hear"
  useless      | "Useless"
}

pub fn length(order: [Item]) -> Int { order.sum(item => item.minutes) }
