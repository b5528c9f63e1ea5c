import ../share/items { Minutes }

// An item's id, its minutes, how many people need it, and the ids that it has to come after.
type Row = (Str, Minutes, Size, Str)

fn ordered(rows: [Row]) -> Text {
  items = rows.map(((id, minutes, _, earlier)) => Item {
    id,
    title: "Item",
    minutes,
    comes_after: earlier.words().map(word => Text(word)),
  })

  people = Map.of(rows, row => (Text(row.0), row.2))
  best_first(items, item => people[item.id]).map(item => item.id).join(" ")
}

test "an item pulls forward what it waits for, directly or through others" {
  expect ordered([("x", 10, 2, ""), ("a", 5, 0, ""), ("b", 5, 0, "a"), ("c", 5, 4, "b")])
    == "a b c x"
}

test "all that an item waits for counts against it" {
  expect ordered([("a", 5, 0, ""), ("b", 5, 0, "a"), ("c", 5, 4, "b"), ("x", 10, 3, "")])
    == "x a b c"
}

test "an item that's waited for in two ways counts once" {
  expect ordered([
    ("x", 10, 3, ""),
    ("a", 10, 0, ""),
    ("b", 1, 0, "a"),
    ("c", 1, 0, "a"),
    ("d", 1, 4, "b c"),
  ]) == "a b c d x"
}

test "an item that has been placed no longer counts in a group" {
  expect ordered([("a", 10, 0, ""), ("x", 10, 3, ""), ("c", 1, 1, "a"), ("b", 1, 9, "a")])
    == "a b c x"
}

test "a group is placed in its current order, even if a later part of it has the better rate" {
  expect ordered([("a", 10, 0, ""), ("b", 10, 1, ""), ("c", 1, 9, "b a")]) == "a b c"
}

test "a tie goes to the group whose own item is earliest, and not to the one that starts first" {
  expect ordered([("a", 25, 2, ""), ("x", 10, 2, ""), ("b", 5, 4, "a")]) == "x a b"
  expect ordered([("a", 25, 2, ""), ("b", 5, 4, "a"), ("x", 10, 2, "")]) == "a b x"
}

test "items that nobody needs keep their order" {
  expect ordered([("a", 9, 0, ""), ("x", 5, 0, ""), ("b", 1, 0, "a")]) == "a x b"
  expect ordered([]) == ""
}
