// Telling names apart, as someone who reads them would.
import unicode

// Names have the same key if they differ only in case, spacing or characters that aren't drawn.
pub fn key_of(name: Str) -> Text {
  drawn = unicode.split_where(name, unicode.is_default_ignorable).join("")
  unicode.name_key(unicode.words(drawn).join(" "))
}

// Numbers the names that read alike, as in "Bo 1" and "Bo 2", and leaves the others as they are.
pub fn told_apart(names: [Text]) -> List<Text> {
  claim result.size == names.size

  keys = names.map(name => key_of(name))
  var holders = Map<Text, Int>()
  for key in keys { holders.get_or_insert(key, 0) += 1 }

  var shown = List<Text>(), last_numbers = Map<Text, Int>()
  for i, name in names {
    if holders.get(keys[i]) == 1 {
      shown.push(name)
      continue
    }

    // Someone may really be called "Bo 2".
    edit number = last_numbers.get_or_insert(keys[i], 0)
    number += 1
    while holders.has(key_of("{name} {number}")) { number += 1 }
    shown.push("{name} {number}")
  }

  shown
}

expect told_apart(["Bo", "Ann", "Bo 2", "bo"]) == ["Bo 1", "Ann", "Bo 2", "bo 3"]

test "no two names read alike afterward, whatever is in them" (names: List<Text>) {
  shown = told_apart(names + told_apart(names + names) + names)
  expect Set.of(shown.map(name => key_of(name))).size == 4 * names.size
}
