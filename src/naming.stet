// Taking in names that people type, and telling names apart as someone who reads them would.
import calls { Edit }
import json
import unicode
import ../share/details { Title }
import ../share/isolating { editable }
import ../share/visible { is_visible }

// `Title` can't say this, since older rows have titles that show as nothing. They're refused in the
// same words as an empty one.
pub fn check_title_is_visible(title: Str) {
  if not is_visible(title) { fail calls.invalid(empty_title_message, field: "title") }
}

const empty_title_message: Text = message_for_empty_title()

// A `where` can't take its message from a constant, so the constant is taken from `Title`'s.
fn message_for_empty_title() -> Text {
  _ = json.decode<Title>(`""`) catch refusal { return "{refusal.reason}" }
  panic("a Title can't be empty")
}

// Gives what was typed in an edit form, and fails if the record has changed since the form began.
// `saved_with` gives the saved record under a title. A form may have begun from either of two:
// - the title without its direction controls, which is what a form opens with (see `editable`)
// - the title just as it's saved, which is what a form goes on from once it has saved it
pub fn typed_over<T: Owned + Copy + Equal>(
  change: Edit<T>,
  saved_title: Title,
  saved_with: fn(Title) -> T,
) -> T {
  change.over(saved_with(saved_title)) catch _ { change.over(saved_with(editable(saved_title))) }
}

// Names have the same key if they differ only in case, spacing or characters that aren't drawn.
pub fn key_of(name: Str) -> Text {
  drawn = unicode.split_where(name, unicode.is_default_ignorable).join("")
  with_plain_i(unicode.name_key(unicode.words(drawn).join(" ")))
}

const dot_above = '\u{307}'

// Turkish pairs I with ı and İ with i, and a name's language can't be known, so all four are one
// letter. In a key, İ is an i with a dot above, which may follow the letter's other accents.
fn with_plain_i(key: Str) -> Text {
  var plain = "", is_on_i = false
  for c in unicode.nfd(key).chars {
    if unicode.mark_category(c) is none { is_on_i = c is 'i' | 'ı' }
    if not (is_on_i and c == dot_above) {
      plain.push_char(if c == 'ı' { 'i' } else { c })
    }
  }

  plain
}

// What the claims mean by "the same name". The prover can't tell that `key_of` always returns.
pub spec fn read_alike(a: Str, b: Str) -> Bool {
  opaque

  a == b or (key_of(a) returns _ and key_of(b) returns _ and key_of(a) == key_of(b))
}

pub fn is_same(a: Str, b: Str) -> Bool {
  claim result == read_alike(a, b)

  a == b or key_of(a) == key_of(b)
}

// For comparing the same few names many times, since working out a key is slow.
pub type KeyCache { keys: Map<Text, Text> = Map() }
  claim every name, key in @keys { key_of(name) returns _ and key == key_of(name) }

pub fn KeyCache.new() -> KeyCache { KeyCache {} }

pub fn KeyCache.add(edit self, name: Str) {
  if not @keys.has(name) { @keys[name] = key_of(name) }
}

// What has been added only affects how long this takes.
pub fn KeyCache.is_same(self, a: Str, b: Str) -> Bool {
  claim result == read_alike(a, b)

  if a != b and @keys.get(a) is some(a_key) and @keys.get(b) is some(b_key) {
    return a_key == b_key
  }

  is_same(a, b)
}

// Numbers the names that read alike, as in "Bo 1" and "Bo 2", and leaves the others as they are.
pub fn told_apart(names: [Text]) -> List<Text> {
  claim result.size == names.size

  keys = names.map(name => key_of(name))
  var holders = Map<Text, Int>()
  for key in keys { holders.get_or_insert(key, 0) += 1 }

  var shown = List<Text>(), last_numbers = Map<Text, Int>()
  for i, name in names {
    if holders.get(keys[i]) == 1 {
      shown.push(name)
      continue
    }

    // Someone may really be called "Bo 2".
    edit number = last_numbers.get_or_insert(keys[i], 0)
    number += 1
    while holders.has(key_of("{name} {number}")) { number += 1 }
    shown.push("{name} {number}")
  }

  shown
}

expect told_apart(["Bo", "Ann", "Bo 2", "bo"]) == ["Bo 1", "Ann", "Bo 2", "bo 3"]

test "no two names read alike afterward, whatever is in them" (names: List<Text>) {
  shown = told_apart(names + told_apart(names + names) + names)
  expect Set.of(shown.map(name => key_of(name))).size == 4 * names.size
}
