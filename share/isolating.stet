// Showing a name so that it can't change how the words around it read. Names are saved as they were
// typed, so each goes through here on its way to the page, a refusal or a copied agenda.
import unicode
import ./details { Title }

// A name that runs from right to left is put between U+2068 and U+2069, which keep its direction to
// itself, even in plain text. Others are left bare, so that a copy has nothing hidden in it.
pub fn isolated(name: Str) -> Text {
  var shown = ""
  for c in without_direction_controls(name).chars { shown.push_char(on_one_line(c)) }
  if shown.chars.any(is_right_to_left) { "\u{2068}{shown}\u{2069}" } else { shown }
}

pub fn quoted(name: Str) -> Text { "“{isolated(name)}”" }

// What a form starts from. If the name changes while the form is open, Stet quotes this in a
// sentence of its own. It's the same name, so saving it isn't a rename.
pub fn editable(title: Title) -> Title { Title.of(without_direction_controls(title)) else title }

fn without_direction_controls(name: Str) -> Text {
  unicode.split_where(name, is_direction_control).join("")
}

// Isolating these wouldn't do. Some end the isolation, and others can draw "oB" as "Bo". U+200E is
// harmless, since it only acts as a Latin letter does.
fn is_direction_control(c: Char) -> Bool {
  c is '\u{61c}' | '\u{200f}' | '\u{202a}'..='\u{202e}' | '\u{2066}'..='\u{2069}'
}

// A line break would end the isolation too, and start a line of its own in a copied agenda.
fn on_one_line(c: Char) -> Char {
  if c is not '\u{0}'..='\u{1f}' | '\u{7f}'..='\u{9f}' | '\u{2028}' | '\u{2029}' { return c }
  if c.is_space() { ' ' } else { '\u{fffd}' }
}

// These are the blocks that Unicode sets aside for such scripts.
fn is_right_to_left(c: Char) -> Bool {
  c is '\u{590}'..='\u{8ff}' | '\u{fb1d}'..='\u{fdff}' | '\u{fe70}'..='\u{fefe}'
    | '\u{10800}'..='\u{10fff}' | '\u{1e800}'..='\u{1efff}'
}

test isolated {
  "Satış 👩‍👩‍👧"           => "Satış 👩‍👩‍👧"
  "Al\u{202e}"         => "Al"
  "\u{202e}oB"         => "oB"
  "\u{200f}o\u{200f}B" => "oB"
  "דנה 2"              => "\u{2068}דנה 2\u{2069}"
  "\u{2069}ד\nה"       => "\u{2068}ד ה\u{2069}"
  "Al\u{1c}"           => "Al\u{fffd}"
}
