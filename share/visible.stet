import unicode

// Whether a name has anything in it but spacing and characters that aren't drawn.
pub fn is_visible(name: Str) -> Bool {
  not unicode.trim_where(name, c => c.is_space() or unicode.is_default_ignorable(c)).is_empty()
}

test is_visible {
  ""               => false
  "\u{200e}"       => false
  "\u{ad}"         => false
  "\u{3164}"       => false
  "\u{fe0f}"       => false
  "\u{a0}\u{3000}" => false
  "Pay\u{200e}"    => true
  "\u{2800}"       => true
}
