// Telling names apart, as someone who reads them would.
import unicode

// Names have the same key if they differ only in case, spacing or characters that aren't drawn.
pub fn key_of(name: Str) -> Text {
  drawn = unicode.split_where(name, unicode.is_default_ignorable).join("")
  unicode.name_key(unicode.words(drawn).join(" "))
}
