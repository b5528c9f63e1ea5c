// How the page words times, lengths and names.
import locale
import ../../share/details { Details }

pub fn schedule(details: Details) -> Text {
  "{details.weekday.label}s at {locale.time(details.starts)}"
}

pub fn person(name: Str, is_you: Bool) -> Text {
  if is_you { "{name} (you)" } else { name }
}
