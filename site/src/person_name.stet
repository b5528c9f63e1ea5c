// People's names, and the badge that says which is the reader's.
import icons { Icon }
import locale
import ../../share/isolating { isolated }
import ../../src/report { Person }

// Any words could be part of someone's name, so this is a picture, to a screen reader too.
pub view YouBadge() {
  <span class="you" role="img" aria-label="you"><Icon name={icons.user}/>"you"</span>
}

pub view PersonName(name: Str, is_you: Bool) {
  <span class="person">
    {isolated(name)}
    if is_you { " " <YouBadge/> }
  </span>
}

// As in "Ann, Bo, and Cy".
pub view PersonNames(people: [Person]) {
  joins = words_before_each(people.size)

  for i, person in people {
    {joins[i]}
    <PersonName name={person.name} is_you={person.is_you}/>
  }
}

// Gives the words that go before each name in a list, such as "", ", " and ", and ". `locale.list`
// knows those, but only makes plain text, which can't hold a badge. So it's given an asterisk for
// each name, and cut up there. The names themselves won't do, since one may contain ", and ".
fn words_before_each(count: Size) -> List<Text> {
  locale.list(List.filled(count, Text("*"))).split('*').map(words => Text(words))
}
