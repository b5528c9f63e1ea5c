// People's names, and the badge that says which is the reader's.
import icons { Icon }
import locale
import ../../share/isolating { isolated }
import ../../src/report { Person }

// Any words could be part of someone's name, so this is a picture, to a screen reader too.
pub view YouBadge() {
  <span class="you" role="img" aria-label="you"><Icon name={icons.user}/>"you"</span>
}

pub view PersonName(name: Str, is_you: Bool) {
  <span class="person">
    {isolated(name)}
    if is_you { " " <YouBadge/> }
  </span>
}

// As in "Ann, Bo, and Cy".
pub view PersonNames(people: [Person]) {
  // These are the words that go before each name.
  joins = locale.list(people.map(_ => Text("*"))).split('*').list()

  for i, person in people {
    {joins[i]}
    <PersonName name={person.name} is_you={person.is_you}/>
  }
}
