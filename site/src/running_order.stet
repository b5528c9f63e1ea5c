// An agenda with its times, and who can leave after each item.
import icons { Icon }
import locale
import ../../share/details { Details }
import ../../share/isolating { isolated }
import ../../share/items { Item }
import ../../src/report { Person, Report }
import ./copying
import ./covers_label { CoversLabel }
import ./person_name { PersonNames }
import ./rule_labels { RuleLabels }
import ./timeline { ExitSign }
import ./wording

pub table OrderKind | label: Str {
  current           | "Current order"
  suggested         | "Suggested order"
}

type Line = slot(starts: Text, item: Item) | exit(List<Person>, predicate: Text)

pub view RunningOrder(kind: OrderKind, details: Details, report: Report) {
  live lines = lines_of(kind, details, report)

  <section class="card stack" aria-label={kind.label}>
    <div class="row">
      <h2>{kind.label}</h2>
      <button
        class="ghost small end"
        aria-label="Copy the {kind.name} order"
        on.click={await copying.copy_text(as_text(details, @lines), "agenda")}
      >
        <Icon name={icons.clipboard}/>"Copy"
      </button>
    </div>
    <ol class="running-order">
      for i, line in @lines key i {
        match line {
          :slot(starts, item) => <Slot starts={starts} item={item} agenda={report.current}/>
          :exit(people, predicate) => <ExitSign>
            <PersonNames people={people}/>" {predicate}"
          </ExitSign>
        }
      }
    </ol>
  </section>
}

view Slot(starts: Text, item: Item, agenda: List<Item>) {
  <li class="slot">
    <time>{starts}</time>
    <div>
      <strong>{isolated(item.title)}</strong>
      <CoversLabel item={item}/>
      <RuleLabels item={item} agenda={agenda}/>
    </div>
    <span class="muted number">{wording.minutes(item.minutes)}</span>
  </li>
}

fn lines_of(kind: OrderKind, details: Details, report: Report) -> List<Line> {
  var lines = List<Line>(), minute = 0
  if leavers(kind, report.people, minute) is some(people) {
    lines.push(:exit(people, "can skip the meeting"))
  }

  order = if kind is :current { report.current } else { report.suggested }
  for item in order {
    lines.push(:slot(wording.clock(details.starts, minute), item))
    minute += item.minutes
    if leavers(kind, report.people, minute) is some(people) {
      lines.push(:exit(people, "can leave at {wording.clock(details.starts, minute)}"))
    }
  }

  lines
}

// Gives the people who can leave at this minute, if there are any.
fn leavers(kind: OrderKind, people: [Person], minute: Int) -> List<Person>? {
  var found = List<Person>()
  for person in people {
    stay = if kind is :current { person.current } else { person.suggested }
    if stay.leaves_at == minute { found.push(person) }
  }

  locale.sort_by(edit found, person => person.name)
  if found.is_empty() { none } else { found }
}

// For pasting into a calendar event or a chat. Others will read it, so it marks nobody as the
// reader.
fn as_text(details: Details, lines: [Line]) -> Text {
  var text = "{isolated(details.title)}, {wording.schedule(details)}\n"
  for line in lines {
    text.add(match line {
      :slot(starts, item) => "{starts}  {isolated(item.title)} ({wording.minutes(item.minutes)})\n"
      :exit(people, predicate) =>
        "  → {locale.list(people.map(it => isolated(it.name)))} {predicate}\n"
    })
  }

  text
}
