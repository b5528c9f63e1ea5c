// How much time goes on items that people don't need, in all and item by item.
import fields
import locale
import extra/data_table
import ../../share/isolating { isolated }
import ../../share/items { length }
import ../../src/report { Report, Tally, Totals }
import ./wording

pub view FeedbackPanel(report: Report) {
  unneeded = report.totals.nice + report.totals.useless
  everyones_time = length(report.current) * report.people.size
  unfinished = report.people.count(person => not person.unmarked.is_empty())

  <hgroup>
    <h2 class="verdict">
      if unneeded == 0 {
        "So far, every item counts as needed by everyone"
      } else {
        "{locale.percent(F64(unneeded) / F64(everyones_time))} of people's time here goes on items they don't need"
      }
    </h2>
    <p>
      "Below are the unneeded minutes in a week, added up over everyone. "
      if unfinished == 0 {
        "Everyone has marked every item."
      } else {
        "{unfinished.with_noun("attendee has", "attendees have")} items still to mark."
      }
    </p>
  </hgroup>
  <TotalsRow totals={report.totals}/>
  <TallyTable tallies={report.tallies}/>
}

view TotalsRow(totals: Totals) {
  <dl class="stats">
    <div>
      <dt>"If everyone stays to the end"</dt>
      <dd>{wording.minutes(totals.nice + totals.useless)}</dd>
      <dd>"{totals.nice} nice to hear, {totals.useless} useless"</dd>
    </div>
    <div>
      <dt>"Leaving when done, current order"</dt>
      <dd>{wording.minutes(totals.current)}</dd>
      <dd>{over_a_year(totals.current)}</dd>
    </div>
    <div>
      <dt>"Leaving when done, suggested order"</dt>
      <dd>{wording.minutes(totals.suggested)}</dd>
      <dd>{over_a_year(totals.suggested)}</dd>
    </div>
  </dl>
}

const weeks_a_year = 52

fn over_a_year(weekly_minutes: Int) -> Text {
  if weekly_minutes == 0 { return "Nobody has to wait" }
  nearest_hour = (weekly_minutes * weeks_a_year + 30) / 60
  "About {nearest_hour.with_noun("hour", "hours")} a year"
}

data TallyRow { id: Text, title: Text, minutes: Int, needed_by: Int, unneeded: Int }

TallyRow is fields.Fields

view TallyTable(tallies: List<Tally>) {
  live rows = tallies.map(tally => TallyRow {
    id: tally.item.id,
    title: tally.item.title,
    minutes: tally.item.minutes,
    needed_by: tally.needed + tally.unmarked,
    unneeded: (tally.nice + tally.useless) * tally.item.minutes,
  })

  live columns = [
    data_table.column("title", "Item", cell_class: "wrap"),
    data_table.column("minutes", "Length"),
    data_table.column("needed_by", "Needed by"),
    data_table.column("marks", "Marks", has_data: false),
    data_table.column("unneeded", "Unneeded time"),
  ]
  live table =
    data_table.table(@rows, row => row.id, @columns, default_sort: "-unneeded", is_paged: false)

  <data_table.Table table={@table} label="Feedback on each item" class="tally-table">
    view cell(row, field) {
      match field {
        "title" => <strong>{isolated(row.title)}</strong>
        "minutes" => "{wording.minutes(row.minutes)}"
        "needed_by" => "{row.needed_by.with_noun("person", "people")}"
        "unneeded" => "{wording.minutes(row.unneeded)}"
        else => if tallies.first_where(it => it.item.id == row.id) is some(tally) {
          <TallyBar tally={tally}/>
        }
      }
    }
  </data_table.Table>
}

data Share { key class: Literal, label: Literal, people: Int }

view TallyBar(tally: Tally) {
  live shares = [
    Share { class: "mark-needed", label: "needed", people: tally.needed },
    Share { class: "mark-unmarked", label: "not marked", people: tally.unmarked },
    Share { class: "mark-nice", label: "nice to hear", people: tally.nice },
    Share { class: "mark-useless", label: "useless", people: tally.useless },
  ].filter(share => share.people > 0)

  <div class="tally">
    <div class="bar" aria-hidden="true">
      for share in @shares {
        <span class={share.class} style.flex-grow="{share.people}"></span>
      }
    </div>
    <small class="muted">{@shares.map(share => "{share.people} {share.label}").join(" · ")}</small>
  </div>
}
