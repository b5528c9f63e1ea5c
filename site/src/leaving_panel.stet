// When everyone could leave, under the current order and the suggested one.
import avatar { Avatar }
import fields
import time
import extra/data_table
import ../../share/items { Item }
import ../../src/meetings { Overview }
import ../../src/report { Person, Report }
import ./person_name { PersonName }
import ./running_order { RunningOrder }
import ./suggestion { Suggestion }
import ./timeline { Timeline, TimelineKey }
import ./wording

pub view LeavingPanel(meeting: Overview, report: Report) {
  <Suggestion meeting={meeting} report={report}/>
  <div class="stack">
    <LeavingTable starts={meeting.details.starts} report={report}/>
    <TimelineKey/>
  </div>
  <div class="orders">
    <RunningOrder kind={:current} details={meeting.details} report={report}/>
    <RunningOrder kind={:suggested} details={meeting.details} report={report}/>
  </div>
}

// The times are in minutes from the start, so that they sort.
data LeavingRow { id: Text, name: Text, current: Int, suggested: Int, saved: Int }

LeavingRow is fields.Fields

view LeavingTable(starts: time.TimeOfDay, report: Report) {
  live rows = report.people.map(person => LeavingRow {
    id: person.id,
    name: person.name,
    current: person.current.leaves_at,
    suggested: person.suggested.leaves_at,
    saved: person.current.leaves_at - person.suggested.leaves_at,
  })

  live columns = [
    data_table.column("name", "Attendee", cell_class: "wrap"),
    data_table.column("current", "Current order"),
    data_table.column("suggested", "Suggested order"),
    data_table.column("saved", "Change"),
  ]
  live table =
    data_table.table(@rows, row => row.id, @columns, default_sort: "suggested", is_paged: false)

  <data_table.Table table={@table} label="Leaving times" class="leaving-table">
    view cell(row, field) {
      person = report.people.first_where(it => it.id == row.id) else return
      match field {
        "name" => <span class="who">
          <Avatar name={person.name}/>
          <strong><PersonName name={person.name} is_you={person.is_you}/></strong>
        </span>
        "current" => <Departure
          starts={starts}
          order={report.current}
          person={person}
          minute={row.current}
        />
        "suggested" => <Departure
          starts={starts}
          order={report.suggested}
          person={person}
          minute={row.suggested}
        />
        else => <Change saved={row.saved}/>
      }
    }
  </data_table.Table>
}

view Departure(starts: time.TimeOfDay, order: List<Item>, person: Person, minute: Int) {
  <div class="departure">
    <Timeline order={order} person={person} leaves_at={minute}/>
    <span>{wording.leaving(starts, minute)}</span>
  </div>
}

view Change(saved: Int) {
  if saved > 0 {
    <span class="badge success">"{wording.minutes(saved)} sooner"</span>
  } else if saved < 0 {
    <span class="badge warning">"{wording.minutes(-saved)} later"</span>
  } else {
    <span class="badge">"Same"</span>
  }
}
