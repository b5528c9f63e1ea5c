// One meeting, with a tab for each part of it.
import widgets/tabs
import ../../src/attendees
import ../../src/meetings
import ./agenda_panel { AgendaPanel }
import ./attendees_panel { AttendeesPanel }
import ./layout { Shell }
import ./wording

table Section | label: Str {
  agenda      | "Edit agenda"
  attendees   | "Attendees"
}

view MeetingScreen(id: Text, edit section: Section = :attendees) at "/meetings/{id}" in Shell {
  live meeting = await Server.meetings.overview(id)
  live roster = await Server.attendees.roster(id)
  live offered = Section.all.filter(it => it is not :agenda or @meeting.is_chair)
  live shown = if @offered.has(@section) { @section } else { @offered[0] }

  <title>{@meeting.details.title}</title>
  <header>
    <hgroup>
      <h1>{@meeting.details.title}</h1>
      <p>"{wording.schedule(@meeting.details)} · Chaired by {@meeting.chair}"</p>
    </hgroup>
  </header>
  <tabs.Tabs
    id="sections"
    aria-label="This meeting"
    items={@offered}
    selected={@shown}
    on.select={@section = value}
  >
    view label(choice) { {choice.label} }
  </tabs.Tabs>
  <tabs.Panel id="sections" class="panel">
    match @shown {
      :agenda => <AgendaPanel meeting={@meeting}/>
      :attendees => <AttendeesPanel meeting={@meeting} roster={@roster}/>
    }
  </tabs.Panel>
}
