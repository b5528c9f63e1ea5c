// One meeting, with a tab for each part of it.
import widgets/tabs
import ../../src/attendees
import ../../src/meetings
import ./attendees_panel { AttendeesPanel }
import ./layout { Shell }
import ./wording

table Section | label: Str {
  attendees   | "Attendees"
}

view MeetingScreen(id: Text, edit section: Section = :attendees) at "/meetings/{id}" in Shell {
  live meeting = await Server.meetings.overview(id)
  live roster = await Server.attendees.roster(id)

  <title>{@meeting.details.title}</title>
  <header>
    <hgroup>
      <h1>{@meeting.details.title}</h1>
      <p>"{wording.schedule(@meeting.details)} · Chaired by {@meeting.chair}"</p>
    </hgroup>
  </header>
  <tabs.Tabs
    id="sections"
    aria-label="This meeting"
    items={Section.all}
    selected={@section}
    on.select={@section = value}
  >
    view label(offered) { {offered.label} }
  </tabs.Tabs>
  <tabs.Panel id="sections" class="panel">
    match @section {
      :attendees => <AttendeesPanel meeting={@meeting} roster={@roster}/>
    }
  </tabs.Panel>
}
