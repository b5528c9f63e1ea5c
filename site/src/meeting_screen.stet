// One meeting, with a tab for each part of it.
import icons { Icon }
import widgets/tabs
import ../../share/isolating { isolated }
import ../../src/attendees
import ../../src/feedback
import ../../src/marks
import ../../src/meetings { Overview }
import ./agenda_panel { AgendaPanel }
import ./attendees_panel { AttendeesPanel }
import ./feedback_panel { FeedbackPanel }
import ./layout { Shell }
import ./leaving_panel { LeavingPanel }
import ./marks_panel { MarksPanel }
import ./wording

table Section | label: Str {
  marks       | "Your marks"
  feedback    | "Feedback"
  leaving     | "Leaving times"
  agenda      | "Edit agenda"
  attendees   | "Attendees"
}

view MeetingScreen(id: Text, edit section: Section = :marks) at "/meetings/{id}" in Shell {
  live meeting = await Server.meetings.overview(id)
  live roster = await Server.attendees.roster(id)
  live disabled_ids = await Server.attendees.disabled(id)
  live my_marks = await Server.marks.mine(id)
  live report = await Server.feedback.results(id)
  live offered = Section.all.filter(it => it is not :agenda or @meeting.is_chair)
  live shown = if @offered.has(@section) { @section } else { :marks }

  <title>{isolated(@meeting.details.title)}</title>
  <header>
    <hgroup>
      <h1>{isolated(@meeting.details.title)}</h1>
      <p>"{wording.schedule(@meeting.details)} · Chaired by {isolated(@meeting.chair)}"</p>
    </hgroup>
  </header>
  if @roster.attendees.any(it => it.is_chair and @disabled_ids.has(it.id)) {
    <p class="alert warning" role="status">
      "The chair's account is disabled, so this meeting can't be changed or joined."
    </p>
  }
  if @roster.attendees.size == 1 {
    <p class="alert">
      <span>
        "You're the only attendee so far. "
        <button class="link" on.click={@section = :attendees}>"Invite the others"</button>
      </span>
    </p>
  }
  <tabs.Tabs
    id="sections"
    aria-label="This meeting"
    items={@offered}
    selected={@shown}
    on.select={@section = value}
  >
    view label(choice) { {choice.label} }
  </tabs.Tabs>
  <tabs.Panel id="sections" class="panel">
    match @shown {
      :agenda => <AgendaPanel meeting={@meeting}/>
      :attendees => <AttendeesPanel
        meeting={@meeting}
        roster={@roster}
        disabled_ids={@disabled_ids}
      />
      _ if @meeting.items.is_empty() => <NoItems meeting={@meeting}/>
      :marks => <MarksPanel meeting={@meeting} my_marks={@my_marks} report={@report}/>
      :feedback => <FeedbackPanel report={@report}/>
      :leaving => <LeavingPanel meeting={@meeting} report={@report}/>
    }
  </tabs.Panel>
}

view NoItems(meeting: Overview) {
  <div class="empty">
    <Icon name={icons.list_ordered}/>
    <h2>"Nothing on the agenda yet"</h2>
    if meeting.is_chair {
      <a href="/meetings/{meeting.id}?section=agenda">"List the standing items"</a>
    } else {
      <p>"You can mark the items once {isolated(meeting.chair)} has listed them."</p>
    }
  </div>
}
