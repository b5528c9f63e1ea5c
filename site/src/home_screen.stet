// The first screen: the user's meetings, in the order of the week.
import icons { Icon }
import ../../share/isolating { isolated }
import ../../src/meetings { Overview }
import ../../src/report { Person }
import ./layout { Shell }
import ./meeting_forms { NewMeetingDialog }
import ./person_name { YouBadge }
import ./timeline { Timeline }
import ./wording

view HomeScreen() at "/" in Shell {
  live my_meetings = await Server.meetings.mine()
  var is_creating = false

  <title>"Your meetings"</title>
  <header>
    <h1>"Your meetings"</h1>
    <button class="primary" on.click={@is_creating = true}>
      <Icon name={icons.plus}/>"New meeting"
    </button>
  </header>
  if @my_meetings.is_empty() {
    <div class="empty">
      <Icon name={icons.calendar_clock}/>
      <h2>"No meetings yet"</h2>
      <p>"Set up one that you chair, or ask a chair for their invitation link."</p>
    </div>
  } else {
    <div class="meetings">
      for listed in @my_meetings {
        <MeetingCard meeting={listed.overview} you={listed.you}/>
      }
    </div>
  }
  if @is_creating { <NewMeetingDialog on.close={@is_creating = false}/> }
}

view MeetingCard(meeting: Overview, you: Person) {
  starts = meeting.details.starts

  <article class="meeting card stack">
    <hgroup>
      <h2><a href="/meetings/{meeting.id}">{isolated(meeting.details.title)}</a></h2>
      <p>
        "{wording.schedule(meeting.details)} · Chaired by "
        if meeting.is_chair { <YouBadge/> } else { {isolated(meeting.chair)} }
      </p>
    </hgroup>
    if meeting.items.is_empty() {
      <p class="muted">"Nothing on the agenda yet."</p>
    } else {
      <div class="own-stay">
        <p>
          <span>"Your leaving time"</span>
          <strong>{wording.leaving(starts, you.current.leaves_at)}</strong>
        </p>
        <Timeline order={meeting.items} person={you} leaves_at={you.current.leaves_at}/>
        <small class="muted">
          "Suggested order: {wording.leaving(starts, you.suggested.leaves_at)}"
        </small>
      </div>
    }
    if not you.unmarked.is_empty() {
      <p>
        <span class="badge warning">"{you.unmarked.size.with_noun("item", "items")} to mark"</span>
      </p>
    }
  </article>
}
