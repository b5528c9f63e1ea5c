// The first screen: the user's meetings, in the order of the week.
import icons { Icon }
import ../../src/meetings { ListedMeeting }
import ./layout { Shell }
import ./meeting_forms { NewMeetingDialog }
import ./wording

view HomeScreen() at "/" in Shell {
  live my_meetings = await Server.meetings.mine()
  var is_creating = false

  <title>"Your meetings"</title>
  <header>
    <h1>"Your meetings"</h1>
    <button class="primary" on.click={@is_creating = true}>
      <Icon name={icons.plus}/>"New meeting"
    </button>
  </header>
  if @my_meetings.is_empty() {
    <div class="empty">
      <Icon name={icons.calendar_clock}/>
      <h2>"No meetings yet"</h2>
      <p>"Set up one that you chair, or ask a chair for their invitation link."</p>
    </div>
  } else {
    <div class="meetings">
      for meeting in @my_meetings { <MeetingCard meeting={meeting}/> }
    </div>
  }
  if @is_creating { <NewMeetingDialog on.close={@is_creating = false}/> }
}

view MeetingCard(meeting: ListedMeeting) {
  <article class="meeting card stack">
    <h2><a href="/meetings/{meeting.id}">{meeting.details.title}</a></h2>
    <p>{wording.schedule(meeting.details)}</p>
  </article>
}
