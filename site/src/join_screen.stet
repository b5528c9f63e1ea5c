// What an invitation link opens.
import router
import ../../share/isolating { isolated }
import ../../src/attendees
import ./layout { Shell }
import ./wording

view JoinScreen(code: Text) at "/join/{code}" in Shell {
  live invitation = await Server.attendees.invitation(code)
  live size = @invitation.attendee_count.with_noun("attendee", "attendees")

  <title>"Join {isolated(@invitation.details.title)}"</title>
  <div class="card stack invitation">
    <hgroup>
      <h1>{isolated(@invitation.details.title)}</h1>
      <p>
        "{wording.schedule(@invitation.details)} · Chaired by {isolated(@invitation.chair)} · {@size}"
      </p>
    </hgroup>
    <p>"Say which of this meeting's items you need, and see when you could leave it."</p>
    <button
      class="primary"
      on.click={
        id = await Server.attendees.join(code)
        router.replace("/meetings/{id}")
      }
    >
      if @invitation.has_joined { "Open this meeting" } else { "Join this meeting" }
    </button>
  </div>
}
