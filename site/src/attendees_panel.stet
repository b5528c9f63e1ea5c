// Who attends a meeting. The chair invites and removes people here, and the others can leave.
import avatar { Avatar }
import browser
import icons { Icon }
import router
import widgets/dialog
import ../../share/isolating { isolated }
import ../../src/attendees { Attendee, Roster }
import ../../src/meetings { Overview }
import ./copying
import ./person_name { PersonName }

pub view AttendeesPanel(meeting: Overview, roster: Roster, disabled_ids: List<Text>) {
  <div class="with-aside">
    <section class="stack">
      <h2>{roster.attendees.size.with_noun("attendee", "attendees")}</h2>
      <ul class="list">
        for attendee in roster.attendees {
          <AttendeeRow
            meeting={meeting}
            attendee={attendee}
            is_disabled={disabled_ids.has(attendee.id)}
          />
        }
      </ul>
    </section>
    if roster.invitation_code is some(code) {
      <InvitationCard meeting_id={meeting.id} code={code}/>
    } else {
      <LeavingCard meeting={meeting}/>
    }
  </div>
}

view AttendeeRow(meeting: Overview, attendee: Attendee, is_disabled: Bool) {
  action hand_over() {
    skip if running

    detail = "You'll stay as an attendee, and only they will be able to change the meeting."
    if await dialog.confirm(
      "Make {isolated(attendee.name)} the chair?",
      detail: detail,
      accept: "Hand over",
    ) {
      await Server.attendees.hand_over(meeting.id, attendee.id)
    }
  }

  action remove() {
    skip if running

    detail = "Their marks will stop counting, and the invitation link will change."
    if await dialog.confirm(
      "Remove {isolated(attendee.name)}?",
      detail: detail,
      accept: "Remove them",
      is_destructive: true,
    ) {
      await Server.attendees.remove(meeting.id, attendee.id)
    }
  }

  <li class="attendee">
    <Avatar name={attendee.name}/>
    <div>
      <span class="attendee-name"><PersonName name={attendee.name} is_you={attendee.is_you}/></span>
      if is_disabled { <span class="badge warning">"Account disabled"</span> }
    </div>
    if attendee.is_chair {
      <span class="badge primary">"Chair"</span>
    } else if meeting.is_chair {
      <button
        class="ghost small"
        aria-label="Make {isolated(attendee.name)} the chair"
        on.click={hand_over()}
      >
        "Make chair"
      </button>
      <button class="ghost small" aria-label="Remove {isolated(attendee.name)}" on.click={remove()}>
        "Remove"
      </button>
    }
  </li>
}

view InvitationCard(meeting_id: Text, code: Text) {
  var origin = ""
  live link = "{@origin}/join/{code}"

  // This view is first drawn on the server, which has no window.
  task find_origin { @origin = window.origin }

  action renew() {
    skip if running

    detail = "The old link will stop working. Everyone who has joined stays."
    if await dialog.confirm("Renew the invitation link?", detail: detail, accept: "Renew") {
      await Server.attendees.renew_link(meeting_id)
    }
  }

  <aside class="card stack">
    <h2>"Invite people"</h2>
    <p class="muted">
      "Anyone who has this link can join. Try pasting it into the calendar event."
    </p>
    <input aria-label="Invitation link" readonly value={@link}/>
    <div class="row">
      <button class="primary" on.click={await copying.copy_text(@link, "link")}>
        <Icon name={icons.link}/>"Copy link"
      </button>
      <button class="ghost" on.click={renew()}>"Renew link"</button>
    </div>
  </aside>
}

view LeavingCard(meeting: Overview) {
  <aside class="card stack">
    <h2>"No longer attending?"</h2>
    <p class="muted">"If you leave, your marks stop counting toward the totals and the order."</p>
    <button
      on.click={
        detail = "To come back, you'll need the invitation link from {isolated(meeting.chair)}."
        if await dialog.confirm(
          "Leave {isolated(meeting.details.title)}?",
          detail: detail,
          accept: "Leave",
        ) {
          await Server.attendees.leave(meeting.id)
          router.replace("/")
        }
      }
    >
      "Leave this meeting"
    </button>
  </aside>
}
