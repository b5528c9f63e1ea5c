// The forms for a meeting's name and time.
import calls
import editing { Draft }
import router
import widgets/dialog
import widgets/toasts
import ../../share/details { Details, Weekday }
import ../../share/isolating { editable, isolated }
import ../../src/meetings { Overview }
import ./layout { Field }

pub view NewMeetingDialog(on.close) {
  var draft = Draft<Details>.blank().preset((edit new) => new.weekday.set(:monday))

  <dialog.Dialog aria-label="Set up a meeting" on.close={on.close()}>
    <form
      edits={edit @draft}
      key={1}
      on.submit={
        id = await Server.meetings.create(form)
        router.push("/meetings/{id}?section=agenda")
      }
    >
      <h2>"Set up a weekly meeting"</h2>
      <DetailsFields details={edit @draft}/>
      <footer>
        <button type="button" on.click={on.close()}>"Cancel"</button>
        <button class="primary">"Create meeting"</button>
      </footer>
    </form>
  </dialog.Dialog>
}

pub view MeetingSettings(meeting: Overview) {
  var draft = Draft.of(Details { ..meeting.details, title: editable(meeting.details.title) })

  <form
    class="card"
    edits={edit @draft}
    key={meeting.id}
    on.submit={
      await Server.meetings.update(meeting.id, form)
      toasts.show("The meeting has been saved.", kind: :success)
    }
  >
    <h2>"Name and time"</h2>
    <DetailsFields details={edit @draft}/>
    <button>"Save meeting"</button>
  </form>
}

pub view DeleteMeetingButton(meeting: Overview) {
  live decision = calls.deciding_on(meeting.details)

  <button
    class="ghost danger"
    on.click={
      detail = "Its agenda and everyone's marks will be gone for good."
      if await dialog.confirm(
        "Delete {isolated(meeting.details.title)}?",
        detail: detail,
        accept: "Delete",
        is_destructive: true,
      ) {
        await Server.meetings.delete(meeting.id, @decision.seen)
        router.replace("/")
      }
    }
  >
    "Delete this meeting"
  </button>
}

view DetailsFields(edit details: Draft<Details>) {
  <Field label="Meeting name" value={edit @details.title} required/>
  <div class="field-pair">
    <label>
      "Every"
      <select value={edit @details.weekday}>
        for weekday in Weekday.all { <option value={weekday.name}>{weekday.label}</option> }
      </select>
    </label>
    <Field label="Starts at" type="time" value={edit @details.starts} required/>
  </div>
}
