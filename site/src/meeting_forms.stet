// The forms for a meeting's name and time.
import editing { Draft }
import router
import widgets/dialog
import ../../share/details { Details, Weekday }
import ../../src/meetings
import ./layout { Field }

pub view NewMeetingDialog(on.close) {
  var draft = Draft<Details>.blank().preset((edit new) => new.weekday.set(:monday))

  <dialog.Dialog aria-label="Set up a meeting" on.close={on.close()}>
    <form
      edits={edit @draft}
      key={1}
      on.submit={
        id = await Server.meetings.create(form)
        router.push("/meetings/{id}")
      }
    >
      <h2>"Set up a weekly meeting"</h2>
      <DetailsFields details={edit @draft}/>
      <footer>
        <button type="button" on.click={on.close()}>"Cancel"</button>
        <button class="primary">"Create meeting"</button>
      </footer>
    </form>
  </dialog.Dialog>
}

view DetailsFields(edit details: Draft<Details>) {
  <Field label="Meeting name" value={edit @details.title} required autofocus/>
  <div class="field-pair">
    <label>
      "Every"
      <select value={edit @details.weekday}>
        for weekday in Weekday.all { <option value={weekday.name}>{weekday.label}</option> }
      </select>
    </label>
    <Field label="Starts at" type="time" value={edit @details.starts} required/>
  </div>
}
