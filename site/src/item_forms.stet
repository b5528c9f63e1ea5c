// The forms that add an item to an agenda and edit one.
import editing { Draft }
import widgets/dialog
import ../../share/isolating { editable }
import ../../share/items { Item }
import ../../src/agenda { Topic }
import ./layout { Field }

pub view NewItemForm(meeting_id: Text) {
  <form
    class="new-item"
    on.submit={
      await Server.agenda.add(meeting_id, form)
      form.reset()
      Window.focus("new-item")
    }
  >
    <Field label="New item" id="new-item" name="title" required autocomplete="off"/>
    <Field label="Minutes" name="minutes" inputmode="numeric" value="10" required/>
    <button class="primary">"Add item"</button>
  </form>
}

pub view ItemEditor(meeting_id: Text, item: Item, on.close) {
  var draft = Draft.of(Topic { title: editable(item.title), minutes: item.minutes })

  <dialog.Dialog aria-label="Edit item" on.close={on.close()}>
    <form
      edits={edit @draft}
      key={item.id}
      on.submit={
        await Server.agenda.update(meeting_id, item.id, form)
        on.close()
      }
    >
      <h2>"Edit item"</h2>
      <p class="muted">
        "If you rename it, it counts as needed until each person confirms their mark. Changing its capitals or removing extra spaces isn't renaming it."
      </p>
      <Field label="Item name" value={edit @draft.title} required/>
      <Field label="Length in minutes" inputmode="numeric" value={edit @draft.minutes} required/>
      <footer>
        <button type="button" on.click={on.close()}>"Cancel"</button>
        <button class="primary">"Save item"</button>
      </footer>
    </form>
  </dialog.Dialog>
}
