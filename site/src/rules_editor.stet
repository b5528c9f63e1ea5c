// Where the chair says which part an item is in, and what it has to come after.
import text_search
import widgets/combobox { Option }
import widgets/dialog
import ../../share/isolating { isolated }
import ../../share/items { Item, Part }
import ../../src/agenda
import ../../src/meetings { Overview }

pub view RulesEditor(meeting: Overview, item: Item, on.close) {
  <dialog.Dialog aria-label="Placement rules" class="rules-editor" on.close={on.close()}>
    <div class="stack">
      <hgroup>
        <h2>"Where {isolated(item.title)} comes"</h2>
        <p>"Each change is saved as you make it."</p>
      </hgroup>
      <div class="segmented" role="group" aria-label="Part of the meeting">
        for part in Part.all {
          <button
            aria-pressed={item.part == part}
            on.click={await Server.agenda.set_part(meeting.id, item.id, part)}
          >
            {part.label}
          </button>
        }
      </div>
      <EarlierItems meeting={meeting} item={item}/>
      <div class="row"><button class="primary end" on.click={on.close()}>"Done"</button></div>
    </div>
  </dialog.Dialog>
}

// A choice shows at once, and goes back if the server refuses it.
view EarlierItems(meeting: Overview, item: Item) {
  var search = ""
  live position = meeting.items.find_where(it => it.id == item.id) else 0
  live earlier =
    meeting.items[..@position].map(it => Option { value: it.id, label: isolated(it.title) })
  live adding =
    Server.agenda.add_rule.pending.filter(it => it.args.id == item.id).map(it => it.args.earlier_id)
  live dropping = Server.agenda.drop_rule.pending
    .filter(it => it.args.id == item.id)
    .map(it => it.args.earlier_id)
  live chosen = @earlier.filter(it => {
    (item.comes_after.has(it.value) or @adding.has(it.value)) and not @dropping.has(it.value)
  })

  // Only the difference is sent, so that a rule from another tab isn't undone.
  fn choose(wanted: List<Option>) {
    (added, dropped) =
      (wanted.filter(it => not @chosen.has(it)), @chosen.filter(it => not wanted.has(it)))
    for option in added { Server.agenda.add_rule(meeting.id, item.id, option.value) }
    for option in dropped { Server.agenda.drop_rule(meeting.id, item.id, option.value) }
  }

  <div class="earlier-items">
    <label for="comes-after">"Comes after"</label>
    <combobox.MultiSelect
      id="comes-after"
      chosen={@chosen}
      options={@earlier.filter(it => text_search.contains(it.label, @search))}
      no_options="Choose an item that's earlier on the agenda."
      on.search={@search = value}
      on.change={choose(value)}
    />
    <small class="muted">
      "It can go anywhere later than these. Only items that are now earlier can be chosen."
    </small>
  </div>
}
