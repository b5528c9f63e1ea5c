// Where the chair lists a meeting's items, puts them in order and gives them placement rules.
import calls
import icons { Icon }
import extra/sortable { Sortable }
import widgets/dialog
import widgets/menus
import ../../share/isolating { isolated }
import ../../share/items { Item, length, without_rules }
import ../../src/agenda
import ../../src/meetings { Overview }
import ../../src/merging { SeenItem }
import ./item_forms { ItemEditor, NewItemForm }
import ./meeting_forms { DeleteMeetingButton, MeetingSettings }
import ./rule_labels { RuleLabels }
import ./rules_editor { RulesEditor }
import ./wording

pub view AgendaPanel(meeting: Overview) {
  live total = length(meeting.items)

  <div class="with-aside">
    <section class="stack">
      <hgroup>
        <h2>"Standing items"</h2>
        <p>
          if meeting.items.is_empty() {
            "List what this meeting covers each week, and how long each item takes."
          } else {
            "{wording.minutes(@total)} in all, ending at {wording.clock(meeting.details.starts, @total)}."
          }
        </p>
      </hgroup>
      if not meeting.items.is_empty() { <SortableItems meeting={meeting}/> }
      <NewItemForm meeting_id={meeting.id}/>
    </section>
    <aside class="stack">
      <MeetingSettings meeting={meeting}/>
      <DeleteMeetingButton meeting={meeting}/>
    </aside>
  </div>
}

// A move shows at once, and goes back if the server refuses it.
view SortableItems(meeting: Overview) {
  live order =
    Server.agenda.reorder.pending_for(meeting.id)?.order else meeting.items.map(item => item.id)
  live shown = meeting.items.sorted_by(item => @order.find(item.id) else @order.size)
  var placing_id: Text? = none

  fn move_item(move: sortable.Move<Text>) {
    var moved = copy @order
    move.apply(edit moved, id => id)
    Server.agenda.reorder(meeting.id, @order, moved)
  }

  // The question keeps the items as they were when it was asked. It isn't asked from the item's
  // row, which would take it away unanswered if the item were removed.
  fn merge(merged: Item, kept: Item) {
    if await dialog.confirm(
      "Merge {isolated(merged.title)} into {isolated(kept.title)}?",
      detail: "It will cover both, in {wording.minutes(merged.minutes + kept.minutes)}.",
      accept: "Merge",
      is_destructive: true,
    ) {
      await Server.agenda.merge(meeting.id, as_seen(merged), as_seen(kept))
      Window.focus("rules-{kept.id}")
    }
  }

  <Sortable
    items={@shown}
    id={item => item.id}
    name={item => isolated(item.title)}
    label="Standing items"
    by_handle_only
    on.move={move_item(value)}
  >
    view row(item) {
      <ItemRow
        meeting_id={meeting.id}
        item={item}
        items={meeting.items}
        on.place={@placing_id = item.id}
        on.merge={await merge(item, value)}
      />
    }
  </Sortable>

  // This isn't in the item's row, which moves when its part changes.
  if meeting.items.first_where(it => it.id == @placing_id) is some(placing) {
    <RulesEditor meeting={meeting} item={placing} on.close={@placing_id = none}/>
  }
}

fn as_seen(item: Item) -> SeenItem {
  SeenItem { id: item.id, title: item.title, minutes: item.minutes }
}

view ItemRow(meeting_id: Text, item: Item, items: List<Item>, on.place, on.merge: Item) {
  // Removing another item can change this one's rules, which mustn't pass for someone else's edit.
  live decision = calls.deciding_on(without_rules(item))
  var is_editing = false

  <div class="agenda-item">
    <div><strong>{isolated(item.title)}</strong><RuleLabels item={item} agenda={items}/></div>
    <span class="muted number">{wording.minutes(item.minutes)}</span>
    <div class="item-buttons">
      <button
        id="rules-{item.id}"
        class="ghost small"
        aria-label="Rules for {isolated(item.title)}"
        on.click={on.place()}
      >
        "Rules"
      </button>
      if items.size > 1 {
        <menus.Menu
          class="ghost small"
          aria-label="Merge into, for {isolated(item.title)}"
          popup_class="merge-menu"
        >
          view label() { "Merge into" }
          for other in items if other.id != item.id {
            <menus.MenuItem on.click={on.merge(other)}>{isolated(other.title)}</menus.MenuItem>
          }
        </menus.Menu>
      }
      <button
        class="ghost icon"
        aria-label="Edit {isolated(item.title)}"
        on.click={@is_editing = true}
      >
        <Icon name={icons.pencil}/>
      </button>
      <button
        class="ghost icon"
        aria-label="Remove {isolated(item.title)}"
        on.click={
          detail = "If you add it again, everyone will have to mark it afresh."
          if await dialog.confirm(
            "Remove {isolated(item.title)}?",
            detail: detail,
            accept: "Remove it",
            is_destructive: true,
          ) {
            await Server.agenda.remove(meeting_id, @decision.seen)
          }
        }
      >
        <Icon name={icons.trash_2}/>
      </button>
    </div>
  </div>
  if @is_editing {
    <ItemEditor meeting_id={meeting_id} item={item} on.close={@is_editing = false}/>
  }
}
