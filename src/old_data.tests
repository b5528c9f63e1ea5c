// Starts the server on two stores that earlier releases wrote, with rows that today's would refuse.
//
// In fixtures/old_store:
// - Ann, her meeting and its first item are each called just U+200E. That item takes 10 minutes,
//   and "parking" then takes 5. Bo needs the first, and has marked the second as useless.
// - Di chairs 101 meetings.
//
// fixtures/turkish_store has `sales_with_rules`, and then “Satış” and “SATIŞ”, of 5 minutes each.
// Di has marked the first as useless and the second as needed.
import calls { Edit, Seen }
import test_tabs { css }
import server/scenarios { TestClient, anonymous, checkpoint }
import ../share/items { Mark }
import ./account { mailed_code, signed_in }
import ./agenda
import ./attendees
import ./helpers {
  add_item, adopting, agenda_tab, attendee_id, create_meeting, items_of, leaves_at, lengthening,
  marking, merge_into, mondays_at_ten, own_times, put_after, put_in, renaming, titles,
}
import ./main { play_with_files }
import ./marks
import ./meetings { too_many_meetings }
import ./reset

with scenarios

const old_store = embed "../fixtures/old_store/"
const turkish_store = embed "../fixtures/turkish_store/"

fn play_on(store: [(Str, [u8])], scene: fn()) {
  paths = store.map(((name, _)) => "data/{name}")
  play_with_files(List.filled_by(store.size, i => (paths[i][..], store[i].1)), scene)
}

// No password in a scene matches a real hash, so they choose theirs again.
fn returning(name: Str) -> TestClient {
  since = checkpoint()
  anonymous().send(Server.reset.send_link("{name}@example.com"))
  anonymous().send(Server.reset.set_password(mailed_code(name, since), "a-password"))
  signed_in(name)
}

test "a meeting, an item and a person whose names show as nothing still open" with test_tabs {
  play_on(old_store, () => {
    (ann, bo) = (returning("ann"), returning("bo"))
    id = bo.send(Server.meetings.mine())[0].id
    expect titles(bo, id) == "\u{200e} parking"
    expect ann.open_tab("/").texts(css(".meeting strong")) == ["10:15 AM"]
    expect own_times(bo.open_tab("/meetings/{id}")) == ["10:10 AM", "10:10 AM"]

    tab = agenda_tab(ann, id)
    tab.type("Meeting name", "Sync")
    tab.click("Save meeting")
    tab.click("Edit \u{200e}")
    tab.type("Item name", "Release")
    tab.click("Save item")
    shown = bo.send(Server.meetings.overview(id))
    expect shown.details.title == "Sync" and shown.chair == "\u{200e}"
    expect titles(bo, id) == "Release parking"
  })
}

test "such names don't stand in the way of changes that enter no name" {
  play_on(old_store, () => {
    (ann, bo) = (returning("ann"), returning("bo"))
    id = bo.send(Server.meetings.mine())[0].id
    items = items_of(ann, id)
    order = items.map(item => item.id)
    bo.send(marking(id, items[0], :nice))
    expect leaves_at(bo, id) == 0
    ann.send(Server.agenda.reorder(id, order, order.reversed()))
    ann.send(adopting(ann, id))
    ann.send(Server.attendees.hand_over(id, attendee_id(ann, id, "Bo")))
    bo.send(Server.attendees.remove(id, attendee_id(bo, id, "\u{200e}")))
    bo.send(Server.agenda.remove(id, Seen.of(items[0])))
    bo.send(Server.meetings.delete(id, Seen.of(mondays_at_ten("\u{200e}"))))
    expect bo.send(Server.meetings.mine()).is_empty()
  })
}

test "old items are in the main part, and one whose name shows as nothing can be given rules" {
  play_on(old_store, () => {
    ann = returning("ann")
    id = ann.send(Server.meetings.mine())[0].id
    expect items_of(ann, id).all(item => item.part is :main and item.comes_after.is_empty())

    add_item(ann, id, "Demos", 5)
    put_in(ann, id, "\u{200e}", :closing)
    put_after(ann, id, "\u{200e}", "Demos")
    put_after(ann, id, "Demos", "parking")
    ann.send(Server.agenda.remove(id, Seen.of(items_of(ann, id)[1])))
    items = items_of(ann, id)
    expect titles(ann, id) == "parking \u{200e}" and items[1].comes_after == [items[0].id]
  })
}

test "an item whose name shows as nothing can be merged into another, but can't be the one kept" {
  play_on(old_store, () => {
    ann = returning("ann")
    id = ann.send(Server.meetings.mine())[0].id
    expect merge_into(ann, id, "parking", "\u{200e}") fails e
      and e.message == "Give that item a name before you merge another into it."
    merge_into(ann, id, "\u{200e}", "parking")
    expect items_of(ann, id).map(it => (it.title, it.minutes)) == [("parking", 15)]
  })
}

test "someone in 101 meetings keeps them, and can add one once they're in 99" with test_tabs {
  play_on(old_store, () => {
    di = returning("di")
    expect di.open_tab("/").count(css(".meeting")) == 101
    for listed in di.send(Server.meetings.mine())[..2] {
      expect create_meeting(di) fails e and e.message == too_many_meetings
      di.send(Server.meetings.delete(listed.id, Seen.of(listed.overview.details)))
    }

    expect create_meeting(di) succeeds
  })
}

test "two saved names that now count as the same both stay, until one is renamed or merged" {
  play_on(turkish_store, () => {
    (ann, di) = (returning("ann"), returning("di"))
    id = di.send(Server.meetings.mine())[0].id
    twins = items_of(di, id)[4..6]
    expect twins.map(it => it.title) == ["Satış", "SATIŞ"]
    expect di.send(Server.marks.mine(id))[4..6].map(it => it.mark) == [Mark.useless, :needed]
    expect leaves_at(di, id) == 45

    for twin in twins {
      expect ann.send(lengthening(id, twin, 6)) fails e
        and e.message == "There's already an item with that name."
    }

    if each(true, false) {
      _ = ann.send(renaming(id, twins[0], "Budget"))
      expect titles(di, id).contains("Discounts Budget SATIŞ Other")
    } else {
      merge_into(ann, id, "Satış", "SATIŞ")
      expect titles(di, id).contains("Discounts SATIŞ Other")
    }

    expect leaves_at(di, id) == 45
  })
}
