// helpers.tests has the items and marks that these scenes' figures come from.
import server/scenarios { TestClient }
import ./agenda
import ./feedback
import ./helpers { Team, add_item, item_called, items_of, put_in, sales_team, titles }
import ./main { play }

with scenarios

const first_order = "Actions Hiring Figures Discounts Other business Wrap-up"

fn suggested(asker: TestClient, meeting_id: Str) -> Text {
  asker.send(Server.feedback.results(meeting_id)).suggested.map(it => Text(it.title)).join(" ")
}

fn move_to(chair: TestClient, meeting_id: Str, title: Str, position: Int) {
  seen = items_of(chair, meeting_id).map(item => item.id)
  moved = item_called(chair, meeting_id, title).id
  var order = seen.filter(id => id != moved)
  order.insert(position, moved)
  chair.send(Server.agenda.reorder(meeting_id, seen, order))
}

fn sales_in_parts() -> Team {
  team = sales_team()
  put_in(team.ann, team.id, "Actions", :opening)
  put_in(team.ann, team.id, "Other business", :closing)
  put_in(team.ann, team.id, "Wrap-up", :closing)
  team
}

test "an item that changes part goes to its end, and one that's already there stays put" {
  play(() => {
    Team { id, ann, .. } = sales_team()
    expect suggested(ann, id) == "Discounts Wrap-up Actions Other business Hiring Figures"
    put_in(ann, id, "Actions", :opening)
    put_in(ann, id, "Other business", :closing)
    expect titles(ann, id) == "Actions Hiring Figures Discounts Wrap-up Other business"
    put_in(ann, id, "Wrap-up", :closing)
    put_in(ann, id, "Other business", :closing)
    put_in(ann, id, "Hiring", :main)
    expect titles(ann, id) == first_order
    expect suggested(ann, id) == "Actions Discounts Hiring Figures Other business Wrap-up"

    put_in(ann, id, "Figures", :opening)
    put_in(ann, id, "Wrap-up", :main)
    put_in(ann, id, "Actions", :main)
    expect titles(ann, id) == "Figures Hiring Discounts Wrap-up Actions Other business"
  })
}

test "a new item goes at the end of the main part" {
  play(() => {
    Team { id, ann, .. } = sales_in_parts()
    add_item(ann, id, "Parking", 4)
    expect titles(ann, id) == "Actions Hiring Figures Discounts Parking Other business Wrap-up"
  })
}

test "an item can be moved within its part, but not out of it" {
  play(() => {
    Team { id, ann, .. } = sales_in_parts()
    expect move_to(ann, id, "Hiring", 0) fails e
      and e.message == "“Hiring” has to come after “Actions”."
    expect move_to(ann, id, "Hiring", 5) fails e
      and e.message == "“Other business” has to come after “Hiring”."
    expect titles(ann, id) == first_order
    move_to(ann, id, "Wrap-up", 4)
    expect suggested(ann, id) == "Actions Discounts Hiring Figures Wrap-up Other business"
  })
}
