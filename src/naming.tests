import calls { Edit, ExportCall }
import json
import server/scenarios { TestClient, anonymous, checkpoint, consistently }
import ../share/visible { is_visible }
import ./account { signed_in }
import ./agenda { Topic }
import ./helpers { add_item, items_of, mondays_at_ten, release_then_parking, renaming, titles }
import ./main { play }
import ./meetings
import ./people

test "a character is invisible just when it's ignored in comparing names" {
  set_time_limit(2m)
  for code in 0..=0x10ffff {
    c = Char.of(code) else continue
    expect is_visible("{c}") == (key_of("{c}") != "")
  }
}

test "a name is visible just when it isn't the same as an empty one" (name: Text) {
  expect is_visible("{unseen_name}{name}{unseen_name}") == not is_same(name, "")
}

const unseen_name = "\u{200e} \u{ad}"

fn check_title_is_refused<T: Owned>(chair: TestClient, call: ExportCall<T>) {
  expect chair.send(call) fails e and e.message == "Enter a name of up to 80 characters."
}

test "an item or a meeting can't be given a name that shows as nothing" with scenarios {
  play(() => {
    (ann, _, id) = release_then_parking()
    (sync, nameless) = (mondays_at_ten("Sync"), mondays_at_ten(unseen_name))
    check_title_is_refused(ann, Server.agenda.add(id, Topic { title: unseen_name, minutes: 5 }))
    check_title_is_refused(ann, renaming(id, items_of(ann, id)[0], unseen_name))
    check_title_is_refused(ann, Server.meetings.create(nameless))
    check_title_is_refused(ann, Server.meetings.update(id, Edit.of(sync, nameless)))

    add_item(ann, id, "Pay\u{200e}", 5)
    expect titles(ann, id) == "Release parking Pay\u{200e}"
    expect ann.send(Server.meetings.mine()).map(it => it.overview.details) == [sync]
  })
}

test "nobody can join or be invited under a name that shows as nothing" with scenarios {
  play(() => {
    (admin, since) = (signed_in("admin"), checkpoint())
    for name in ["", unseen_name] {
      joining = json.fill(`{"name": ?, "email": "cy@example.com", "password": "a-password"}`, name)
      inviting = json.fill(`{"name": ?, "email": "cy@example.com", "role": "member"}`, name)
      for reply in [
        anonymous().post("/_calls/account/join", joining),
        admin.with_header("idempotency-key", "inviting").post("/_calls/people/invite", inviting),
      ] {
        expect reply.status() == 400
        expect reply.text_at("message") == "Enter a name of up to 100 characters."
      }
    }

    expect admin.send(Server.people.list()).map(it => it.name) == ["Admin"]
    expect consistently(20s, () => since.outgoing_calls("MAIL").is_empty())
  })
}
