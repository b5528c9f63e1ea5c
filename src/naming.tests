import calls { ExportCall }
import test_tabs { BrowserTab, css, open_tab }
import server/scenarios { TestClient, anonymous, checkpoint, consistently }
import ./account { signed_in }
import ./agenda { Topic }
import ./helpers {
  Sales, add_item, item_called, items_of, leaves_at, marking, mondays_at_ten, release_then_parking,
  renaming, sales_with_rules, titles,
}
import ./main { play }
import ./marks
import ./meetings
import ./people

test "a character is invisible just when it's ignored in comparing names" {
  set_time_limit(2m)
  for code in 0..=0x10ffff {
    c = Char.of(code) else continue
    expect is_visible("{c}") == (key_of("{c}") != "")
  }
}

test "a name is visible just when it isn't the same as an empty one" (name: Text) {
  expect is_visible("{unseen_name}{name}{unseen_name}") == not is_same(name, "")
}

const unseen_name = "\u{200e} \u{ad}"

fn check_title_is_refused<T: Owned>(chair: TestClient, call: ExportCall<T>) {
  expect chair.send(call) fails e and e.message == "Enter a name of up to 80 characters."
}

test "an item or a meeting can't be given a name that shows as nothing" with scenarios {
  play(() => {
    (ann, _, id) = release_then_parking()
    (sync, nameless) = (mondays_at_ten("Sync"), mondays_at_ten(unseen_name))
    check_title_is_refused(ann, Server.agenda.add(id, Topic { title: unseen_name, minutes: 5 }))
    check_title_is_refused(ann, renaming(id, items_of(ann, id)[0], unseen_name))
    check_title_is_refused(ann, Server.meetings.create(nameless))
    check_title_is_refused(ann, Server.meetings.update(id, Edit.of(sync, nameless)))

    add_item(ann, id, "Pay\u{200e}", 5)
    expect titles(ann, id) == "Release parking Pay\u{200e}"
    expect ann.send(Server.meetings.mine()).map(it => it.overview.details) == [sync]
  })
}

test "nobody can join or be invited under a name that shows as nothing" with scenarios {
  play(() => {
    (admin, since) = (signed_in("admin"), checkpoint())
    for name in ["", " ", unseen_name, "x".repeat(101)] {
      joining = json.fill(`{"name": ?, "email": "cy@example.com", "password": "a-password"}`, name)
      inviting = json.fill(`{"name": ?, "email": "cy@example.com", "role": "member"}`, name)
      for reply in [
        anonymous().post("/_calls/account/join", joining),
        admin.with_header("idempotency-key", "inviting").post("/_calls/people/invite", inviting),
      ] {
        expect reply.status() == 400
        expect reply.text_at("message") == "Enter a name of up to 100 characters."
      }
    }

    expect admin.send(Server.people.list()).map(it => it.name) == ["Admin"]
    expect consistently(20s, () => since.outgoing_calls("MAIL").is_empty())
  })
}

test "each form explains at its field that a name shows as nothing" with scenarios, test_tabs {
  play(() => {
    (ann, _, id) = release_then_parking()
    tab = ann.open_tab("/")
    tab.click("New meeting")
    tab.type("Starts at", "09:00")
    check_form_refuses(tab, "Meeting name", "Create meeting", 80)

    tab.visit("/meetings/{id}?section=agenda")
    check_form_refuses(tab, "Meeting name", "Save meeting", 80)
    check_form_refuses(tab, "New item", "Add item", 80)
    tab.click("Edit Release")
    check_form_refuses(tab, "Item name", "Save item", 80)

    office = signed_in("admin").open_tab("/people")
    office.type("Their email", "cy@example.com")
    check_form_refuses(office, "Their name", "Invite", 100)

    visitor = open_tab("/", browser: "phone")
    visitor.click("Create an account")
    visitor.type("Email", "cy@example.com")
    visitor.type("Password", "a-password")
    check_form_refuses(visitor, "Name", "Join", 100)
  })
}

fn check_form_refuses(tab: BrowserTab, field: Str, button: Str, limit: Int) {
  tab.type(field, unseen_name)
  tab.click(button)
  expect tab.attribute(field, "aria-invalid") == "true"
  expect tab.has_text(css("body"), "Enter a name of up to {limit} characters.")
}

// ## Turkish capitals

test "changing a Turkish name's capitals isn't renaming it, but dropping an accent is"
    with scenarios {
  play(() => {
    Sales { id, ann, di, .. } = sales_with_rules()
    spellings: List<(Title, Title)> = [
      ("Satış", "SATIŞ"), ("İşe alım", "işe alım"), ("İşe alım", "İŞE ALIM"),
    ]
    for (marked, edited) in spellings {
      _ = ann.send(renaming(id, items_of(ann, id)[2], marked))
      di.send(marking(id, item_called(di, id, marked), :useless))
      _ = ann.send(renaming(id, items_of(ann, id)[2], edited))
      expect leaves_at(di, id) == 15
      expect di.send(Server.marks.mine(id)).all(it => it.former_title is none)
      expect add_item(ann, id, marked, 5) fails e
        and e.message == "There's already an item with that name."
    }

    _ = ann.send(renaming(id, items_of(ann, id)[2], "Satış"))
    di.send(marking(id, items_of(di, id)[2], :useless))
    _ = ann.send(renaming(id, items_of(ann, id)[2], "Satis"))
    expect leaves_at(di, id) == 30
  })
}

test "a name is the same in capitals and in small letters, by Turkish rules or any other's" (
  parts: List<(Text, Bool)>,
) {
  name = parts.map(((text, is_dotted)) => text + if is_dotted { "iİ" } else { "ıI" }).join("")
  for changed in [
    unicode.upper(name),
    unicode.lower(name),
    unicode.upper(name.replace("i", "İ")),
    unicode.lower(name.replace("I", "ı").replace("İ", "i")),
  ] {
    expect is_same(name, changed)
  }
}

// Each row is one letter, in the ways that it can be typed.
const letters: List<List<Text>> = [
  ["i", "I", "İ", "ı", "I\u{307}", "i\u{307}", "ı\u{307}"],
  ["í", "Í", "İ\u{301}", "ı\u{301}"],
  ["î", "Î", "İ\u{302}", "ı\u{302}"],
  ["ị", "Ị", "İ\u{323}", "ı\u{323}", "Ị\u{307}"],
  ["ï", "Ï"],
  ["l", "L"],
  ["s", "S"],
  ["ş", "Ş", "s\u{327}"],
  ["z", "Z"],
  ["ż", "Ż", "z\u{307}"],
]

test "I, i, İ and ı are one letter, and every other accent still makes a difference" {
  var typed = List<(Int, Text)>()
  for letter, spellings in letters { typed += spellings.map(it => (letter, it)) }
  for (a, first) in typed {
    for (b, second) in typed {
      expect is_same(first, second) == (a == b)
      expect is_same("i{first}z", "I{second}Z") == (a == b)
    }
  }
}

expect is_same("Sınır", "Sinir") and is_same("Maße", "Masse")
expect told_apart(["Işık", "IŞIK", "Isik"]) == ["Işık 1", "IŞIK 2", "Isik"]
