import calls { Seen }
import tasks
import test_tabs { BrowserTab, css }
import server/scenarios { TestClient, becomes_true, kill, start, wait }
import ./account { joined, signed_in }
import ./agenda { Disguise }
import ./helpers {
  Sales, add_item, admitted, create_meeting, item_called, items_of, leaves_at, mark_all, marking,
  own_times, pressed, release_then_parking, renaming, sales_with_rules,
}
import ./main { play }
import ./feedback

with scenarios

// Returns the chair and an attendee of a meeting with two items, and its id.
fn two_items() -> (TestClient, TestClient, Text) {
  ann = joined("Ann")
  id = create_meeting(ann)
  for title in ["Budget", "Parking"] { add_item(ann, id, title, 10) }
  bo = admitted(ann, id, "Bo")
  (ann, bo, id)
}

fn own_marks(person: TestClient, id: Str) -> List<Mark> {
  person.send(Server.marks.mine(id)).map(it => it.mark)
}

test "an attendee marks, changes and clears, and nobody else's marks move" with test_tabs {
  play(() => {
    (ann, bo, id) = two_items()
    tab = bo.open_tab("/meetings/{id}")
    for choice in ["Needed: Budget", "Useless: Parking", "Nice to hear: Budget"] {
      tab.click(choice)
    }

    expect pressed(tab) == ["Nice to hear", "Useless"]
    tab.click("Useless: Parking")
    expect pressed(tab) == ["Nice to hear"] and tab.is_visible("10 min · Not marked, so needed")
    expect own_marks(bo, id) == [:nice] and own_marks(ann, id).is_empty()
  })
}

test "a mark shows at once, and goes back if it can't be saved" with test_tabs {
  play(() => {
    (_, bo, id) = two_items()
    tab = bo.open_tab("/meetings/{id}")
    tab.set_network(:offline)
    tab.click("Useless: Budget")
    expect pressed(tab) == ["Useless"]
    wait(1m)
    expect pressed(tab).is_empty() and tab.has_text(css("body"), "The server can't be reached")
  })
}

test "someone who has just said that they need an item isn't told to leave before it"
    with test_tabs {
  play(() => {
    (_, bo, id) = two_items()
    mark_all(bo, id, [:needed, :useless])
    tab = bo.open_tab("/meetings/{id}")
    tab.set_network(:offline)
    tab.click("Needed: Parking")
    expect pressed(tab) == ["Needed", "Needed"]
    expect not tab.is_visible("You could leave at 10:10 AM")
    expect not tab.has_text(css(".your-times"), "10:10 AM")
  })
}

test "the exit sign waits while a new need is on its way, and then moves" with test_tabs {
  play(() => {
    Sales { id, di, .. } = sales_with_rules()
    tab = di.open_tab("/meetings/{id}")
    items_and_signs = css(".running-order :is(.slot strong, .exit-sign)")
    tab.set_network(:offline)
    tab.click("Needed: Discounts")
    expect tab.texts(items_and_signs) == [
      "Actions",
      "Hiring",
      "Updating your leaving time…",
      "Figures",
      "Discounts",
      "Other business",
      "Wrap-up",
    ]

    tab.set_network(:ok)
    wait(8s)
    expect tab.texts(items_and_signs) == [
      "Actions",
      "Hiring",
      "Figures",
      "Discounts",
      "You could leave at 10:35 AM",
      "Other business",
      "Wrap-up",
    ]
    expect own_times(tab) == ["10:35 AM", "10:35 AM"]
  })
}

// For `two_items`, by how many of them someone stays for.
const leaving_times: List<Text> = ["Can skip it", "10:10 AM", "10:20 AM"]

fn is_shown_as_needed(tab: BrowserTab, title: Str) -> Bool {
  ["Nice to hear", "Useless"].all(
    mark => tab.attribute("{mark}: {title}", "aria-pressed") != "true"
  )
}

// Returns the time that the buttons call for. No time on the screen may be too early for them.
fn check_against_buttons(tab: BrowserTab) -> Text {
  is_needed = ["Budget", "Parking"].map(title => is_shown_as_needed(tab, title))
  stays_for = (is_needed.find_last_where(it => it) else -1) + 1
  times = own_times(tab)
  for early in leaving_times[..stays_for] {
    expect times[0] != early and not tab.is_visible("You could leave at {early}")
  }

  // Whichever order is suggested, the needed items take this long.
  expect not leaving_times[..is_needed.count(it => it)].has(times[1])
  leaving_times[stays_for]
}

test "the leaving times on the screen never contradict the marks beside them" (
  saved: [Mark?; 2],
  presses: [(Bool, Mark); 4],
) with test_tabs {
  set_time_limit(2m)
  play(() => {
    (_, bo, id) = two_items()
    mark_all(bo, id, saved)
    tab = bo.open_tab("/meetings/{id}")
    tab.set_network(:late_request(3s))
    for (is_first, mark) in presses {
      tab.click("{mark.label}: {if is_first { "Budget" } else { "Parking" }}")
      _ = check_against_buttons(tab)
      wait(2s)
      _ = check_against_buttons(tab)
    }

    wait(20s)
    expect own_times(tab)[0] == check_against_buttons(tab)
  })
}

test "a mark stays when its item is renamed, and its owner is asked to check it" with test_tabs {
  play(() => {
    (ann, bo, id) = two_items()
    mark_all(bo, id, [:needed, :useless])
    _ = ann.send(renaming(id, item_called(ann, id, "Parking"), "Pay"))
    tab = bo.open_tab("/meetings/{id}")
    expect tab.has_text(css("main"), "This was “Parking” when you marked it “Useless”.")
    tab.click("Keep my mark for Pay")
    expect not tab.has_text(css("main"), "Parking") and own_marks(bo, id) == [:needed, :useless]
  })
}

test "nobody is told that they can miss Pay because they called Parking useless" with test_tabs {
  play(() => {
    (ann, bo, id) = two_items()
    mark_all(bo, id, [:needed, :useless])
    _ = ann.send(renaming(id, item_called(ann, id, "Parking"), "Pay"))
    tab = bo.open_tab("/")
    expect tab.texts(css(".meeting :is(strong, .badge)")) == ["10:20 AM", "1 item to mark"]

    tab.click("Sync")
    expect pressed(tab) == ["Needed"] and tab.is_visible("10 min · Not marked, so needed")
    tab.click(each("Keep my mark for Pay", "Useless: Pay"))
    expect pressed(tab) == ["Needed", "Useless"] and tab.is_visible("You could leave at 10:10 AM")
  })
}

test "a mark that arrives after its item was renamed is refused" with test_tabs {
  play(() => {
    (ann, bo, id) = two_items()
    tab = bo.open_tab("/meetings/{id}")
    tab.set_network(:late_request(2s))
    tab.click("Useless: Parking")
    _ = ann.send(renaming(id, item_called(ann, id, "Parking"), "Pay"))
    expect becomes_true(5s, () => tab.has_text(css("body"), "That item is now called “Pay”."))
    expect own_marks(bo, id).is_empty()
  })
}

test "correcting “parking” to “Parking” leaves its marks counting" with test_tabs {
  play(() => {
    (ann, bo, id) = release_then_parking()
    parking = items_of(bo, id)[1]
    _ = ann.send(renaming(id, parking, "Parking"))
    tab = bo.open_tab("/")
    expect tab.texts(css(".meeting :is(strong, .badge)")) == ["10:10 AM"]
    tab.click("Sync")
    expect pressed(tab) == ["Needed", "Useless"] and not tab.is_visible("Keep my mark for Parking")
    expect bo.send(Server.feedback.results(id)).totals.useless == 5

    // This is what a screen that still shows “parking” sends.
    bo.send(marking(id, parking, :nice))
    totals = bo.send(Server.feedback.results(id)).totals
    expect (totals.nice, totals.useless) == (5, 0)
  })
}

test "“par king” sets a mark for “parking” aside, and “PARKING” brings it back" with test_tabs {
  play(() => {
    (ann, bo, id) = release_then_parking()
    parking = items_of(bo, id)[1]
    _ = ann.send(renaming(id, parking, "par king"))
    tab = bo.open_tab("/meetings/{id}")
    expect leaves_at(bo, id) == 15 and tab.is_visible("Keep my mark for par king")
    expect bo.send(marking(id, parking, :nice)) fails e
      and e.message == "That item is now called “par king”. Please mark it again."

    _ = ann.send(renaming(id, items_of(ann, id)[1], "PARKING"))
    tab.reload()
    expect tab.is_visible("You could leave at 10:10 AM")
    expect not tab.is_visible("Keep my mark for PARKING")
  })
}

// Each is as near to the others as it can be without being the same name.
const near_names: List<Text> = ["Pay résumé", "Pay resume", "Payrésumé", "Pay-résumé"]

test "a mark counts just while its item has the name that was marked, however each is spelled" (
  first: Disguise,
  second: Disguise,
) {
  set_time_limit(2m)
  play(() => {
    ann = joined("Ann")
    id = create_meeting(ann)
    add_item(ann, id, first.apply(near_names[0]), 5)
    waiving = marking(id, items_of(ann, id)[0], :useless)
    ann.send(waiving)
    for name in reverse near_names {
      is_same = name == near_names[0]
      _ = ann.send(renaming(id, items_of(ann, id)[0], second.apply(name)))
      expect leaves_at(ann, id) == if is_same { 0 } else { 5 }
      expect ann.send(Server.marks.mine(id)).map(it => it.former_title is none) == [is_same]
      expect ann.post_call(waiving).status() == if is_same { 200 } else { 400 }
    }
  })
}

test "a mark for a removed item is refused, and doesn't go to a new one of the same name" {
  play(() => {
    (ann, bo, id) = two_items()
    parking = items_of(bo, id)[1]
    bo.send(marking(id, parking, :nice))
    ann.send(Server.agenda.remove(id, Seen.of(parking)))
    add_item(ann, id, "Parking", 10)
    expect bo.send(marking(id, parking, :useless)) fails e
      and e.message == "That item has been taken off the agenda."
    expect own_marks(bo, id).is_empty()
  })
}

test "no mark is lost when two people each send two at once" {
  play(() => {
    (ann, bo, id) = two_items()
    (people, items) = ([copy ann, copy bo], items_of(ann, id))
    choices = [Mark.needed, :nice, :useless, :needed]
    simulate(only: [], () => {
      _ = tasks.map_index(4, i => people[i / 2].post_call(marking(id, items[i % 2], choices[i])))
    })

    expect own_marks(ann, id) + own_marks(bo, id) == choices
  })
}

test "marks last through a crash, and stand in later weeks" {
  play(() => {
    (_, bo, id) = two_items()
    mark_all(bo, id, [:nice, :useless])
    kill()
    wait(24h * 15)
    start([])
    expect own_marks(signed_in("Bo"), id) == [:nice, :useless]
  })
}
