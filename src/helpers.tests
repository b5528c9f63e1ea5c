// What many scenes share: calls to the server, ways to read the page, and meetings to start from.
import calls { Edit, ExportCall, Seen }
import test_tabs { BrowserTab, css }
import time
import server/scenarios { TestClient }
import ../share/details { Details, Title }
import ../share/items { Item, Mark, Minutes, Part }
import ./account { joined }
import ./agenda { Topic }
import ./attendees
import ./feedback { Proposal }
import ./marks
import ./meetings
import ./merging { SeenItem }
import ./report { Person, Report }

// ## Calling the server

pub fn mondays_at_ten(title: Title) -> Details {
  Details { title, weekday: :monday, starts: time.TimeOfDay.of(10, 0, 0) else never }
}

pub fn create_meeting(chair: TestClient, title: Title = "Sync") -> Text {
  chair.send(Server.meetings.create(mondays_at_ten(title)))
}

pub fn code_of(chair: TestClient, meeting_id: Str) -> Text {
  chair.send(Server.attendees.roster(meeting_id)).invitation_code else panic("not the chair")
}

// Creates an account, which joins the meeting by its link, and gives any `marks` as `mark_all`
// does. Others see them by `name`, unless `called` is given.
pub fn admitted(
  chair: TestClient,
  meeting_id: Str,
  name: Str,
  called: Str? = none,
  marks: [Mark?] = [],
) -> TestClient {
  newcomer = joined(name, called: called)
  _ = newcomer.send(Server.attendees.join(code_of(chair, meeting_id)))
  if not marks.is_empty() { mark_all(newcomer, meeting_id, marks) }
  newcomer
}

pub fn attendee_id(asker: TestClient, meeting_id: Str, name: Str) -> Text {
  everyone = asker.send(Server.attendees.roster(meeting_id)).attendees
  everyone.first_where(it => it.name == name)?.id else panic("not in the meeting")
}

pub fn add_item(chair: TestClient, meeting_id: Str, title: Title, minutes: Minutes) {
  chair.send(Server.agenda.add(meeting_id, Topic { title, minutes }))
}

pub fn items_of(asker: TestClient, meeting_id: Str) -> List<Item> {
  asker.send(Server.meetings.overview(meeting_id)).items
}

pub fn titles(asker: TestClient, meeting_id: Str) -> Text {
  items_of(asker, meeting_id).map(item => Text(item.title)).join(" ")
}

pub fn suggested(asker: TestClient, meeting_id: Str) -> Text {
  asker.send(Server.feedback.results(meeting_id)).suggested.map(it => Text(it.title)).join(" ")
}

pub fn waits_for(asker: TestClient, meeting_id: Str, title: Str) -> List<Text> {
  ids = item_called(asker, meeting_id, title).comes_after
  items_of(asker, meeting_id).filter(it => ids.has(it.id)).map(it => Text(it.title))
}

pub fn item_called(asker: TestClient, meeting_id: Str, title: Str) -> Item {
  items_of(asker, meeting_id).first_where(it => it.title == title) else panic("not on the agenda")
}

pub fn put_in(chair: TestClient, meeting_id: Str, title: Str, part: Part) {
  chair.send(Server.agenda.set_part(meeting_id, item_called(chair, meeting_id, title).id, part))
}

pub fn put_after(chair: TestClient, meeting_id: Str, title: Str, earlier_title: Str) {
  (item, earlier) =
    (item_called(chair, meeting_id, title), item_called(chair, meeting_id, earlier_title))
  chair.send(Server.agenda.add_rule(meeting_id, item.id, earlier.id))
}

pub fn editing(meeting_id: Str, item: Item, title: Title, minutes: Minutes) -> ExportCall<Topic> {
  seen = Topic { title: item.title, minutes: item.minutes }
  Server.agenda.update(meeting_id, item.id, Edit.of(seen, Topic { title, minutes }))
}

pub fn renaming(meeting_id: Str, item: Item, title: Title) -> ExportCall<Topic> {
  editing(meeting_id, item, title, item.minutes)
}

pub fn lengthening(meeting_id: Str, item: Item, minutes: Minutes) -> ExportCall<Topic> {
  editing(meeting_id, item, item.title, minutes)
}

pub fn merging(meeting_id: Str, merged: Item, kept: Item) -> ExportCall<()> {
  Server.agenda.merge(meeting_id, as_seen(merged), as_seen(kept))
}

fn as_seen(item: Item) -> SeenItem {
  SeenItem { id: item.id, title: item.title, minutes: item.minutes }
}

pub fn merge_into(chair: TestClient, meeting_id: Str, title: Str, kept_title: Str) {
  (item, kept) = (item_called(chair, meeting_id, title), item_called(chair, meeting_id, kept_title))
  chair.send(merging(meeting_id, item, kept))
}

pub fn marking(meeting_id: Str, item: Item, mark: Mark?) -> ExportCall<()> {
  Server.marks.set(item.id, meeting_id, item.title, mark, item.absorbed.size)
}

// Marks the agenda's items in their current order.
pub fn mark_all(person: TestClient, meeting_id: Str, choices: [Mark?]) {
  for i, item in items_of(person, meeting_id) {
    if choices[i] is not none { person.send(marking(meeting_id, item, choices[i])) }
  }
}

// The call that adopts the suggestion as it now stands.
pub fn adopting(asker: TestClient, meeting_id: Str) -> ExportCall<()> {
  Report { current, suggested, totals, .. } = asker.send(Server.feedback.results(meeting_id))
  proposal = Proposal { current, suggested, saving: totals.current - totals.suggested }
  Server.feedback.adopt(meeting_id, Seen.of(proposal))
}

// Their own row of the meeting's report.
pub fn own_row(person: TestClient, meeting_id: Str) -> Person {
  rows = person.send(Server.feedback.results(meeting_id)).people
  rows.first_where(it => it.is_you) else panic("they attend")
}

// The minute at which someone can leave, in the current order.
pub fn leaves_at(person: TestClient, meeting_id: Str) -> Int {
  own_row(person, meeting_id).current.leaves_at
}

// ## Through the page

pub fn agenda_tab(person: TestClient, meeting_id: Str) -> BrowserTab {
  person.open_tab("/meetings/{meeting_id}?section=agenda")
}

pub fn leaving_tab(person: TestClient, meeting_id: Str) -> BrowserTab {
  person.open_tab("/meetings/{meeting_id}?section=leaving")
}

// The reader's leaving times, in the current order and then the suggested one.
pub fn own_times(tab: BrowserTab) -> List<Text> { tab.texts(css(".own-stay strong")) }

// The marks that are shown as chosen.
pub fn pressed(tab: BrowserTab) -> List<Text> { tab.texts(css(".marks [aria-pressed=true]")) }

// Why each mark that has to be confirmed has stopped counting.
pub fn warnings(tab: BrowserTab) -> List<Text> { tab.texts(css(".slot .warning")) }

pub fn feedback_totals(tab: BrowserTab) -> List<Text> { tab.texts(css(".stats dt + dd")) }

// ## Meetings to start from

// Returns Ann, who chairs the meeting and has marked nothing, Bo, who can leave it at 10:10, and
// its id.
pub fn release_then_parking() -> (TestClient, TestClient, Text) {
  ann = joined("Ann")
  id = create_meeting(ann)
  add_item(ann, id, "Release", 10)
  add_item(ann, id, "parking", 5)
  bo = admitted(ann, id, "Bo", marks: [:needed, :useless])
  (ann, bo, id)
}

pub data Team { id: Text, ann: TestClient, bo: TestClient, cy: TestClient, di: TestClient }

// The meeting that the scenes' figures are worked out from, by hand. Ann chairs it, at 10:00.
//
//              min   Ann      Bo       Cy        Di        need it   per minute
//     Metrics   20   needed   useless  nice      useless   1         0.05
//     Hiring    15   nice     nice     unmarked  useless   1         0.067
//     Parking    3   useless  useless  nice      useless   0         0
//     Release   10   needed   needed   needed    nice      3         0.3
//
// So the suggested order is Release, Hiring, Metrics, Parking.
pub fn marked_team() -> Team {
  ann = joined("Ann")
  id = create_meeting(ann)
  for (title, minutes) in [("Metrics", 20), ("Hiring", 15), ("Parking", 3), ("Release", 10)] {
    add_item(ann, id, title, minutes)
  }

  (di, bo, cy) = (admitted(ann, id, "Di"), admitted(ann, id, "Bo"), admitted(ann, id, "Cy"))
  mark_all(ann, id, [:needed, :nice, :useless, :needed])
  mark_all(bo, id, [:useless, :nice, :useless, :needed])
  mark_all(cy, id, [:nice, none, :nice, :needed])
  mark_all(di, id, [:useless, :useless, :useless, :nice])
  Team { id, ann, bo, cy, di }
}

pub data Sales {
  id: Text,
  ann: TestClient,
  bo: TestClient,
  cy: TestClient,
  di: TestClient,
  ed: TestClient,
}

// The meeting that placement rules are tried on, before it has any. Ann chairs it, at 10:00, and
// has marked nothing. The others have marked what they don't need as useless.
//
//                     min   also needed by
//     Actions           5   Di
//     Hiring           10   Di
//     Figures          15   Bo
//     Discounts         5   Bo, Cy and Ed
//     Other business    3
//     Wrap-up           2
pub fn sales_team() -> Sales {
  ann = joined("Ann")
  id = create_meeting(ann, "Sales")
  for (title, minutes) in [
    ("Actions", 5), ("Hiring", 10), ("Figures", 15), ("Discounts", 5), ("Other business", 3),
    ("Wrap-up", 2),
  ] {
    add_item(ann, id, title, minutes)
  }

  bo = admitted(ann, id, "Bo", marks: [:useless, :useless, :needed, :needed, :useless, :useless])
  cy = admitted(ann, id, "Cy", marks: [:useless, :useless, :useless, :needed, :useless, :useless])
  di = admitted(ann, id, "Di", marks: [:needed, :needed, :useless, :useless, :useless, :useless])
  ed = admitted(ann, id, "Ed", marks: [:useless, :useless, :useless, :needed, :useless, :useless])
  Sales { id, ann, bo, cy, di, ed }
}

pub fn sales_in_parts() -> Sales {
  team = sales_team()
  put_in(team.ann, team.id, "Actions", :opening)
  put_in(team.ann, team.id, "Other business", :closing)
  put_in(team.ann, team.id, "Wrap-up", :closing)
  team
}

pub fn sales_with_rules() -> Sales {
  team = sales_in_parts()
  put_after(team.ann, team.id, "Discounts", "Figures")
  team
}
