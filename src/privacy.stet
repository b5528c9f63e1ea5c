// Proves that a meeting's marks and its agenda make no difference to what a query sends anyone
// outside it, even in a refusal. Nothing calls this code. Add a function for each new query.
import server/backend { User }
import server/members { Members }
import server/private_rows { Private }
import ../share/items { Item }
import ./access { Viewer }
import ./attendees
import ./counting { Marks }
import ./feedback
import ./marks
import ./meetings
import ./state { Meeting, State }

pub type Change = marks(person_id: Text, marks: Marks) | agenda(List<Item>)
pub data Secret { meeting_id: Text, change: Change }

type Outcome<T, E> = replied(T) | refused(E)

fn outcome<T: Owned, E>(db: State, ask: fn(State) -> T fails E) -> Outcome<T, E> {
  :replied(ask(db) catch refusal { return :refused(refusal) })
}

// Asks, changes the secret, and asks again.
fn is_hidden<T: Owned, E>(
  edit db: State,
  user: User,
  secret: Secret,
  ask: fn(State) -> T fails E,
) -> ProofOnly<Bool> fails nothing {
  id = secret.meeting_id
  if db.attendees.has((id, user.id)) { return proof_only(true) }
  before = outcome(db, ask)
  match secret.change {
    :marks(person_id, chosen) => db.marks.put((id, person_id), Private(id, chosen))
    :agenda(items) => if db.meetings.get(id) is some(meeting) {
      db.meetings.put(id, Meeting { ..meeting, items })
    }
  }

  after = outcome(db, ask)
  proof_only(identical(before, after))
}

pub fn hidden_from_results(
  edit db: State,
  user: User,
  secret: Secret,
  asked: Text,
) -> ProofOnly<Bool> fails nothing {
  claim result

  is_same = is_hidden(edit db, user, secret, it => feedback.results(user, it, asked))
  prove every viewer: Viewer {
    if viewer.meeting_id != secret.meeting_id
        and viewer.report(old db) returns first
        and viewer.report(db) returns second {
      identical(first, second)
    }
  } by {
    access.same_report(viewer, old db, db, secret.meeting_id)
  }

  is_same
}

pub fn hidden_from_own_marks(
  edit db: State,
  user: User,
  secret: Secret,
  asked: Text,
) -> ProofOnly<Bool> fails nothing {
  claim result

  is_hidden(edit db, user, secret, it => marks.mine(user, it, asked))
}

pub fn hidden_from_overview(
  edit db: State,
  user: User,
  secret: Secret,
  asked: Text,
) -> ProofOnly<Bool> fails nothing {
  claim result

  is_hidden(edit db, user, secret, it => meetings.overview(user, it, asked))
}

pub fn hidden_from_roster(
  edit db: State,
  user: User,
  secret: Secret,
  asked: Text,
) -> ProofOnly<Bool> fails nothing {
  claim result

  is_hidden(edit db, user, secret, it => attendees.roster(user, it, asked))
}

pub fn hidden_from_disabled(
  edit db: State,
  accounts: Members,
  user: User,
  secret: Secret,
  asked: Text,
) -> ProofOnly<Bool> fails nothing {
  claim result

  is_hidden(edit db, user, secret, it => attendees.disabled_for(user, it, accounts, asked))
}

// `attendees.invitation` claims to send just what `invitation_for` does.
pub fn hidden_from_invitation(
  edit db: State,
  accounts: Members,
  user: User,
  secret: Secret,
  asked: Text,
) -> ProofOnly<Bool> fails nothing {
  claim result

  is_hidden(edit db, user, secret, it => attendees.invitation_for(user, it, accounts, asked))
}

pub fn hidden_from_first_screen(edit db: State, user: User, secret: Secret) -> ProofOnly<Bool>
    fails nothing {
  claim result

  is_same = is_hidden(edit db, user, secret, it => meetings.mine(user, it))
  proof meetings.same_first_screen(user, old db, db, secret.meeting_id)
  is_same
}
