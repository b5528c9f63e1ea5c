// What a meeting's marks add up to, and adopting the order that they suggest.
import calls { Seen }
import server/backend { User }
import ../share/items { Item }
import ./access
import ./placement { keeps_rules }
import ./promises {
  attends, chairs, figures_are_true, has_both_orders, leaves_on_time, lists_everyone_once,
  only_agenda_differs, saved_agenda,
}
import ./report { Report, saving_is_real }
import ./state { Meeting, State }

export query results(user: User, db: State, meeting_id: Text) -> Report {
  claim succeeds == attends(db, meeting_id, user.id)
  claim if succeeds { lists_everyone_once(db, meeting_id, user.id, result.people) }
  claim if succeeds { has_both_orders(db, meeting_id, result) }
  claim if succeeds {
    figures_are_true(db, meeting_id, result) and saving_is_real(result)
  }

  claim if succeeds {
    every person in result.people { leaves_on_time(db, meeting_id, result, person) }
  }

  access.attendee(db, user, meeting_id).report(db)
}

// What the chair is deciding on. `saving` is in person-minutes a week, and can be negative.
pub data Proposal { current: List<Item>, suggested: List<Item>, saving: Int }

export mutation adopt(user: User, edit db: State, meeting_id: Text, seen: Seen<Proposal>) {
  // The chair can adopt just the suggestion that `results` gives now.
  claim succeeds
    == (chairs(old db, meeting_id, user.id)
      and is_proposed(seen.value, results(user, old db, meeting_id)))
  claim if succeeds { only_agenda_differs(old db, db, meeting_id) }
  claim if succeeds { saved_agenda(db, meeting_id) == seen.value.suggested }
  claim if succeeds {
    is_permutation(saved_agenda(db, meeting_id), saved_agenda(old db, meeting_id))
  }

  claim if keeps_rules(saved_agenda(old db, meeting_id)) {
    keeps_rules(saved_agenda(db, meeting_id))
  }

  viewer = access.chair(db, user, meeting_id)
  Report { current, suggested, totals, .. } = viewer.report(db)
  seen.check_unchanged(
    Proposal { current, suggested, saving: totals.current - totals.suggested },
    message: "The suggestion has changed since you saw it. Please have another look.",
  )
  db.meetings.put(meeting_id, Meeting { ..viewer.meeting, items: suggested })
}

spec fn is_proposed(proposal: Proposal, report: Report) -> Bool {
  proposal.current == report.current
    and proposal.suggested == report.suggested
    and proposal.saving == report.totals.current - report.totals.suggested
}
