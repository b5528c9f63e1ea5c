// What the suggested order would gain or cost, and the chair's button to adopt it.
import calls
import widgets/toasts
import ../../share/items { has_rules }
import ../../src/agenda
import ../../src/feedback { Proposal }
import ../../src/meetings { Overview }
import ../../src/report { Report }
import ./wording

pub view Suggestion(meeting: Overview, report: Report) {
  live proposal = Proposal {
    current: report.current,
    suggested: report.suggested,
    saving: report.totals.current - report.totals.suggested,
  }

  live decision = calls.deciding_on(@proposal)
  live kept_longer = report.people.count(it => it.suggested.leaves_at > it.current.leaves_at)

  <div class="suggestion">
    <hgroup>
      <h2 class="verdict">{verdict(@proposal)}</h2>
      <p>
        if report.current.any(has_rules) {
          "It keeps the chair's placement rules. In the main part, it puts first the items that the most people need for each minute they take, together with any that they have to come after."
        } else {
          "It puts first the items that the most people need for each minute they take."
        }
        if @kept_longer > 0 {
          <strong>
            " {@kept_longer.with_noun("person", "people")} would have to stay longer."
          </strong>
        }
      </p>
      if report.price > 0 {
        <p class="price">
          "Placement rules cost {wording.minutes(report.price)} of people's time a week"
        </p>
      }
    </hgroup>
    if meeting.is_chair and report.suggested != report.current {
      <button
        class.primary={@proposal.saving > 0}
        on.click={
          adopted = copy @proposal
          await Server.feedback.adopt(meeting.id, @decision.seen)
          offer_undo(meeting.id, adopted)
        }
      >
        "Use the suggested order"
      </button>
    }
  </div>
}

// The suggestion follows a rule of thumb, so it isn't always an improvement.
fn verdict(proposal: Proposal) -> Text {
  amount = "{wording.minutes(proposal.saving.abs())} of people's time a week"
  if proposal.suggested == proposal.current {
    return "The agenda is already in the suggested order"
  }

  if proposal.saving > 0 { return "The suggested order would save {amount}" }
  if proposal.saving < 0 { return "The suggested order would cost {amount}" }
  "The suggested order would save no time overall"
}

action offer_undo(meeting_id: Text, adopted: Proposal) {
  overlap if running

  if await toasts.show_with_button("The agenda has been reordered.", "Undo", kind: :success) {
    (seen, order) = (adopted.suggested.map(item => item.id), adopted.current.map(item => item.id))
    await Server.agenda.reorder(meeting_id, seen, order)
  }
}
