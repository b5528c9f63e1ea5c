// Where an attendee marks each item, and sees when that lets them leave.
import locale
import time
import ../../share/isolating { isolated, quoted }
import ../../share/items { Item, Mark, OwnMark, length }
import ../../src/marks
import ../../src/meetings { Overview }
import ../../src/report { Person, Report }
import ../../src/schedule { Stay }
import ./covers_label { CoversLabel }
import ./timeline { ExitSign, Timeline, TimelineKey }
import ./wording

pub view MarksPanel(meeting: Overview, my_marks: List<OwnMark>, report: Report) {
  me = report.people.first_where(person => person.is_you) else return
  starts = meeting.details.starts

  // A mark shows before it's saved. If it adds a need, the report's times may be too early for it.
  is_updating = Server.marks.set.pending.any(call => {
    call.args.meeting_id == meeting.id and adds_need(me, call.args.item_id, call.args.mark)
  })

  <div class="with-aside">
    <section class="stack">
      <hgroup>
        <h2>"Which items do you need?"</h2>
        <p>"Your marks stand from week to week. An item counts as needed until you mark it."</p>
      </hgroup>
      <ol class="running-order">
        for i, item in meeting.items {
          <MarkRow
            meeting_id={meeting.id}
            item={item}
            starts={wording.clock(starts, length(meeting.items[..i]))}
            saved={my_marks.first_where(it => it.item_id == item.id)}
          />
          if i < meeting.items.size - 1 and length(meeting.items[..i + 1]) == me.current.leaves_at {
            <ExitSign>
              if is_updating {
                "Updating your leaving time…"
              } else {
                "You could leave at {wording.clock(starts, me.current.leaves_at)}"
              }
            </ExitSign>
          }
        }
      </ol>
      <small class="muted">
        "Everyone here can see which items you need. “Nice to hear” and “useless” are shown only as counts, though people may be able to work out yours."
      </small>
    </section>
    <aside class="card stack your-times">
      <h2>"When you could leave"</h2>
      <OwnStay
        label="Current order"
        starts={starts}
        order={report.current}
        me={me}
        stay={if is_updating { none } else { me.current }}
      />
      <OwnStay
        label="Suggested order"
        starts={starts}
        order={report.suggested}
        me={me}
        stay={if is_updating { none } else { me.suggested }}
      />
      <TimelineKey/>
    </aside>
  </div>
}

fn adds_need(me: Person, item_id: Str, mark: Mark?) -> Bool {
  (mark else :needed) is :needed and not me.needed.has(item_id) and not me.unmarked.has(item_id)
}

view OwnStay(label: Str, starts: time.TimeOfDay, order: List<Item>, me: Person, stay: Stay?) {
  <div class="own-stay">
    if stay is some(known) {
      <p><span>{label}</span><strong>{wording.leaving(starts, known.leaves_at)}</strong></p>
      <Timeline order={order} person={me} leaves_at={known.leaves_at}/>
      <small class="muted">
        if known.leaves_at == 0 {
          "You don't need any of the items."
        } else if known.unneeded == 0 {
          "You stay {wording.minutes(known.leaves_at)}, all for items you need."
        } else {
          "You stay {wording.minutes(known.leaves_at)}, including {known.unneeded} you don't need."
        }
      </small>
    } else {
      <p><span>{label}</span><strong>"Updating…"</strong></p>
    }
  </div>
}

view MarkRow(meeting_id: Text, item: Item, starts: Text, saved: read OwnMark?) {
  // A mark shows at once, and goes back if it can't be saved.
  live chosen = if Server.marks.set.pending_for(item.id) is some(call) {
    call.mark
  } else if saved is some(own) and own.counts() {
    own.mark
  } else {
    none
  }

  fn choose(mark: Mark?) {
    Server.marks.set(item.id, meeting_id, item.title, mark, item.absorbed.size)
  }

  <li class="slot">
    <time>{starts}</time>
    <div>
      <strong>{isolated(item.title)}</strong>
      <CoversLabel item={item}/>
      <small class="muted">
        {wording.minutes(item.minutes)}
        if @chosen is none { " · Not marked, so needed" }
      </small>
      if saved is some(earlier) and not earlier.counts() {
        <small>
          <span class="warning">
            if earlier.former_title is some(former) {
              "This was {quoted(former)} when you marked it “{earlier.mark.label}”. "
            } else {
              "You marked this “{earlier.mark.label}”. "
            }
            if not earlier.still_needed.is_empty() {
              "It now also covers {locale.list(earlier.still_needed.map(it => quoted(it)))}, which you needed or hadn't marked. "
            }
          </span>
          <button
            class="link"
            aria-label="Keep my mark for {isolated(item.title)}"
            on.click={choose(earlier.mark)}
          >
            "Keep my mark"
          </button>
        </small>
      }
    </div>
    <div class="segmented marks" role="group" aria-label="Your mark for {isolated(item.title)}">
      for mark in Mark.all {
        <button
          class="mark-{mark.name}"
          aria-label="{mark.label}: {isolated(item.title)}"
          aria-pressed={@chosen == mark}
          on.click={choose(if @chosen == mark { none } else { mark })}
        >
          {mark.label}
        </button>
      }
    </div>
  </li>
}
