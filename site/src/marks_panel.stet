// Where an attendee marks each item.
import ../../share/items { Item, Mark, length }
import ../../src/marks { OwnMark }
import ../../src/meetings { Overview }
import ./wording

pub view MarksPanel(meeting: Overview, my_marks: List<OwnMark>) {
  <div class="with-aside">
    <section class="stack">
      <hgroup>
        <h2>"Which items do you need?"</h2>
        <p>"Your marks stand from week to week. An item counts as needed until you mark it."</p>
      </hgroup>
      <ol class="running-order">
        for i, item in meeting.items {
          <MarkRow
            meeting_id={meeting.id}
            item={item}
            starts={wording.clock(meeting.details.starts, length(meeting.items[..i]))}
            saved={my_marks.first_where(it => it.item_id == item.id)}
          />
        }
      </ol>
      <small class="muted">
        "Everyone here can see which items you need. “Nice to hear” and “useless” are shown only as counts, though people may be able to work out yours."
      </small>
    </section>
  </div>
}

view MarkRow(meeting_id: Text, item: Item, starts: Text, saved: OwnMark?) {
  // A mark shows at once, and goes back if it can't be saved.
  live chosen = if Server.marks.set.pending_for(item.id) is some(call) {
    call.mark
  } else {
    saved?.mark
  }

  fn choose(mark: Mark?) { Server.marks.set(item.id, meeting_id, item.title, mark) }

  <li class="slot">
    <time>{starts}</time>
    <div>
      <strong>{item.title}</strong>
      <small class="muted">
        {wording.minutes(item.minutes)}
        if @chosen is none { " · Not marked, so needed" }
      </small>
      if saved?.former_title is some(former) {
        <small>
          <span class="warning">"This was “{former}” when you marked it. "</span>
          <button
            class="link"
            aria-label="Keep my mark for {item.title}"
            on.click={choose(@chosen)}
          >
            "Keep my mark"
          </button>
        </small>
      }
    </div>
    <div class="segmented marks" role="group" aria-label="Your mark for {item.title}">
      for mark in Mark.all {
        <button
          class="mark-{mark.name}"
          aria-label="{mark.label}: {item.title}"
          aria-pressed={@chosen == mark}
          on.click={choose(if @chosen == mark { none } else { mark })}
        >
          {mark.label}
        </button>
      }
    </div>
  </li>
}
