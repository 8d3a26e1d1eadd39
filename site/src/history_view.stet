// What has happened to a claim, with each amendment's and correction's changes marked.
import icons { Icon }
import extra/diff_view
import extra/prose_diff { Paragraph, Span }
import widgets/relative_time { RelativeTime }
import ../../src/cases { ClaimId }
import ../../src/events { Event, Version }
import ../../src/history { Excerpt, ShownEntry }
import ./claim_parts { preamble }

pub view History(id: ClaimId, latest: Excerpt) {
  var brought_up: Excerpt? = none
  live shown = if @brought_up is some(brought_up) {
    joined(latest, brought_up)
  } else {
    copy latest
  }

  action show_older() {
    skip if running

    newer = copy @shown.entries
    older = await Server.history.of_claim(id, before: newer.last()?.id)
    @brought_up = Excerpt { ..older, entries: newer + older.entries }
  }

  <section>
    <h2>"History"</h2>
    <ol class="history">
      for entry in @shown.entries {
        <li>
          <EventIcon event={entry.event}/>
          <div class="stack">
            <p class="row">
              <span class="headline">{headline(entry, "the claim")}</span>
              <small class="muted"><RelativeTime at={entry.at} is_past={true}/></small>
            </p>
            <EventDetail event={entry.event}/>
            if not entry.remarks.is_blank() {
              <blockquote class="written">{entry.remarks}</blockquote>
            }
          </div>
        </li>
      }
    </ol>
    if @shown.older_count > 0 {
      <div class="row older">
        <p class="muted">
          "There {if @shown.older_count == 1 { "is" } else { "are" }} {@shown.older_count.with_noun("older entry", "older entries")}."
        </p>
        <button on.click={show_older()}>"Show older entries"</button>
      </div>
    }
  </section>
}

// `latest` moves on as entries are added. If it has left `earlier` behind altogether, that's
// dropped, so that the list never has a gap.
fn joined(latest: Excerpt, earlier: Excerpt) -> Excerpt {
  wanted = latest.older_count - earlier.older_count
  if not (0 < wanted <= earlier.entries.size) { return copy latest }
  Excerpt { ..earlier, entries: latest.entries + earlier.entries[earlier.entries.size - wanted..] }
}

// `subject` names the claim.
pub fn headline(entry: ShownEntry, subject: Str) -> Text {
  match entry.event {
    :filed(_) => "{entry.actor} filed {subject}"
    :amended(_, _) => "{entry.actor} amended {subject}"
    :corrected(_, _) => "{entry.actor} corrected {subject}"
    :withdrawn => "{entry.actor} withdrew {subject}"
    :ruled(_, is_allowed, _) =>
      "{entry.actor} {if is_allowed { "allowed" } else { "rejected" }} {subject}"
    :reopened_by_amendment(base) => "The amendment of claim {base} reopened {subject}"
    :reopened_by_prior_art =>
      "{entry.actor}'s change to the terms or the inventions reopened {subject}"
    :reopened_by_instructor => "{entry.actor} reopened {subject}"
    :reopened_by_removal =>
      "{entry.actor} reopened {subject} on removing its examiner from the class"
    :appealed => "{entry.actor} appealed the rejection of {subject}"
    :upheld => "{entry.actor} upheld the rejection of {subject}"
  }
}

pub view EventIcon(event: Event) {
  <span
    class="event-icon"
    class.success={event is :ruled(_, true, _)}
    class.danger={event is :ruled(_, false, _)}
  >
    match event {
      :filed(_) => <Icon name={icons.file_plus}/>
      :amended(_, _) => <Icon name={icons.pen_line}/>
      :corrected(_, _) => <Icon name={icons.spell_check}/>
      :withdrawn => <Icon name={icons.file_x}/>
      :ruled(_, _, _) => <Icon name={icons.stamp}/>
      :reopened_by_amendment(_)
        | :reopened_by_prior_art
        | :reopened_by_instructor
        | :reopened_by_removal => <Icon name={icons.rotate_ccw}/>
      :appealed | :upheld => <Icon name={icons.scale}/>
    }
  </span>
}

view EventDetail(event: Event) {
  match event {
    :filed(version) => <p class="muted">{sentence(version)}</p>
    :amended(was, now) | :corrected(was, now) => <diff_view.Prose
      before={paragraphs(was)}
      after={paragraphs(now)}
      whole_text={true}
    />
    :ruled(summary, is_allowed, is_supported) => {
      if not is_allowed { <p class="muted">"{summary}."</p> }
      if not is_supported {
        <p><span class="badge warning">"Against the chart"</span></p>
      }
    }
    else => {}
  }
}

fn paragraphs(version: Version) -> List<Paragraph> {
  [
    Paragraph { spans: [Span { text: version.title, marks: [:bold] }] },
    Paragraph { spans: [Span { text: sentence(version) }] },
  ]
}

fn sentence(version: Version) -> Text {
  "{preamble(version.builds_on)} {version.features.join("; ")}."
}
