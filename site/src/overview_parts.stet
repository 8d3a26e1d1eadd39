// The lists on an exercise's first screen.
import widgets/relative_time { RelativeTime }
import ../../src/docket { DocketRow, Queue }
import ../../src/history { ShownEntry }
import ../../src/overview { Overview }
import ./claim_parts { ExamineNext, case_address }
import ./history_view { EventIcon, headline }

pub view StudentTasks(exercise_id: Str, figures: Overview, queue: Queue) {
  <section class="card stack">
    <h2>"Your next steps"</h2>
    <ul class="list tasks">
      if not figures.has_filed {
        <li>
          <div>
            "Write your first claim"
            <small>"Find some features that no earlier invention has together."</small>
          </div>
          <a class="button" href="/exercises/{exercise_id}/claims/new">"Write a claim"</a>
        </li>
      }
      for row in figures.to_look_at key row.id.number {
        <li>
          <div>
            "Your claim {row.id.number} was rejected"
            <small>"{row.title}, examined by {row.examiner}"</small>
          </div>
          <a class="button" href={case_address(row.id)}>"Answer it"</a>
        </li>
      }
      <li>
        if queue.size == 0 {
          <div>
            "No classmate's claim is waiting"<small>"They'll appear here as they're filed."</small>
          </div>
        } else {
          <div>"{queue.size.with_noun("claim needs", "claims need")} an examiner"</div>
          <ExamineNext queue={queue}/>
        }
      </li>
    </ul>
  </section>
}

pub view InstructorTasks(rows: [DocketRow]) {
  <section class="card stack">
    <h2>"To review"</h2>
    if rows.is_empty() {
      <p class="muted">"There are no appeals, and no rulings against the chart."</p>
    }
    <ul class="list tasks">
      for row in rows key "{row.id.author_id}/{row.id.number}" {
        <li>
          <div>
            <a href={case_address(row.id)}>"{row.author}'s claim {row.id.number}"</a>
            <small>"{row.title}, {row.standing.name} by {row.examiner}"</small>
          </div>
          if row.is_on_appeal {
            <span class="badge primary">"On appeal"</span>
          } else {
            <span class="badge warning">"Against the chart"</span>
          }
        </li>
      }
    </ul>
  </section>
}

pub view Activity(entries: [ShownEntry]) {
  <section class="card stack">
    <h2>"Lately"</h2>
    if entries.is_empty() { <p class="muted">"Nobody has filed a claim yet."</p> }
    <ul class="list activity">
      for entry in entries {
        <li>
          <EventIcon event={entry.event}/>
          <div>
            <a href={case_address(entry.about)}>{headline(entry, subject(entry))}</a>
            <small><RelativeTime at={entry.at} is_past={true}/></small>
          </div>
        </li>
      }
    </ul>
  </section>
}

fn subject(entry: ShownEntry) -> Text {
  if entry.event is :filed(_) | :amended(_, _) | :corrected(_, _) | :withdrawn | :appealed {
    "their claim {entry.about.number}"
  } else {
    "{entry.author}'s claim {entry.about.number}"
  }
}
