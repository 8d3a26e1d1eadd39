// The pieces of a claim that several screens show.
import icons { Icon }
import ../../share/terms { Tree }
import ../../src/application { Wording }
import ../../src/cases { ClaimId }
import ../../src/claims { Standing }
import ../../src/docket { Queue }

pub fn case_address(id: ClaimId) -> Href {
  "/exercises/{id.exercise_id}/docket/{id.author_id}/{id.number}"
}

pub fn preamble(builds_on: Int?) -> Text {
  base = builds_on else return "An invention comprising:"
  "The invention of claim {base}, further comprising:"
}

// Reads as one sentence, such as "An invention comprising: seat; leg; and screw."
pub view ClaimText(tree: Tree, wording: Wording) {
  <p class="claim-text">
    "{preamble(wording.builds_on)} "
    last = wording.features.size - 1
    for i, feature in wording.features key i {
      if i == last and i > 0 { "and " }
      <b>{tree.name(feature)}</b>
      if i == last { "." } else { "; " }
    }
  </p>
}

pub table standing_label(standing: Standing) -> Str {
  :waiting   => "Waiting"
  :allowed   => "Allowed"
  :rejected  => "Rejected"
  :withdrawn => "Withdrawn"
}

pub view StandingBadge(standing: Standing) {
  <span
    class="badge standing"
    class.warning={standing is :waiting}
    class.success={standing is :allowed}
    class.danger={standing is :rejected}
  >
    {standing_label(standing)}
  </span>
}

pub view ChartAnswer(is_anticipated: Bool, is_undisclosed: Bool) {
  <span class="answers">
    if is_anticipated {
      <span class="status danger">"Anticipated"</span>
    } else {
      <span class="status success">"New"</span>
    }
    if is_undisclosed { <span class="status danger">"Undisclosed"</span> }
  </span>
}

pub view ExamineNext(queue: Queue) {
  next = queue.next else return

  <a class="button primary" href={case_address(next)}>
    "Examine the next claim"<Icon name={icons.arrow_right}/>
  </a>
}
