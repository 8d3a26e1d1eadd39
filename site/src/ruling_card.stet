// A ruling that has been made, with its examiner, its reasons and any appeal.
import widgets/relative_time { RelativeTime }
import ../../share/prior_art { PriorArt }
import ../../src/cases { ShownRuling }

pub view RulingCard(art: PriorArt, ruling: ShownRuling, children: view()) {
  is_allowed = ruling.decision is :allowed

  <article class="card ruling" class.allowed={is_allowed}>
    <div class="stack">
      <hgroup>
        <h2>{ruling.decision.in_words(art)}</h2>
        <p>
          "Examined by "
          <Examiner ruling={ruling}/> ", "
          <RelativeTime at={ruling.made} is_past={true}/>
        </p>
      </hgroup>
      if not ruling.reasons.is_blank() { <p class="written">{ruling.reasons}</p> }
      if not ruling.is_supported {
        <p class="alert warning">"The chart doesn't support this ruling."</p>
      }
      match ruling.appeal {
        :not_made => {}
        :pending(argument) => {
          <p class="eyebrow">"On appeal to the instructor"</p>
          <blockquote class="written">{argument}</blockquote>
        }
        :dismissed => <p class="muted">"The instructor upheld this rejection on appeal."</p>
      }
      children()
    </div>
    <span class="stamp" aria-hidden="true">
      if is_allowed { "Allowed" } else { "Rejected" }
    </span>
  </article>
}

// The address is set apart from the name, which could be made to look like one.
view Examiner(ruling: ShownRuling) {
  <bdi>{ruling.examiner}</bdi>
  match ruling.address {
    :hidden => {}
    :listed(email) => { " " <span class="badge address">{email}</span> }
    :removed => {
      " " <span class="badge address warning">"Removed from the class"</span>
    }
  }
}
