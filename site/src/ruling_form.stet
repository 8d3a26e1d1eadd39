// An examiner's decision on a classmate's claim.
import calls
import drafts
import editing { Draft }
import xxh
import ../../share/chart { Column }
import ../../share/coverage { Coverage }
import ../../share/decision { Decision }
import ../../share/prior_art { InventionId, PriorArt }
import ../../share/terms { Tree }
import ../../src/application { Remarks }
import ../../src/cases { CaseFile }
import ../../src/narrower { Narrower, NarrowerClaim }
import ../../src/rulings
import ./claim_parts { ClaimText }
import ./layout { TextArea }

table Ground  | label: Str              | hint: Str                                      | cites: Int {
  allowed     | "Allow"                 | "It's new, and it isn't obvious."              | 0
  anticipated | "Reject as anticipated" | "One invention already has every feature."     | 1
  obvious     | "Reject as obvious"     | "Anyone would think of combining two of them." | 2
  unclear     | "Reject as unclear"     | "The features don't add up to an invention."   | 0
  undisclosed | "Reject as undisclosed" | "The client's invention lacks a feature."      | 0
}

fn Ground.is_offered(self, art: PriorArt) -> Bool {
  @cites <= art.inventions.size and (self is not :undisclosed or art.client is not none)
}

fn Ground.explained(self, art: PriorArt) -> Text {
  if self is :allowed and art.client is not none {
    return "{@hint} The client's invention has every feature of the claim."
  }

  @hint
}

// It's none until the inventions that the ground needs have been chosen.
fn decided(ground: Ground, first: InventionId?, second: InventionId?) -> Decision? {
  match ground {
    :allowed => :allowed
    :anticipated => :anticipated(try first)
    :obvious => :obvious(try first, try second)
    :unclear => :unclear
    :undisclosed => :undisclosed
  }
}

fn digest(shown: Str) -> Text { "{xxh.xxh32(shown)}" }

// What the form holds. Its digests say what the examiner was shown, so that a reload doesn't bring
// a choice back for something else.
data Entries {
  case_digest: Text = "",
  ground: Ground? = none,
  first: InventionId? = none,
  second: InventionId? = none,
  is_together: Bool = false,
  list_digest: Text = "",
  reasons: Remarks = "",
}

pub view RulingForm(art: PriorArt, file: CaseFile) {
  live reading = calls.deciding_on(file.case)
  live listing = calls.deciding_on(file.narrower)
  live case_digest = digest("{file.case}")
  live list_digest = digest("{file.narrower else Narrower {}}")

  // A kept draft only goes back in the form if its preset is the same. Otherwise it's quoted.
  var draft = Draft.of(Entries {}).preset((edit new) => new.case_digest.set(@case_digest))
  live ground = @draft.ground.value() else none
  live choice = if @ground is some(ground) {
    decided(ground, @draft.first.value() else none, @draft.second.value() else none)
  } else {
    none
  }

  live offered: List<NarrowerClaim> = if @ground == :allowed {
    file.narrower?.claims else []
  } else {
    []
  }

  // The draft may come back with a tick that was for another list.
  task untick_if_out_of_date {
    restart on @draft.list_digest.text()

    if @draft.list_digest.text() != @list_digest { @draft.is_together.set(false) }
  }

  fn send(entries: Entries) {
    if entries.ground is none {
      fail calls.invalid("Choose whether to allow or reject the claim.")
    }

    chosen =
      copy (@choice else fail calls.invalid("Choose the inventions that your rejection cites."))
    if entries.is_together and not @offered.is_empty() {
      await Server.rulings.rule(@reading.seen, chosen, entries.reasons, along: @listing.seen)
    } else {
      await Server.rulings.rule(@reading.seen, chosen, entries.reasons)
    }
  }

  <form
    class="card ruling-form"
    edits={edit @draft}
    key={file.case.id}
    on.submit={
      await send(form)
      form.reset()
    }
  >
    <h2>"Your ruling"</h2>
    <drafts.Autosave name="ruling"/>
    <fieldset class="grounds" aria-label="Decision">
      for option in Ground.all if option.is_offered(art) {
        <label>
          <input
            type="radio"
            name="ground"
            aria-label={option.label}
            value={option}
            checked={edit @draft.ground}
            on.change={@draft.is_together.set(false)}
          />
          <span><b>{option.label}</b><small>{option.explained(art)}</small></span>
        </label>
      }
    </fieldset>
    cites = @ground?.cites else 0
    if cites > 0 {
      <div class="beside">
        <InventionSelect
          label="Invention cited"
          chart={file.case.chart}
          chosen={edit @draft.first}
        />
        if cites > 1 {
          <InventionSelect
            label="Combined with"
            chart={file.case.chart}
            chosen={edit @draft.second}
          />
        }
      </div>
    }
    if @choice is some(choice) and not choice.is_supported(Coverage(art), file.shown.features) {
      <p class="alert warning" role="status">
        "The chart doesn't support that. You can still rule this way, but the ruling will be marked."
      </p>
    }
    if not @offered.is_empty() {
      <AllowTogether
        tree={art.tree}
        claims={@offered}
        is_ticked={edit @draft.is_together}
        on.change={@draft.list_digest.set(@list_digest)}
      />
    }
    <TextArea
      label="Reasons"
      value={edit @draft.reasons}
      hint="A rejection needs reasons, which the author will read."
    />
    <footer><button class="primary">"Issue the ruling"</button></footer>
  </form>
}

view AllowTogether(tree: Tree, claims: [NarrowerClaim], edit is_ticked: Draft<Bool>, on.change) {
  <div class="together">
    <label>
      <input type="checkbox" checked={edit @is_ticked} on.change={on.change()}/>
      "Also allow the claims that build on it"
    </label>
    <ul>
      for listed in claims {
        <li>
          <span class="claim-number">"{listed.number}"</span>
          <div>
            <h3>{listed.wording.title}</h3>
            <ClaimText tree={tree} wording={listed.wording}/>
          </div>
        </li>
      }
    </ul>
  </div>
}

view InventionSelect(label: Str, chart: [Column], edit chosen: Draft<InventionId?>) {
  <label>
    {label}
    <select value={edit @chosen}>
      <option value="">"Choose one…"</option>
      for column in chart key column.invention.id {
        <option value={column.invention.id}>{column.invention.details.name}</option>
      }
    </select>
  </label>
}
