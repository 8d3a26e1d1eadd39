// The box for allowing claims together, and all that looks after its tick.
import editing { Draft }
import ../../share/terms { Tree }
import ../../src/narrower { Narrower, NarrowerClaim }
import ./claim_parts { ClaimText }
import ./grounds { Ground }
import ./ruling_draft { digest_of_list }

// The claims that a tick would allow too. If there are none, there's no box.
pub fn under_the_box(narrower: Narrower?, ground: Ground?) -> List<NarrowerClaim> {
  if ground == :allowed { narrower?.claims else [] } else { [] }
}

// `ticked_digest` is the digest that the list had when the box was ticked.
pub view AllowTogether(
  tree: Tree,
  narrower: Narrower?,
  ground: Ground?,
  edit is_ticked: Draft<Bool>,
  edit ticked_digest: Draft<Text>,
) {
  live claims = under_the_box(narrower, ground)
  live digest = digest_of_list(narrower)

  // The tick goes when a rejection is chosen, or when a draft brings it back from another list. It
  // stays if the list changes while the form is open, since the next press is stopped then.
  task untick {
    restart on (ground, @ticked_digest.text())

    if ground != :allowed or @ticked_digest.text() != @digest { @is_ticked.set(false) }
  }

  if not @claims.is_empty() {
    <div class="together">
      <label>
        <input type="checkbox" checked={edit @is_ticked} on.change={@ticked_digest.set(@digest)}/>
        "Also allow the claims that build on it"
      </label>
      <ul>
        for listed in @claims {
          <li>
            <span class="claim-number">"{listed.number}"</span>
            <div>
              <h3>{listed.wording.title}</h3>
              <ClaimText tree={tree} wording={listed.wording}/>
            </div>
          </li>
        }
      </ul>
    </div>
  }
}
