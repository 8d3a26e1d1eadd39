// What guards a reload. An examiner's draft has digests of what they were shown, so that a choice
// never comes back for something else.
import xxh
import ../../share/prior_art { InventionId }
import ../../src/application { Remarks }
import ../../src/cases { Case }
import ../../src/narrower { Narrower }
import ./grounds { Ground }

// Browsers keep these by their names. The digests are here since nothing outside a draft is kept.
pub data Entries {
  ground: Ground? = none,
  first: InventionId? = none,
  second: InventionId? = none,
  is_together: Bool = false,
  reasons: Remarks = "",

  // Of the claim and its chart. It's the draft's preset, and a kept draft whose preset has changed
  // is only quoted, and doesn't go back in the form.
  case_digest: Text = "",

  // Of the claims that were listed when `is_together` was ticked, for allow_together.stet.
  list_digest: Text = "",
}

// These go by how a value prints, which includes the names of its types and fields.
pub fn digest_of_case(case: Case) -> Text { "{xxh.xxh32("{case}")}" }
pub fn digest_of_list(listed: Narrower?) -> Text { "{xxh.xxh32("{listed else Narrower {}}")}" }
