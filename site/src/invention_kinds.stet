// The three kinds of product that the instructor describes, and what each one's drafts are called.
import drafts
import ../../share/prior_art { InventionId }

pub table Kind | noun: Str            | on_deleting: Str {
  earlier      | "invention"          | "Any rejection that cites it will be reopened."
  client       | "client's invention" | "Every rejection as undisclosed will be reopened."
  rival        | "rival"              | "It will stop counting for anyone who has caught it."
}

// The draft for the product with this id, or with none, for a new one. Browsers keep drafts under
// these names, so they don't follow `noun`, and changing one would strand those drafts.
pub fn Kind.draft_name(self, id: InventionId?) -> Text {
  stem = match self {
    :earlier => "invention"
    :client => "client's invention"
    :rival => "rival"
  }

  if id is some(saved) { "{stem} {saved}" } else { "new {stem}" }
}

// Whether this screen has that draft, so that its dialog should open again.
pub fn Kind.has_draft(self, id: InventionId?) -> Bool { drafts.exists(@draft_name(id)) }
