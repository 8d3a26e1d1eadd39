// How to open each form that dialogs.tests or picking.tests tries. A form that's listed here gets
// the first's tests if it's in a dialog, and the second's if it has Features.
import test_tabs { BrowserTab }
import ./classroom { Classroom }
import ./reviews

// A form that has no `opener` isn't in a dialog.
pub table Form  | opener: Str                       | fields: [Str]         | accept: Str {
  new_claim     | ""                                | ["Title", "Features"] | "File the claim"
  amendment     | ""                                | ["Title", "Features"] | "File the amendment"
  new_exercise  | "New exercise"                    | ["Title", "Brief"]    | "Create"
  exercise      | "Edit the title and brief"        | ["Title", "Brief"]    | "Save"
  new_terms     | "Add terms"                       | [outline_field]       | "Add"
  new_kinds     | "Add kinds of it"                 | [outline_field]       | "Add"
  term          | "Rename or move"                  | ["Name"]              | "Save"
  appeal        | "Appeal"                          | ["Why?"]              | "Send the appeal"
  uphold        | "Uphold the rejection"            | ["Why?"]              | "Uphold it"
  reopen        | "Reopen the ruling"               | ["Why?"]              | "Reopen it"
  new_invention | "Add an invention"                | product_fields        | "Add"
  invention     | "Edit Milking stool"              | product_fields        | "Save"
  new_client    | "Describe the client's invention" | product_fields        | "Add"
  client        | "Edit Festival stool"             | product_fields        | "Save"
  new_rival     | "Add a rival"                     | product_fields        | "Add"
  rival         | "Edit Budget stool"               | product_fields        | "Save"
}

pub const outline_field = "One term on each line"
const product_fields: [Str] = ["Name", "Year", "Features", "Description"]

pub fn Form.is_in_dialog(self) -> Bool { not @opener.is_empty() }
pub fn Form.has_features(self) -> Bool { @fields.has("Features") }

// Opens the form as whoever may use it. The room has to be `sample_tree.with_three_claims()`, in
// which this first has Bo reject claim 1.
pub fn opened(room: Classroom, form: Form) -> BrowserTab {
  room.rule(1, :unclear)
  if form is :uphold {
    room.ann.send(Server.reviews.appeal(room.seen(1), "It's plain."))
  }

  if form is :new_client { room.delete_client() }
  address: Text = match form {
    :new_claim => room.address("claims/new")
    :amendment => room.address("claims/3/amend")
    :new_exercise => "/"
    :exercise | :new_client | :client => "/exercises/{room.id}"
    :new_terms | :new_kinds | :term => room.address("terms?term=1")
    :appeal | :uphold | :reopen => room.case_address(1)
    :new_invention | :invention => room.address("inventions")
    :new_rival | :rival => room.address("rivals")
  }

  person = if form is :new_claim | :amendment | :appeal { room.ann } else { room.ida }
  tab = person.open_tab(address)
  if form.is_in_dialog() { open_dialog(tab, form) }
  tab
}

// The tab has to be on the dialog's screen.
pub fn open_dialog(tab: BrowserTab, form: Form) {
  if form is :exercise { tab.click("Settings") }
  tab.click(form.opener)
}
