// Drafts stay in people's browsers from one release to the next. If one of these tests fails, those
// that are there now won't go back in their forms.
import json
import test_tabs { BrowserTab }
import xxh
import server/scenarios { wait }
import ./cases { Case, ClaimId }
import ./forms { Form }
import ./main { play }
import ./sample_tree

with scenarios

// The one draft that the browser has, as JSON.
fn kept(tab: BrowserTab) -> Text {
  wait(2s)
  [key] = tab.stored_keys(:unsent).filter(it => it.starts_with("stet-draft/"))
    else panic("there isn't just one")
  tab.stored(:unsent, key) else panic("it was listed")
}

fn has_string(draft: Str, text: Str) -> Bool { draft.contains(json.encode(Text(text))) }

test "a product's draft is kept under the name and the key that it always had" with test_tabs {
  set_time_limit(120s)
  play(() => {
    room = sample_tree.with_three_claims()
    (form, name, key): (Form, Str, Text) = each(
      (:new_invention, "new invention", room.id),
      (:invention, "invention 1", "1"),
      (:new_client, "new client's invention", room.id),
      (:client, "client's invention 8", "8"),
      (:new_rival, "new rival", room.id),
      (:rival, "rival 5", "5"),
    )

    desk = forms.opened(room, form)
    desk.type("Name", "Perch")
    draft = kept(desk)
    expect has_string(draft, "{desk.address()}#{name}") and has_string(draft, "{key}[]")
    desk.reload()
    expect desk.value("Name") == "Perch"
  })
}

// A digest is of a value as it prints, so renaming a type, a field or a case in it changes that.
test "a ruling's draft has the fields and the digests that it always had" with test_tabs {
  play(() => {
    room = sample_tree.with_three_claims()
    tab = room.bo.open_tab(room.case_address(1))
    tab.click("Reject as obvious")
    tab.type("Invention cited", "Milking stool")
    tab.type("Combined with", "Camp stool")
    tab.click("Allow")
    tab.click("Also allow the claims that build on it")
    tab.type("Reasons", "Good.")
    (draft, case) = (kept(tab), room.case_file(room.bo, 1).case)
    expect has_string(draft, "{room.case_address(1)}#ruling")
    for field in "case_digest ground first second is_together list_digest reasons".words() {
      expect draft.contains("[[\"{field}\"],")
    }

    // The case's digest covers its ids, which differ from run to run.
    without_ids = Case { ..case, id: ClaimId { exercise_id: "", author_id: "", number: 1 } }
    expect xxh.xxh32("{without_ids}") == 4_076_031_775
    expect has_string(draft, "{xxh.xxh32("{case}")}")
    expect has_string(draft, "2903533733")  // The list's.
  })
}
