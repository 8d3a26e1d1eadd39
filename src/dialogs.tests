// A slip of the hand doesn't lose what was typed in a dialog.
import test_tabs { BrowserTab, css }
import server/scenarios { wait }
import ../share/prior_art { Invention, PriorArt }
import ./account { signed_in }
import ./cases { CaseFile }
import ./classroom { Classroom, user_id }
import ./exercises { Details, ShownExercise }
import ./forms { Form, outline_field }
import ./head_start
import ./main { play }
import ./people
import ./sample_tree

with scenarios

type Slip = escape | click_beside

fn make(tab: BrowserTab, slip: Slip) {
  match slip {
    :escape => tab.press("escape")
    :click_beside => {
      tab.point_at(css("dialog:has(:focus)"), -40.0, 20.0)
      tab.pointer_down()
      tab.pointer_up()
    }
  }
}

fn dialog_count(tab: BrowserTab) -> Int { tab.count(css("dialog[open]")) }

test "a long appeal outlasts a click beside it and Escape, and isn't taken for another claim's"
    with test_tabs {
  play(() => {
    room = sample_tree.with_three_claims()
    room.rule(1, :unclear)
    room.rule(2, :unclear)
    (tab, argument) = (room.ann.open_tab(room.case_address(1)), "It's all.".repeat(200))
    tab.click("Appeal")
    tab.paste("Why?", argument)
    for slip in [Slip.click_beside, :escape] {
      make(tab, slip)
      expect dialog_count(tab) == 2 and tab.is_visible("Discard what you typed?")
      tab.click("Keep editing")
      expect tab.value("Why?") == argument
    }

    tab.click("Send the appeal")
    expect room.ida.open_tab(room.case_address(1)).texts(css(".ruling blockquote")) == [argument]
    tab.click("My claims")
    tab.click(css("a[href='{room.case_address(2)}']"))
    tab.click("Appeal")
    expect argument.size == 1_800 and tab.value("Why?") == ""
  })
}

// ## Every dialog that can be typed in

fn entries(tab: BrowserTab, dialog: Form) -> List<Text> {
  dialog.fields.map(field => tab.value(field))
}

fn all_that_is_saved(
  room: Classroom,
) -> (List<ShownExercise>, PriorArt, List<Invention>, CaseFile) {
  (room.ida.send(Server.exercises.mine()), room.art(), room.rivals(), room.case_file(room.ida, 1))
}

fn long_outline() -> Text { List.filled_by(50, i => "term {i}").join("\n") }

test "no slip loses or saves what's typed in any field of a dialog, and Cancel discards it"
    with test_tabs {
  set_time_limit(120s)
  play(() => {
    (room, dialog) =
      (sample_tree.with_three_claims(), each(Form.all.filter(it => it.is_in_dialog())))
    tab = forms.opened(room, dialog)
    (saved, at_first) = (all_that_is_saved(room), entries(tab, dialog))
    for field in dialog.fields {
      tab.paste(field, if field == outline_field { long_outline() } else { "cupholder" })
      typed = entries(tab, dialog)
      expect typed != at_first

      // The first Escape may only close the list under Features.
      for slip in [Slip.escape, :escape, :click_beside] {
        make(tab, slip)
        if dialog_count(tab) == 2 { tab.click("Keep editing") }
        if dialog_count(tab) == 0 { forms.open_dialog(tab, dialog) }
        expect entries(tab, dialog) == typed
      }

      tab.click("Cancel")
      forms.open_dialog(tab, dialog)
      expect entries(tab, dialog) == at_first
    }

    for slip in Slip.all {
      make(tab, slip)
      expect dialog_count(tab) == 0
      forms.open_dialog(tab, dialog)
    }

    expect all_that_is_saved(room) == saved
  })
}

// ## The question

test "the question is asked about a move or a refused save too, and can discard them"
    with test_tabs {
  play(() => {
    room = sample_tree.with_three_claims()
    desk = forms.opened(room, :term)
    if each(true, false) {
      desk.type("Is a kind of", "support")
    } else {
      desk.type("Name", "rivet")
      desk.click("Save")
      expect desk.is_visible("There's already a term called “rivet”.")
    }

    desk.press("escape")
    desk.click("Discard it")
    expect dialog_count(desk) == 0
    forms.open_dialog(desk, :term)
    expect desk.value("Name") == "seat" and desk.value("Is a kind of") == ""
  })
}

// A browser only lets a page refuse the first Escape, and then closes its dialogs itself.
test "pressing Escape over and over loses nothing" with test_tabs {
  play(() => {
    room = sample_tree.with_three_claims()
    tab = forms.opened(room, :appeal)
    tab.type("Why?", "It's plain.")
    make(tab, :click_beside)
    for _ in 0..6 { tab.press("escape") }
    expect tab.is_focused("Keep editing")
    tab.press("enter")
    tab.click("Send the appeal")
    expect room.case_file(room.ann, 1).ruling?.appeal == :pending("It's plain.")
  })
}

test "no slip closes the dialog for signing in again" with test_tabs {
  play(() => {
    room = sample_tree.with_three_claims()
    tab = room.ann.open_tab(room.address("claims"))
    signed_in("admin").send(Server.people.set_disabled(user_id("ann"), true))
    wait(5s)
    tab.type("Email", "ann@example.com")
    for slip in [Slip.click_beside, :escape, :escape, :escape] { make(tab, slip) }
    expect dialog_count(tab) == 1 and tab.value("Email") == "ann@example.com"
  })
}

test "a closed dialog's draft isn't taken for another invention, or another exercise's"
    with test_tabs {
  play(() => {
    room = sample_tree.with_three_claims()
    other = room.ida.send(Server.exercises.create(Details { title: "Benches", brief: "" }))
    room.ida.send(Server.head_start.load_sample(other))
    desk = forms.opened(room, :invention)
    desk.type("Name", "Perch")
    desk.type("Features", "cupholder")
    make(desk, :click_beside)
    expect desk.is_visible("Discard what you typed in Features?")
    desk.click("Discard it")

    desk.click("Edit Camp stool")
    expect desk.value("Name") == "Camp stool" and desk.value("Features") == ""
    desk.visit("/exercises/{other}/inventions")
    forms.open_dialog(desk, :invention)
    expect desk.value("Name") == "Milking stool"
    desk.visit(room.address("inventions"))
    expect desk.value("Name") == "Perch"
  })
}
