// The Features field, which claims, inventions and rivals share.
import test_tabs { BrowserTab, css }
import server/scenarios
import ./classroom { Classroom, spaces }
import ./forms { Form }
import ./history
import ./main { play }
import ./progress
import ./sample_tree
import ./screens { pick }
import ./vocabulary

with scenarios

const pick_or_clear = "Pick a term, or clear this text."

fn enter(tab: BrowserTab, text: Str) {
  tab.type("Features", text)
  tab.press("enter")
}

fn chosen(tab: BrowserTab) -> List<Text> {
  tab.texts(css(".feature-picker .chip")).map(chip => chip.replace(" ×", ""))
}

// ## Saving

test "a misspelled feature doesn't save the client's invention without it" with test_tabs {
  play(() => {
    room = sample_tree.with_three_claims()
    room.allow_together(1)
    (desk, was) = (room.ida.open_tab("/exercises/{room.id}"), room.client())
    desk.click("Edit Festival stool")
    desk.click("Remove: cup holder")
    enter(desk, "cupholder")
    expect room.client() == was
    expect desk.value("Features") == "cupholder"
    desk.click("Save")
    expect desk.is_visible(pick_or_clear) and desk.value("Features") == "cupholder"

    enter(desk, "cup holder")
    expect chosen(desk).last() == "cup holder" and not desk.is_visible(pick_or_clear)
    expect room.client() == was and was.details.features.size == 6
    expect room.standings() == [:allowed, :allowed, :allowed]
    expect room.ida.send(Server.progress.of_class(room.id))[0].rivals_caught == 3
  })
}

test "a misspelled feature doesn't file an amendment, until it's cleared" with test_tabs {
  play(() => {
    room = sample_tree.with_three_claims()
    room.allow_together(1)
    tab = room.ann.open_tab(room.address("claims/1/amend"))
    tab.click("Remove: storage")
    enter(tab, "cupholder")
    expect room.standings() == [:allowed, :allowed, :allowed]
    for number in 1..=3 {
      expect room.ann.send(Server.history.of_claim(room.claim_id(number))).entries.size == 2
    }

    tab.type("Features", "")
    tab.click("File the amendment")
    expect room.wording(1).features == room.terms(["carrier"])
    expect room.standings() == [:waiting, :waiting, :waiting]
  })
}

test "a claim isn't filed by a second Enter, or with a feature that's only typed" with test_tabs {
  play(() => {
    room = sample_tree.with_three_claims()
    tab = room.ann.open_tab(room.address("claims/new"))
    tab.type("Title", "Saddle stool")
    enter(tab, "saddle")
    tab.press("enter")
    expect room.claims(room.ann).size == 3
    enter(tab, "saddle")
    tab.type("Features", "cup holder")
    tab.click("File the claim")
    expect room.claims(room.ann).size == 3 and chosen(tab) == ["saddle"]
    expect tab.is_visible(pick_or_clear) and tab.value("Features") == "cup holder"

    tab.click("Features")
    tab.click(css("[role=option] .term-name", text: "cup holder"))
    tab.click("File the claim")
    expect room.wording(4).features == room.terms(["saddle", "cup holder"])
  })
}

type PickerForm = Form where it.has_features()

// Opens the form, and fills in enough that it could be saved.
fn begin(room: Classroom, form: PickerForm) -> BrowserTab {
  tab = forms.opened(room, form)
  tab.type(form.fields[0], "Perch")
  pick(tab, "Features", ["magnet"])
  tab
}

// The features of the claim, the invention or the rival that `begin` named, once it's been saved.
fn saved_features(room: Classroom) -> List<Text>? {
  art = room.art()
  product = (art.described() + room.rivals()).first_where(it => it.details.name == "Perch")
  filed = room.claims(room.ann).first_where(it => it.wording.title == "Perch")
  features = product?.details.features else try filed?.wording.features
  features.map(id => art.tree.name(id))
}

table Typed  | text: Str {
  nothing    | ""
  spaces     | "  "
  whole_name | "drawer"
  part       | "poc"
  misspelled | "cupholder"
  taken      | "magnet"
}

table Key     | keys: Str {
  enter       | "enter"
  shift_enter | "shift+enter"
  ctrl_enter  | "ctrl+enter"
  down        | "down"
}

type Step = type_in(Typed) | press(Key) | press_button | enter_in_first_field
type Steps = List<Step> where it.size <= 8

// The form is saved just when it's sent with nothing typed in Features, and with what it shows.
fn check_saving(form: PickerForm, steps: [Step]) {
  room = sample_tree.with_three_claims()
  tab = begin(room, form)
  for step in steps + [Step.press(:enter), :press_button, :type_in(:spaces), :press_button] {
    (text, shown) = (tab.value("Features"), chosen(tab))
    match step {
      :type_in(typed) => tab.type("Features", typed.text)
      :press(key) => tab.press_in("Features", key.keys)
      :press_button => tab.press_in(form.accept, "space")
      :enter_in_first_field => tab.press_in(form.fields[0], "enter")
    }

    is_sent = step is :press_button | :enter_in_first_field
    if is_sent and text.is_blank() {
      expect saved_features(room) == shown
      return
    }

    expect saved_features(room) is none
    if is_sent {
      expect tab.is_visible(pick_or_clear) and tab.value("Features") == text
    }
  }
}

test "no form is saved by Enter in Features, or while a term is only typed" with test_tabs {
  set_time_limit(120s)
  play(() => check_saving(each(Form.all.filter(it => it.has_features())), [
    :press(:enter),
    :press(:shift_enter),
    :type_in(:whole_name),
    :enter_in_first_field,
    :type_in(:misspelled),
  ]))
}

test "whatever keys are pressed, a form saves only the features that were picked" (
  form: PickerForm,
  steps: Steps,
) with test_tabs {
  set_time_limit(120s)
  play(() => check_saving(form, steps))
}

// ## What's offered

fn offered(tab: BrowserTab, text: Str) -> List<Text> {
  tab.type("Features", text)
  tab.texts(css("[role=option] .term-name"))
}

fn with_a_strap_and_a_table() -> Classroom {
  room = sample_tree.with_three_claims()
  room.ida.send(Server.vocabulary.add(room.id, none, "strap\ntable\nadjustable arm"))
  room
}

test "a term's whole name comes first, and the other matches keep their order" with test_tabs {
  play(() => {
    room = with_a_strap_and_a_table()
    tab = room.ann.open_tab(room.address("claims/new"))
    expect offered(tab, "strap") == ["strap", "shoulder strap"]
    tab.press("enter")
    expect offered(tab, "Table") == ["table", "adjustable arm"]
    tab.press("enter")
    expect offered(tab, "leg") == ["leg", "fixed leg", "folding leg", "telescoping leg"]
    enter(tab, "fold")
    expect chosen(tab) == ["strap", "table", "folding leg"]
  })
}

test "spaces around the text make no difference to what's offered or picked" with test_tabs {
  set_time_limit(120s)
  play(() => {
    room = with_a_strap_and_a_table()
    tab = begin(room, each(Form.new_claim, :new_rival))
    for text in ["cup holder ", " cup holder", " cup holder "] {
      expect offered(tab, text) == ["cup holder"]
      tab.press("enter")
      expect chosen(tab) == ["magnet", "cup holder"]
      tab.click("Remove: cup holder")
    }

    expect offered(tab, "cupholder").is_empty()
      and tab.has_text(css(".feature-picker"), "No term matches that.")
    expect offered(tab, "  ") == offered(tab, "")
    expect offered(tab, "Table ") == ["table", "adjustable arm"]
    tab.press("enter")
    expect chosen(tab) == ["magnet", "table"]

    for space in spaces {
      tab.type("Features", "")
      tab.paste("Features", "{space}strap{space}")
      expect tab.texts(css("[role=option] .term-name")) == ["strap", "shoulder strap"]
    }
  })
}

// Each of these is part of another, at least once accents are ignored. `typed` is the same name in
// another case.
table Word | listed: Str          | typed: Str {
  arm      | "arm"                | "ARM"
  alarm    | "Alarm"              | "alarm"
  armrest  | "alarm armrest"      | "Alarm Armrest"
  rose     | "rose"               | "Rose"
  rosy     | "rosé"               | "ROSÉ"
  pasted   | "rose\u{301} arm"    | "rosé arm"
  street   | "Straße"             | "STRASSE"
  corner   | "a strasse rosé arm" | "A Strasse Rosé Arm"
}

type Indent = Int where 0 <= it <= 2
type Lines = List<(Word, Indent)> where it.size <= 8

test "in any tree, typing a term's whole name and pressing Enter picks that term" (lines: Lines)
    with test_tabs {
  set_time_limit(120s)
  play(() => {
    var words = Set<Word>(), outline = ""
    for (word, indent) in lines + Word.all.map(word => (word, 0)) {
      if words.add(word) { outline.add("{" ".repeat(indent)}{word.listed}\n") }
    }

    room = Classroom()
    room.ida.send(Server.vocabulary.add(room.id, none, outline))
    tab = room.ann.open_tab(room.address("claims/new"))
    for word in words {
      enter(tab, word.typed)
      expect chosen(tab) == [Text(word.listed)]
      tab.click("Remove: {word.listed}")
    }
  })
}
