// The Features field, which claims, inventions and rivals share.
import test_tabs { BrowserTab, css }
import server/scenarios
import ./classroom { Classroom, pick }
import ./history
import ./main { play }
import ./progress

with scenarios

const pick_or_clear = "Pick a term, or clear this text."

fn enter(tab: BrowserTab, text: Str) {
  tab.type("Features", text)
  tab.press("enter")
}

fn chosen(tab: BrowserTab) -> List<Text> {
  tab.texts(css(".feature-picker .chip")).map(chip => chip.replace(" ×", ""))
}

// ## Saving

test "a misspelled feature doesn't save the client's invention without it" with test_tabs {
  play(() => {
    room = Classroom.with_three_claims()
    room.allow_together(1)
    (desk, was) = (room.ida.open_tab("/exercises/{room.id}"), room.client())
    desk.click("Edit Festival stool")
    desk.click("Remove: cup holder")
    enter(desk, "cupholder")
    expect room.client() == was
    expect desk.value("Features") == "cupholder"
    desk.click("Save")
    expect desk.is_visible(pick_or_clear) and desk.value("Features") == "cupholder"

    enter(desk, "cup holder")
    expect chosen(desk).last() == "cup holder" and not desk.is_visible(pick_or_clear)
    expect room.client() == was and was.details.features.size == 6
    expect room.standings() == [:allowed, :allowed, :allowed]
    expect room.ida.send(Server.progress.of_class(room.id))[0].rivals_caught == 3
  })
}

test "a misspelled feature doesn't file an amendment, until it's cleared" with test_tabs {
  play(() => {
    room = Classroom.with_three_claims()
    room.allow_together(1)
    tab = room.ann.open_tab(room.address("claims/1/amend"))
    tab.click("Remove: storage")
    enter(tab, "cupholder")
    expect room.standings() == [:allowed, :allowed, :allowed]
    for number in 1..=3 {
      expect room.ann.send(Server.history.of_claim(room.claim_id(number))).entries.size == 2
    }

    tab.type("Features", "")
    tab.click("File the amendment")
    expect room.wording(1).features == room.terms(["carrier"])
    expect room.standings() == [:waiting, :waiting, :waiting]
  })
}

test "a claim isn't filed by a second Enter, or with a feature that's only typed" with test_tabs {
  play(() => {
    room = Classroom.with_three_claims()
    tab = room.ann.open_tab(room.address("claims/new"))
    tab.type("Title", "Saddle stool")
    enter(tab, "saddle")
    tab.press("enter")
    expect room.claims(room.ann).size == 3
    enter(tab, "saddle")
    tab.type("Features", "cup holder")
    tab.click("File the claim")
    expect room.claims(room.ann).size == 3 and chosen(tab) == ["saddle"]
    expect tab.is_visible(pick_or_clear) and tab.value("Features") == "cup holder"

    tab.click("Features")
    tab.click(css("[role=option] .term-name", text: "cup holder"))
    tab.click("File the claim")
    expect room.wording(4).features == room.terms(["saddle", "cup holder"])
  })
}
