// What an examiner has chosen and typed, after a reload.
import test_tabs { BrowserTab, css }
import server/scenarios { wait }
import ./classroom { Classroom }
import ./main { play }

with scenarios

const box = "Also allow the claims that build on it"

// Bo opens Ann's claim 1, and gets ready to allow all three.
fn about_to_allow(room: Classroom) -> BrowserTab {
  tab = room.bo.open_tab(room.case_address(1))
  tab.click("Allow")
  tab.click(box)
  tab.type("Reasons", "Good.")
  tab
}

test "a reload keeps an allowance and its tick, though a classmate has filed a claim"
    with test_tabs {
  play(() => {
    room = Classroom.with_three_claims()
    (cy, tab) = (room.enroll("cy"), about_to_allow(room))
    room.file(cy, none, room.terms(["saddle"]))
    wait(each(0s, 5s))
    tab.reload()
    expect tab.is_checked("Allow") and tab.is_checked(box) and tab.value("Reasons") == "Good."
    tab.click("Issue the ruling")
    expect room.standings() == [:allowed, :allowed, :allowed]
  })
}

test "a reload keeps a rejection and the inventions that it cites" with test_tabs {
  play(() => {
    room = Classroom.with_three_claims()
    (cy, tab) = (room.enroll("cy"), room.bo.open_tab(room.case_address(1)))
    tab.click("Reject as obvious")
    tab.type("Invention cited", "Milking stool")
    tab.type("Combined with", "Angler's stool")
    tab.type("Reasons", "Anyone would add a pocket.")
    room.file(cy, none, room.terms(["saddle"]))
    tab.reload()
    expect tab.is_checked("Reject as obvious")
    tab.click("Issue the ruling")
    expect tab.texts(css(".ruling h2, .ruling .written"))
      == ["Rejected as obvious from Milking stool and Angler's stool", "Anyone would add a pocket."]
  })
}
