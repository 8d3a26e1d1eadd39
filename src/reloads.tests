// What an examiner has chosen and typed, after a reload.
import calls { Seen }
import test_tabs { BrowserTab, css }
import server/scenarios { TestClient, wait }
import ./account { sign_in_by_form }
import ./amendments
import ./application { worded }
import ./cases { ClaimId }
import ./claims
import ./classroom { Classroom, amending }
import ./main { play }
import ./reviews
import ./rulings
import ./sample_tree

with scenarios

const box = "Also allow the claims that build on it"

// Bo opens Ann's claim 1, and gets ready to allow all three.
fn about_to_allow(room: Classroom) -> BrowserTab {
  tab = room.bo.open_tab(room.case_address(1))
  tab.click("Allow")
  tab.click(box)
  tab.type("Reasons", "Good.")
  tab
}

test "a reload keeps an allowance and its tick, though a classmate has filed a claim"
    with test_tabs {
  play(() => {
    room = sample_tree.with_three_claims()
    (cy, tab) = (room.enroll("cy"), about_to_allow(room))
    room.file(cy, none, room.terms(["saddle"]))
    wait(each(0s, 5s))
    tab.reload()
    expect tab.is_checked("Allow") and tab.is_checked(box) and tab.value("Reasons") == "Good."
    tab.click("Issue the ruling")
    expect room.standings() == [:allowed, :allowed, :allowed]
  })
}

test "a reload keeps a rejection and the inventions that it cites" with test_tabs {
  play(() => {
    room = sample_tree.with_three_claims()
    (cy, tab) = (room.enroll("cy"), room.bo.open_tab(room.case_address(1)))
    tab.click("Reject as obvious")
    tab.type("Invention cited", "Milking stool")
    tab.type("Combined with", "Angler's stool")
    tab.type("Reasons", "Anyone would add a pocket.")
    room.file(cy, none, room.terms(["saddle"]))
    tab.reload()
    expect tab.is_checked("Reject as obvious")
    tab.click("Issue the ruling")
    expect tab.texts(css(".ruling h2, .ruling .written"))
      == ["Rejected as obvious from Milking stool and Angler's stool", "Anyone would add a pocket."]
  })
}

// ## Whatever else happens in the class

table Choice  | label: Str {
  allow       | "Allow"
  anticipated | "Reject as anticipated"
  obvious     | "Reject as obvious"
  unclear     | "Reject as unclear"
}

// What Cy or Ann does to a claim of theirs that has nothing to do with Ann's first three.
type Unrelated = file | amend | withdraw | have_it_allowed

type Step =
  | choose(Choice)
  | cite(is_second: Bool)
  | tick
  | give_reasons
  | press_too_soon
  | elsewhere(Unrelated, is_anns: Bool, is_noticed: Bool)
  | reload

type Steps = List<Step> where it.size <= 12

// The chosen ground, the cited inventions, the tick and the reasons.
fn filled_in(tab: BrowserTab) -> List<Text> {
  fields = ["Invention cited", "Combined with", "Reasons"].filter(it => tab.is_visible(it))
  tab.texts(css(".ruling-form label:has(input:checked)")) + fields.map(it => tab.value(it))
}

fn act_elsewhere(room: Classroom, author: TestClient, examiner: TestClient, change: Unrelated) {
  room.file(author, none, room.terms(["saddle"]))
  own = author.send(Server.claims.mine(room.id))
  id = ClaimId { exercise_id: room.id, author_id: own.author_id, number: own.claims.size }
  match change {
    :file => {}
    :amend => {
      (was, now) = (worded(none, room.terms(["saddle"])), worded(none, room.terms(["leg"])))
      _ = author.send(Server.amendments.amend(room.id, id.number, amending(was, now)))
    }
    :withdraw => room.withdraw(author, id.number)
    :have_it_allowed => {
      seen = Seen.of(examiner.send(Server.cases.one(id)).case)
      examiner.send(Server.rulings.rule(seen, :allowed, ""))
    }
  }
}

test "neither a reload nor an unrelated claim changes anything in an examiner's form" (steps: Steps)
    with test_tabs {
  set_time_limit(120s)
  play(() => {
    room = sample_tree.with_three_claims()
    (cy, tab) = (room.enroll("cy"), room.bo.open_tab(room.case_address(1)))
    for i, step in [Step.choose(:allow)] + steps + [Step.elsewhere(:file, false, false), :reload] {
      before = filled_in(tab)
      match step {
        :choose(choice) => tab.click(choice.label)
        :cite(is_second) => {
          field = if is_second { "Combined with" } else { "Invention cited" }
          if tab.is_visible(field) { tab.type(field, ["Milking stool", "Camp stool"][i % 2]) }
        }
        :tick => if tab.is_visible(box) { tab.click(box) }
        :give_reasons => tab.type("Reasons", "Reason {i}.")
        :press_too_soon => if not tab.is_checked("Allow") and tab.value("Reasons") == "" {
          tab.click("Issue the ruling")
        }
        :elsewhere(change, is_anns, is_noticed) => {
          if is_anns {
            act_elsewhere(room, room.ann, cy, change)
          } else {
            act_elsewhere(room, cy, room.ann, change)
          }

          if is_noticed { wait(5s) }
        }
        :reload => tab.reload()
      }

      if step is :elsewhere(_, _, _) | :reload { expect filled_in(tab) == before }
    }
  })
}

// ## When the decision is out of date

// Each of these changes what a ruling on claim 1 rests on.
type CaseChange = amended | amended_and_back | retitled | new_invention | renamed_term

fn change_the_case(room: Classroom, change: CaseChange) {
  match change {
    :amended => room.amend(1, none, room.terms(["carrier", "storage", "saddle"]))
    :amended_and_back => {
      change_the_case(room, :amended)
      room.amend(1, none, room.terms(["carrier", "storage"]))
    }
    :retitled => room.retitle(1, "A bench")
    :new_invention => room.add_invention("Tool stool", room.terms(["handle", "drawer"]))
    :renamed_term => room.rename_term(room.terms(["storage"])[0], "glue")
  }
}

test "once the examined claim has changed, a reload chooses nothing, and quotes the reasons"
    with test_tabs {
  play(() => {
    room = sample_tree.with_three_claims()
    tab = about_to_allow(room)
    before = filled_in(tab)
    change_the_case(room, each(CaseChange.all))
    wait(each(0s, 5s))
    expect filled_in(tab) == before
    tab.reload()
    expect filled_in(tab) == [""] and tab.has_text(css("body"), "Good.")

    tab.click("Allow")
    expect not tab.is_checked(box)
    tab.type("Reasons", "Still good.")
    tab.reload()
    expect tab.is_checked("Allow") and tab.value("Reasons") == "Still good."
  })
}

test "a decision that's begun after an amendment stops one press, and outlasts a reload"
    with test_tabs {
  play(() => {
    room = sample_tree.with_three_claims()
    tab = room.bo.open_tab(room.case_address(1))
    change_the_case(room, :amended)
    wait(5s)
    tab.click("Allow")
    tab.type("Reasons", "Good.")
    tab.click("Issue the ruling")
    expect room.standings()[0] is :waiting
      and tab.has_text(css("[role=alert]"), "this has changed since you opened it")
    tab.reload()
    expect tab.is_checked("Allow") and tab.value("Reasons") == "Good."
  })
}

test "a reload doesn't bring a tick back for a list that has changed" with test_tabs {
  play(() => {
    room = sample_tree.with_three_claims()
    tab = about_to_allow(room)
    saddle = room.terms(["saddle"])
    each(room.amend(2, 1, saddle), room.file(room.ann, 3, saddle))
    wait(each(0s, 5s))
    tab.reload()
    expect tab.is_checked("Allow") and tab.value("Reasons") == "Good."
    expect not tab.is_checked(box)
    tab.click("Issue the ruling")
    expect room.standings()[..3] == [:allowed, :waiting, :waiting]
  })
}

// ## The draft

test "a reload keeps the last ground that was chosen" with test_tabs {
  play(() => {
    room = sample_tree.with_three_claims()
    tab = about_to_allow(room)
    tab.click("Reject as unclear")
    tab.reload()
    expect tab.is_checked("Reject as unclear") and tab.value("Reasons") == "Good."
    tab.click("Allow")
    tab.reload()
    expect tab.is_checked("Allow") and not tab.is_checked(box)
  })
}

test "a decision isn't taken for another claim's, and is gone once it's issued" with test_tabs {
  play(() => {
    room = sample_tree.with_three_claims()
    tab = about_to_allow(room)
    tab.visit(room.case_address(2))
    tab.reload()
    expect filled_in(tab) == [""] and not tab.is_visible("Discard")

    tab.visit(room.case_address(1))
    tab.click("Issue the ruling")
    room.ida.send(Server.reviews.reopen(room.seen(1), "Look again."))
    tab.reload()
    expect filled_in(tab) == [""] and not tab.is_visible("Discard")
  })
}

test "a decision isn't shown to the next person at that browser" with test_tabs {
  play(() => {
    room = sample_tree.with_three_claims()
    _ = room.enroll("cy")
    tab = about_to_allow(room)
    tab.click("Sign out")
    sign_in_by_form(tab, "cy", "a-password")
    tab.visit(room.case_address(1))
    expect filled_in(tab) == [""] and not tab.has_text(css("body"), "Good.")
  })
}

test "a rejection that cites too little is refused, and outlasts signing out" with test_tabs {
  play(() => {
    room = sample_tree.with_three_claims()
    tab = room.bo.open_tab(room.case_address(1))
    tab.click("Reject as obvious")
    tab.type("Invention cited", "Milking stool")
    tab.type("Reasons", "Obvious.")
    tab.click("Issue the ruling")
    expect tab.is_visible("Choose the inventions that your rejection cites.")

    before = filled_in(tab)
    tab.click("Sign out")
    sign_in_by_form(tab, "bo", "a-password")
    tab.visit(room.case_address(1))
    expect filled_in(tab) == before and tab.is_checked("Reject as obvious")
    tab.type("Combined with", "Angler's stool")
    tab.click("Issue the ruling")
    expect tab.texts(css(".ruling :is(h2, .written, .warning)"))
      == ["Rejected as obvious from Milking stool and Angler's stool", "Obvious."]
  })
}

test "if a classmate rules first, the reasons can still be read" with test_tabs {
  play(() => {
    room = sample_tree.with_three_claims()
    tab = about_to_allow(room)
    room.enroll("cy").send(Server.rulings.rule(room.seen(1), :allowed, ""))
    wait(5s)
    expect not tab.is_visible("Issue the ruling") and tab.has_text(css("body"), "Good.")
  })
}
