// A change that leaves a claim with the same features is a correction, and not an amendment.
import test_tabs { BrowserTab, css }
import server/scenarios { kill, start, wait }
import ../share/decision { Decision }
import ./application { Wording }
import ./classroom { Classroom }
import ./main { play }
import ./progress
import ./reviews
import ./rulings
import ./sample_tree
import ./screens { headlines, pick }

with scenarios

// Claim 1's rejection as anticipated has been upheld on appeal, and claim 2 is allowed.
fn after_an_appeal() -> Classroom {
  room = sample_tree.with_two_claims()
  room.rule(1, :anticipated(sample_tree.camp_stool))
  room.ann.send(Server.reviews.appeal(room.seen(1), "Mine is different."))
  room.ida.send(Server.reviews.uphold(room.seen(1), "It isn't."))
  room.rule(2, :allowed)
  room
}

fn anns_amendments(room: Classroom) -> Int {
  room.ida.send(Server.progress.of_class(room.id)).filter(it => it.name == "ann")[0].amendments
}

test "a new title or order is a correction, which leaves an upheld rejection" with test_tabs {
  play(() => {
    room = after_an_appeal()
    room.retitle(1, "Stool.")
    room.reword(1, Wording { ..room.wording(1), features: room.terms(["folding leg", "seat"]) })
    kill()
    start([])
    expect room.standings() == [:rejected, :allowed] and anns_amendments(room) == 0
    expect room.ann.send(Server.reviews.appeal(room.seen(1), "Again.")) fails e
      and e.message == "This rejection has already been appealed."

    tab = room.ann.open_tab(room.case_address(1))
    expect tab.texts(css("h1")) == ["Stool."] and not tab.is_visible("Appeal")
    expect tab.is_visible("The instructor upheld this rejection on appeal.")
    expect headlines(tab) == [
      "ann corrected the claim",
      "ann corrected the claim",
      "ida upheld the rejection of the claim",
      "ann appealed the rejection of the claim",
      "bo rejected the claim",
      "ann filed the claim",
    ]
    expect tab.count(css(".history > li:nth-child(1) ins")) > 0
    expect tab.texts(css(".history > li:nth-child(2) ins")) == ["."]

    tab.visit(room.case_address(2))
    expect headlines(tab) == ["bo allowed the claim", "ann filed the claim"]
    tab.visit("/exercises/{room.id}")
    expect tab.texts(css(".activity a"))[0] == "ann corrected their claim 1"
  })
}

test "listing what's inherited, or standing alone with it, is a correction" with test_tabs {
  play(() => {
    room = after_an_appeal()
    room.amend(2, 1, room.terms(["cup holder", "seat"]))
    room.amend(2, none, room.terms(["cup holder", "seat", "folding leg"]))
    expect room.standings() == [:rejected, :allowed] and anns_amendments(room) == 0

    room.amend(1, none, room.terms(["seat", "folding leg", "magnet"]))
    expect room.standings() == [:waiting, :allowed] and anns_amendments(room) == 1
    expect headlines(room.ann.open_tab(room.case_address(2))) == [
      "ann corrected the claim",
      "ann corrected the claim",
      "bo allowed the claim",
      "ann filed the claim",
    ]
  })
}

test "a correction reopens its own claim's rejection as unclear, and no other" {
  play(() => {
    room = sample_tree.with_two_claims()
    for number in [1, 2] { room.rule(number, :unclear) }
    room.ann.send(Server.reviews.appeal(room.seen(2), "It's clear."))
    room.retitle(1, "Folding stool")
    expect room.standings() == [:waiting, :rejected]
    expect room.case_file(room.ann, 2).ruling?.appeal == :pending("It's clear.")

    seen = room.seen(1)
    room.retitle(1, "Stool that folds")
    expect room.bo.send(Server.rulings.rule(seen, :allowed, "")) fails e
      and e.code == "changed_elsewhere"

    room.ida.send(Server.reviews.uphold(room.seen(2), "It isn't."))
    room.retitle(2, "Stool for a drink")
    expect room.standings() == [:waiting, :waiting] and anns_amendments(room) == 0
  })
}

// ## What the form says

fn notice(tab: BrowserTab) -> Text { tab.texts(css(".reopening")).join("") }

const is_a_correction = "This is a correction, since the features are the same."
const is_an_amendment = "This is an amendment, since the features have changed."

test "a new title and a new feature together are an amendment, as the form says" with test_tabs {
  play(() => {
    room = after_an_appeal()
    tab = room.ann.open_tab(room.address("claims/1/amend"))
    tab.type("Title", "Saddle stool")
    expect notice(tab) == "{is_a_correction} It won't reopen any ruling."
    tab.click(css(".chip:first-child .chip-remove"))
    pick(tab, "Features", ["saddle"])
    expect notice(tab) == "{is_an_amendment} It will reopen the rulings on claims 1 and 2."
    tab.click("File the amendment")
    expect room.standings() == [:waiting, :waiting] and anns_amendments(room) == 1
    expect headlines(tab)[0] == "ann amended the claim"
  })
}

test "the form names just the rulings that a new title then reopens" with test_tabs {
  play(() => {
    room = sample_tree.with_two_claims()
    decision =
      each(Decision.allowed, :anticipated(sample_tree.camp_stool), :obvious(1, 2), :unclear)
    room.rule(2, :unclear)
    tab = room.ann.open_tab(room.address("claims/1/amend"))
    tab.type("Title", "Stool.")
    expect notice(tab) == "{is_a_correction} It won't reopen any ruling."

    // It follows a ruling that's made while the form is open.
    room.rule(1, decision)
    wait(2s)
    is_reopened = decision is :unclear
    outcome = if is_reopened {
      "will reopen the ruling on claim 1"
    } else {
      "won't reopen any ruling"
    }

    expect notice(tab) == "{is_a_correction} It {outcome}."
    tab.click("File the correction")
    expect room.wording(1).title == "Stool."
    expect room.standings().map(it => it is :waiting) == [is_reopened, false]
  })
}

test "the form counts what the chosen base would bring" with test_tabs {
  play(() => {
    room = after_an_appeal()
    tab = room.ann.open_tab(room.address("claims/2/amend"))
    tab.type("Builds on", "Nothing (an independent claim)")
    expect notice(tab) == "{is_an_amendment} It will reopen the ruling on claim 2."
    pick(tab, "Features", ["folding leg", "seat"])
    expect notice(tab) == "{is_a_correction} It won't reopen any ruling."
    if each(true, false) { tab.type("Builds on", "Claim 1: Stool") }
    tab.click("File the correction")
    expect room.wording(2).features.size == 3 and room.standings() == [:rejected, :allowed]
  })
}
