import calls { Edit }
import tasks
import test_tabs { css }
import server/scenarios { TestClient, wait }
import ./account { joined }
import ./amendments
import ./application { Wording }
import ./classroom { amending }
import ./docket
import ./main { play }
import ./overview
import ./progress
import ./reviews
import ./screens { rows_of }
import ./small_tree { camp_stool, fastener, milking_stool, saddle, screw, seat, step_stool }

with scenarios

test "nobody rules on their own claim, and nor does the instructor or an outsider" {
  play(() => {
    room = small_tree.with_four_claims()
    allowing = Server.rulings.rule(room.seen(1), :allowed, "")
    expect room.ann.send(allowing) fails e and e.message == "You can't examine your own claim."
    expect room.ida.send(allowing) fails e and e.kind is :forbidden
    expect joined("mal").send(allowing) fails e and e.kind is :not_found
    expect [copy room.ann, copy room.ida, copy room.bo].map(it => room.case_file(it, 1).may_rule)
      == [false, false, true]
    expect room.standings() == [:waiting, :waiting, :waiting, :waiting]
  })
}

test "a rejection needs reasons, and cites inventions that exist" {
  play(() => {
    room = small_tree.with_four_claims()
    refused: List<(Decision, Remarks, Text)> = [
      (:unclear, " ", "Give your reasons"),
      (:anticipated(99), "See it.", "has been deleted"),
      (:undisclosed, " ", "Give your reasons"),
      (:undisclosed, "See it.", "no client's invention"),
      (:obvious(camp_stool, camp_stool), "See it.", "two different inventions"),
    ]

    for (decision, reasons, refusal) in refused {
      expect room.bo.send(Server.rulings.rule(room.seen(1), decision, reasons)) fails e
        and e.message.contains(refusal)
    }

    expect room.standings()[0] is :waiting
  })
}

test "of four classmates who rule at once, one does, and the rest are told so" {
  play(() => {
    simulate(only: [], () => {
      room = small_tree.with_four_claims()
      (examiners, seen) = (["cy", "di", "ed", "flo"].map(name => room.enroll(name)), room.seen(1))
      replies =
        tasks.map_index(4, i => examiners[i].post_call(Server.rulings.rule(seen, :allowed, "")))
      expect replies.count(reply => reply.contains("already been ruled on")) == 3
      winner = replies.find_where(reply => reply.status() < 300) else panic("nobody ruled")
      expect room.case_file(room.ann, 1).ruling?.examiner == ["cy", "di", "ed", "flo"][winner]
    })
  })
}

test "nobody rules on a chart that has changed since they read it" {
  play(() => {
    room = small_tree.with_four_claims()
    seen = room.seen(4)
    room.set_features(milking_stool, [saddle, screw])
    expect room.bo.send(Server.rulings.rule(seen, :allowed, "")) fails e
      and e.code == "changed_elsewhere"
  })
}

test "nobody rules from an old screen, even if the claim has come back to what it showed" {
  play(() => {
    room = small_tree.with_four_claims()
    seen = room.seen(2)
    if each(true, false) {
      room.amend(1, none, [saddle])
      room.amend(1, none, [seat, fastener])
    } else {
      room.rule(2, :unclear)
      room.ida.send(Server.reviews.reopen(room.seen(2), "Look again."))
    }

    current = room.seen(2).value
    expect current.wordings == seen.value.wordings and current.chart == seen.value.chart
    expect room.bo.send(Server.rulings.rule(seen, :allowed, "")) fails e
      and e.code == "changed_elsewhere"
    room.rule(2, :allowed)
  })
}

test "nobody rules on a claim whose base has only been retitled since they read it" {
  play(() => {
    room = small_tree.with_four_claims()
    (seen, was) = (room.seen(2), copy room.claims(room.ann)[0].wording)
    change = amending(was, Wording { ..was, title: "A bench" })
    _ = room.ann.send(Server.amendments.amend(room.id, 1, change))
    expect room.bo.send(Server.rulings.rule(seen, :allowed, "")) fails e
      and e.code == "changed_elsewhere"
  })
}

test "nobody rules on a claim to a screw once it reads as a claim to glue" {
  play(() => {
    room = small_tree.with_four_claims()
    seen = room.seen(2)
    room.rename_term(screw, "glue")
    expect room.bo.send(Server.rulings.rule(seen, :unclear, "A screw can't hold that.")) fails e
      and e.code == "changed_elsewhere"
  })
}

test "a ruling isn't stopped by one on the claim that it builds on" {
  play(() => {
    room = small_tree.with_four_claims()
    seen = room.seen(2)
    room.rule(1, :allowed)
    room.bo.send(Server.rulings.rule(seen, :allowed, ""))
  })
}

// The step stool has the handle that claim 3 adds, but not the seat or the screw that it inherits.
test "every mark on a ruling goes by the features that its claim inherits too" {
  play(() => {
    room = small_tree.with_four_claims()
    (decision, is_sound) = each((Decision.allowed, true), (Decision.anticipated(step_stool), false))
    room.rule(3, decision)
    expect room.case_file(room.ann, 3).ruling?.is_supported == is_sound
    expect room.ann.send(Server.docket.rows(room.id))[2].is_against_chart == not is_sound
    expect room.ann.send(Server.history.of_claim(room.claim_id(3))).entries[0].event
        is :ruled(_, _, is_supported)
      and is_supported == is_sound

    doubts = if is_sound { 0 } else { 1 }
    expect room.ida.send(Server.overview.of_exercise(room.id)).to_look_at.size == doubts
    expect room.ida.send(Server.progress.of_class(room.id)).map(it => it.rulings_against_chart)
      == [0, doubts]
  })
}

// ## Through the page

test "an examiner reads the chart and rejects a claim, and its author sees why" with test_tabs {
  play(() => {
    room = small_tree.with_four_claims()
    (tab, authors) =
      (room.bo.open_tab(room.case_address(2)), room.ann.open_tab(room.case_address(2)))
    expect not authors.is_visible("Issue the ruling")
    expect tab.texts(css(".claim-text")) == [
      "An invention comprising: seat; and fastener.",
      "The invention of claim 1, further comprising: screw.",
    ]
    expect rows_of(tab, :chart) == [
      "Claimed feature|Milking stool|Camp stool|Step stool",
      "seat from claim 1|seat|seat|—",
      "fastener from claim 1|wood screw|rivet|fastener",
      "screw|wood screw|—|fastener too general",
      "Features found|3 of 3|2 of 3|1 of 3",
    ]

    tab.click("Issue the ruling")
    expect tab.is_visible("Choose whether to allow or reject the claim.")
    tab.click("Reject as anticipated")
    tab.type("Invention cited", "Milking stool")
    expect not tab.has_text(css("main"), "doesn't support")
    tab.click("Issue the ruling")
    expect tab.is_visible("Give your reasons, so that the author can answer them.")
    tab.type("Reasons", "A wood screw is a screw.")
    tab.click("Issue the ruling")

    wait(2s)
    expect authors.texts(css(".ruling h2, .ruling .written, .standing"))
      == ["Rejected", "Rejected as anticipated by Milking stool", "A wood screw is a screw."]
    expect authors.has_text(css(".ruling"), "Examined by bo")
    expect not authors.has_text(css("main"), "doesn't support")
  })
}

test "an examiner may rule against the chart, but is warned, and it's marked" with test_tabs {
  play(() => {
    room = small_tree.with_four_claims()
    tab = room.bo.open_tab(room.case_address(1))
    tab.click("Allow")
    expect tab.has_text(css(".ruling-form"), "The chart doesn't support that.")
    tab.click("Issue the ruling")
    expect tab.is_visible("The chart doesn't support this ruling.")
      and room.standings()[0] is :allowed
  })
}

test "a new claim can be rejected as an obvious combination" with test_tabs {
  play(() => {
    room = small_tree.with_four_claims()
    tab = room.bo.open_tab(room.case_address(3))
    tab.click("Reject as obvious")
    tab.type("Invention cited", "Camp stool")
    tab.type("Combined with", "Step stool")
    expect tab.has_text(css(".ruling-form"), "The chart doesn't support that.")
    tab.type("Invention cited", "Milking stool")
    tab.type("Reasons", "Any stool could have a handle.")
    tab.set_network(each(:ok, :lost_reply(1)))
    tab.click("Issue the ruling")
    wait(45s)
    expect tab.is_visible("Rejected as obvious from Milking stool and Step stool")
    expect not tab.has_text(css("body"), "doesn't support")
      and not tab.has_text(css("body"), "already been")
  })
}

test "with no inventions there's no chart, and a claim can only be allowed or called unclear"
    with test_tabs {
  play(() => {
    room = small_tree.with_terms()
    room.file(room.ann, none, [saddle])
    tab = room.bo.open_tab(room.case_address(1))
    expect tab.texts(css(".verdict, .disclosure, .chart"))
      == ["New. There are no earlier inventions to compare it with."]
    expect tab.texts(css(".grounds b")) == ["Allow", "Reject as unclear"]
    tab.click("Allow")
    tab.click("Issue the ruling")
    expect tab.texts(css(".ruling :is(h2, .warning)")) == ["Allowed"]
  })
}
