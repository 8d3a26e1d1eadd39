import calls { Seen }
import tasks
import test_tabs { css }
import server/scenarios { kill, start, wait }
import ./claims
import ./classroom { amending }
import ./main { play }
import ./rulings
import ./sample_tree
import ./screens { Detour, headlines, pick, return_by }
import ./small_tree { fastener, folding_leg, handle, milking_stool, rivet, screw, seat }

with scenarios

test "an amendment reopens the rulings that depended on it, and that outlasts a restart" {
  play(() => {
    room = small_tree.with_four_claims()
    for number in 1..=4 {
      room.rule(number, if number < 3 { :anticipated(milking_stool) } else { :allowed })
    }

    room.amend(2, 1, [screw, folding_leg])
    kill()
    start([])
    expect room.standings() == [:rejected, :waiting, :waiting, :allowed]
    expect room.claims(room.ann)[2].features == [seat, fastener, screw, folding_leg, handle]
  })
}

test "nobody rules on a claim after an amendment that they haven't read" {
  play(() => {
    room = small_tree.with_four_claims()
    seen = room.seen(3)
    room.amend(each(1, 2, 3), none, [rivet])
    expect room.bo.send(Server.rulings.rule(seen, :allowed, "")) fails e
      and e.code == "changed_elsewhere"
  })
}

test "a ruling that races an amendment never stands" {
  play(() => {
    simulate(only: [], () => {
      room = small_tree.with_four_claims()
      seen = room.seen(3)
      _ = tasks.map_index(2, i => {
        if i == 0 {
          _ = room.bo.post_call(Server.rulings.rule(seen, :allowed, ""))
        } else {
          room.amend(1, none, [rivet])
        }
      })

      expect room.standings()[2] is :waiting
    })
  })
}

test "an author can't amend or withdraw a claim from a screen that shows its old wording" {
  play(() => {
    room = small_tree.with_four_claims()
    was = copy room.claims(room.ann)[3].wording
    room.amend(4, none, [rivet])
    change = amending(was, Wording { ..was, features: [seat] })
    expect room.ann.send(Server.amendments.amend(room.id, 4, change)) fails e
      and e.code == "changed_elsewhere"
    expect room.ann.send(Server.claims.withdraw(room.id, 4, Seen.of(was))) fails e
      and e.code == "changed_elsewhere"
    expect room.claims(room.ann)[3].features == [rivet] and room.standings()[3] is :waiting
  })
}

test "an amendment lists each term once, and only terms that are in the tree" {
  play(() => {
    room = small_tree.with_four_claims()
    expect room.amend(4, none, [rivet, seat, rivet]) fails e
      and e.message == "“rivet” is listed twice."
    expect room.amend(4, none, [rivet, 99]) fails e
      and e.message == "One of those terms has been deleted."
    expect room.file(room.ann, none, [seat, seat]) fails e
      and e.message == "“seat” is listed twice."
  })
}

test "a classmate can't amend or withdraw someone else's claim" {
  play(() => {
    room = small_tree.with_four_claims()
    wording = copy room.claims(room.ann)[3].wording
    change = amending(wording, Wording { ..wording, features: [seat] })
    expect room.bo.send(Server.amendments.amend(room.id, 4, change)) fails e
      and e.kind is :not_found
    expect room.bo.send(Server.claims.withdraw(room.id, 4, Seen.of(wording))) fails e
      and e.kind is :not_found
    expect not room.case_file(room.bo, 4).may_amend
  })
}

test "an author is told which rulings an amendment will reopen, and then it does" with test_tabs {
  play(() => {
    room = small_tree.with_four_claims()
    room.rule(1, :anticipated(milking_stool))
    room.rule(3, :allowed)
    room.rule(4, :allowed)
    tab = room.ann.open_tab(room.case_address(1))
    tab.click("Amend")
    expect tab.count(css(".reopening")) == 0
    expect tab.has_text(css(".ruling"), "See the chart.")
    tab.click("File the amendment")
    expect tab.is_visible("You haven't changed anything.")

    pick(tab, "Features", ["saddle"])
    expect tab.has_text(css(".reopening"), "It will reopen the rulings on claims 1 and 3.")
    tab.click("File the amendment")
    expect tab.address() == room.case_address(1) and tab.has_text(css(".verdict"), "New.")
    tab.click("My claims")
    expect tab.texts(css(".standing")) == ["Waiting", "Waiting", "Waiting", "Allowed"]
  })
}

test "an examiner whose screen changes is stopped once, and can then rule" with test_tabs {
  play(() => {
    room = small_tree.with_four_claims()
    tab = room.bo.open_tab(room.case_address(3))
    tab.click("Allow")
    room.amend(1, none, [rivet])
    wait(2s)
    tab.click("Issue the ruling")
    expect tab.has_text(css("body"), "has changed since") and room.standings()[2] is :waiting
    tab.click("Issue the ruling")
    expect room.standings()[2] is :allowed
  })
}

test "an author withdraws a claim, once nothing builds on it" with test_tabs {
  play(() => {
    room = small_tree.with_four_claims()
    tab = room.ann.open_tab(room.case_address(2))
    tab.click("Withdraw")
    tab.click("Withdraw it")
    expect tab.has_text(css("body"), "Claim 3 builds on this one.")
    tab.visit(room.case_address(3))
    tab.click("Withdraw")
    tab.click("Withdraw it")
    expect tab.texts(css(".standing")) == ["Withdrawn"] and not tab.is_visible("Amend")
    expect room.rule(3, :allowed) fails e and e.message == "This claim has been withdrawn."
  })
}

test "a withdrawn claim's chart follows an amendment of its base, but its history doesn't"
    with test_tabs {
  play(() => {
    room = sample_tree.with_three_claims()
    room.withdraw(room.ann, 3)
    room.amend(1, none, room.terms(["carrier", "storage", "saddle"]))
    tab = room.ann.open_tab(room.case_address(3))
    expect tab.texts(css(".standing")) == ["Withdrawn"]
    expect tab.texts(css(".chart tbody th")) == [
      "carrier from claim 1",
      "storage from claim 1",
      "saddle from claim 1",
      "cup holder from claim 2",
      "thumbscrew",
    ]
    expect headlines(tab) == ["ann withdrew the claim", "ann filed the claim"]
  })
}

test "an amendment may move a claim to an earlier base, and the chart follows" with test_tabs {
  play(() => {
    room = small_tree.with_four_claims()
    tab = room.ann.open_tab(room.address("claims/3/amend"))
    expect tab.texts(css("select option"))
      == ["Nothing (an independent claim)", "Claim 1: A stool", "Claim 2: A stool"]
    tab.type("Builds on", "Claim 1: A stool")
    expect tab.texts(css(".chart tbody th"))
      == ["seat from claim 1", "fastener from claim 1", "handle"]
    tab.type("Builds on", "Nothing (an independent claim)")
    expect tab.texts(css(".verdict")) == ["Anticipated. Step stool already has every feature."]
    tab.click("File the amendment")
    expect room.claims(room.ann)[2].features == [handle]
  })
}

test "a half-written amendment is still there after a look at the inventions" with test_tabs {
  play(() => {
    room = small_tree.with_four_claims()
    tab = room.ann.open_tab(room.address("claims/2/amend"))
    pick(tab, "Features", ["rivet"])
    tab.type("Remarks", "No stool has both.")
    return_by(tab, each(Detour.all))
    expect tab.value("Remarks") == "No stool has both."
    tab.click("File the amendment")
    expect room.claims(room.ann)[1].wording.features == [screw, rivet]
    expect tab.texts(css(".history blockquote")) == ["No stool has both."]
  })
}

test "an amendment that was filed or canceled doesn't come back in the next form" with test_tabs {
  play(() => {
    room = small_tree.with_four_claims()
    tab = room.ann.open_tab(room.address("claims/2/amend"))
    pick(tab, "Features", ["rivet"])
    tab.type("Remarks", "No stool has both.")
    wait(2s)
    tab.click(each("File the amendment", "Cancel"))
    wait(2s)
    tab.click("Amend")
    expect tab.value("Remarks") == "" and not tab.has_text(css("main"), "You typed this earlier")
  })
}

test "a half-written amendment doesn't quietly undo one that was filed meanwhile" with test_tabs {
  play(() => {
    room = small_tree.with_four_claims()
    tab = room.ann.open_tab(room.address("claims/2/amend"))
    pick(tab, "Features", ["rivet"])
    wait(2s)
    tab.click("Inventions")
    room.amend(2, 1, [handle])
    tab.back()
    wait(2s)
    tab.click("File the amendment")
    expect room.claims(room.ann)[1].wording.features == [handle]
  })
}
