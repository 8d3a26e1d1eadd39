import test_tabs { css }
import server/scenarios { kill, start, wait }
import ./application { worded }
import ./classroom { user_id }
import ./main { play }
import ./management
import ./screens { Detour, pick, return_by, rows_of }
import ./small_tree { fastener, handle, leg, saddle, screw, seat }
import ./vocabulary

with scenarios

test "each student's claims are numbered from 1, and are charted with what they inherit" {
  play(() => {
    room = small_tree.with_inventions()
    room.file(room.ann, none, [seat, fastener])
    room.file(room.bo, none, [saddle])
    room.file(room.ann, 1, [handle])
    expect room.claims(room.ann).map(it => (it.number, it.is_anticipated))
      == [(1, true), (2, false)]
    expect room.claims(room.ann)[1].features == [seat, fastener, handle]
    expect room.claims(room.bo).map(it => (it.number, it.is_anticipated)) == [(1, false)]
  })
}

test "a student can't build on a classmate's claim, or claim a term that isn't there" {
  play(() => {
    room = small_tree.with_inventions()
    room.file(room.ann, none, [seat])
    expect room.file(room.bo, 1, [leg]) fails e and e.message.contains("earlier claim of your own")
    expect room.file(room.bo, none, [99]) fails e and e.message.contains("has been deleted")
  })
}

test "the instructor doesn't write claims" {
  play(() => {
    room = small_tree.with_inventions()
    expect room.file(room.ida, none, [seat]) fails e and e.kind is :forbidden
  })
}

test "a claim is filed once, even if it's sent again after the server is killed" {
  play(() => {
    room = small_tree.with_inventions()
    same_call = room.ann.with_header("idempotency-key", "k1")
    filing = Server.claims.file(room.id, worded(none, [screw]))
    expect same_call.send(filing) == 1
    kill()
    start([])
    expect same_call.send(filing) == 1 and room.claims(room.ann).size == 1
  })
}

test "a term that a claim has can't be deleted, even if it's withdrawn or its author is removed" {
  play(() => {
    room = small_tree.with_inventions()
    room.file(room.bo, none, [saddle])
    if each(false, true) { room.withdraw(room.bo, 1) }
    if each(false, true) {
      room.ida.send(Server.management.remove_student(room.id, user_id("bo")))
    }

    expect room.ida.send(Server.vocabulary.delete(room.id, saddle, Seen.of("saddle"))) fails e
      and e.message == "“saddle” is a feature of bo's claim 1, so it can't be deleted."
  })
}

// ## Through the page

test "the chart follows what a student chooses, cell by cell" with test_tabs {
  play(() => {
    room = small_tree.with_inventions()
    tab = room.ann.open_tab(room.address("claims"))
    tab.click("Write a claim")
    pick(tab, "Features", ["leg"])
    expect tab.texts(css(".verdict"))
      == ["Anticipated. Milking stool, Camp stool and Step stool each already have every feature."]

    pick(tab, "Features", ["screw"])
    expect tab.texts(css(".verdict")) == ["Anticipated. Milking stool already has every feature."]

    pick(tab, "Features", ["handle"])
    expect rows_of(tab, :chart) == [
      "Claimed feature|Milking stool|Step stool|Camp stool",
      "leg|leg|leg|folding leg",
      "screw|wood screw|fastener too general|—",
      "handle|—|handle|—",
      "Features found|2 of 3|2 of 3|1 of 3",
    ]
    expect tab.texts(css(".verdict"))
      == ["New. No single invention has every feature. The closest, Milking stool, lacks “handle”."]

    tab.type("Title", "Portable stool")
    tab.click("File the claim")
    expect tab.texts(css(".claim-text")) == ["An invention comprising: leg; screw; and handle."]
  })
}

test "a claim that builds on another is charted with its features, and listed under it"
    with test_tabs {
  play(() => {
    room = small_tree.with_inventions()
    room.file(room.ann, none, [seat])
    room.file(room.ann, 1, [screw])
    room.file(room.ann, none, [saddle])
    tab = room.ann.open_tab(room.address("claims"))
    tab.click("Build on claim 2")
    tab.type("Title", "With a handle")
    pick(tab, "Features", ["handle"])
    expect tab.texts(css(".chart tbody th"))
      == ["seat from claim 1", "screw from claim 2", "handle"]
    tab.click("File the claim")

    tab.visit(room.address("claims"))
    expect tab.texts(css(".claim-number")) == ["1", "2", "4", "3"]
    expect tab.texts(css(".claim-card .status")) == ["Anticipated", "Anticipated", "New", "New"]
    expect tab.texts(css(".claim-card small"))
      == ["1 feature in all", "2 features in all", "3 features in all", "1 feature in all"]
    expect tab.texts(css(".claim-text"))[2]
      == "The invention of claim 2, further comprising: handle."
  })
}

test "a claim is filed once, whatever the network does" with test_tabs {
  play(() => {
    room = small_tree.with_inventions()
    tab = room.ann.open_tab(room.address("claims/new"))
    tab.type("Title", "Saddle")
    pick(tab, "Features", ["saddle"])
    tab.set_network(each(:lost_request(1), :lost_reply(1), :repeat(5s)))
    tab.click("File the claim")
    wait(45s)
    expect room.claims(room.ann).size == 1
  })
}

test "a half-written claim is still there after a look at the inventions" with test_tabs {
  play(() => {
    room = small_tree.with_four_claims()
    tab = room.ann.open_tab(room.address("claims/new?builds_on=4"))
    tab.type("Title", "Portable")
    pick(tab, "Features", ["handle", "leg"])
    return_by(tab, each(Detour.all))
    expect tab.texts(css(".chart tbody th")) == ["saddle from claim 4", "handle", "leg"]
    tab.click("File the claim")
    expect room.claims(room.ann)[4].wording
      == Wording { title: "Portable", builds_on: 4, features: [handle, leg] }
  })
}

test "a claim that was filed or canceled doesn't come back in the next form" with test_tabs {
  play(() => {
    room = small_tree.with_four_claims()
    tab = room.ann.open_tab(room.address("claims/new"))
    tab.type("Title", "Portable")
    pick(tab, "Features", ["handle"])
    wait(2s)
    tab.click(each("File the claim", "Cancel"))
    tab.visit(room.address("claims/new"))
    expect tab.value("Title") == "" and tab.count(css(".chart")) == 0
  })
}

test "a half-written claim doesn't change which claim the next one builds on" with test_tabs {
  play(() => {
    room = small_tree.with_four_claims()
    tab = room.ann.open_tab(room.address("claims/new?builds_on=4"))
    pick(tab, "Features", ["handle"])
    wait(2s)
    tab.click("My claims")
    tab.click("Build on claim 1")
    expect tab.texts(css(".chart tbody th")) == ["seat from claim 1", "fastener from claim 1"]
  })
}
