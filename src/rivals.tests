import tasks
import test_tabs { css }
import server/scenarios { kill, start, wait }
import ./account { joined }
import ./classroom { described }
import ./main { play }
import ./management
import ./screens { pick, return_by, rows_of }
import ./small_tree { fastener, handle, leg, saddle, seat, wood_screw }
import ./vocabulary

with scenarios

test "a student is refused the rivals in the same words, whether or not there are any" {
  play(() => {
    room = small_tree.with_terms()
    if each(false, true) { room.add_rival("Perch", [saddle]) }
    expect room.ann.send(Server.rivals.list(room.id)) fails e
      and e.kind is :forbidden
      and e.message == "Any rivals are secret until the instructor reveals them."
  })
}

test "once the rivals are revealed, the class sees them and each later change" {
  play(() => {
    room = small_tree.with_terms()
    room.add_rival("Perch", [saddle])
    room.reveal_rivals()
    kill()
    start([])
    room.add_rival("Bench", [seat])
    expect room.ann.send(Server.rivals.list(room.id)).map(it => Text(it.rival.details.name))
      == ["Perch", "Bench"]
    expect joined("mal").send(Server.rivals.list(room.id)) fails e and e.kind is :not_found
  })
}

test "a student can't change the rivals, and nor can anyone in a closed exercise" {
  play(() => {
    room = small_tree.with_terms()
    room.add_rival("Perch", [saddle])
    if each(false, true) { room.reveal_rivals() }
    is_closed = each(false, true)
    room.ida.send(Server.management.set_closed(room.id, is_closed))
    caller = if is_closed { room.ida } else { room.ann }
    (was, bench) = (room.rival("Perch"), described("Bench", [seat]))
    expect caller.send(Server.rivals.update(room.id, was.id, Edit.of(was.details, bench))) fails e
      and e.kind is :forbidden
    expect caller.send(Server.rivals.add(room.id, bench)) fails e and e.kind is :forbidden
    expect caller.send(Server.rivals.delete(room.id, Seen.of(was))) fails e and e.kind is :forbidden
    expect room.ann.send(Server.rivals.reveal_all(room.id)) fails e and e.kind is :forbidden
  })
}

test "a rival needs its own name, and features that are in the tree, once each" {
  play(() => {
    room = small_tree.with_inventions()
    room.add_rival("Perch", [saddle])
    room.add_rival("Camp stool", [seat])  // An earlier invention's name is no bar.
    for (details, reason) in [
      (described("PERCH", [seat]), "Another rival has that name."),
      (described("Bench", [seat, 99]), "One of those terms has been deleted."),
      (described("Bench", [leg, leg]), "“leg” is listed twice."),
    ] {
      expect room.ida.send(Server.rivals.add(room.id, details)) fails e and e.message == reason
      expect room.edit_rival("Camp stool", details) fails e and e.message == reason
    }
  })
}

test "of four rivals that are added at once to 18, two are taken" {
  play(() => {
    simulate(only: [], () => {
      room = small_tree.with_terms()
      for n in 1..=18 { room.add_rival("No. {n}", [seat]) }
      replies = tasks.map_index(4, i => {
        room.ida.post_call(Server.rivals.add(room.id, described("Late {i}", [seat])))
      })

      expect replies.count(reply => reply.contains("up to 20 rivals")) == 2
      expect Set.of(room.rivals().map(it => it.id)).size == 20
    })
  })
}

test "a rival isn't edited or deleted from an old screen" {
  play(() => {
    room = small_tree.with_terms()
    room.add_rival("Perch", [saddle])
    was = room.rival("Perch")
    if each(true, false) {
      room.edit_rival("Perch", described("Perch", [handle]))
    } else {
      room.delete_rival("Perch")
      room.add_rival("Perch", [saddle])
    }

    (now, change) = (room.rivals(), Edit.of(was.details, described("Bench", [seat])))
    expect room.ida.send(Server.rivals.update(room.id, was.id, change)) fails _
    expect room.ida.send(Server.rivals.delete(room.id, Seen.of(was))) fails _
    expect room.rivals() == now
  })
}

test "a term can't be deleted while a rival has it" {
  play(() => {
    room = small_tree.with_terms()
    room.add_rival("Perch", [saddle])
    deleting = Server.vocabulary.delete(room.id, saddle, Seen.of("saddle"))
    expect room.ida.send(deleting) fails e
      and e.message == "“saddle” is a feature of “Perch”, so it can't be deleted."
    room.delete_rival("Perch")
    room.ida.send(deleting)
  })
}

// ## Through the page

test "an instructor describes a rival, edits it and deletes it" with test_tabs {
  play(() => {
    room = small_tree.with_inventions()
    desk = room.ida.open_tab("/exercises/{room.id}")
    desk.click("Rivals")
    expect desk.is_visible("There are no rivals yet.") and not desk.is_visible("Reveal the rivals")
    desk.click("Add a rival")
    desk.type("Name", "Perch")
    pick(desk, "Features", ["saddle"])
    return_by(desk, :reload)
    desk.click("Add")
    expect desk.texts(css(".invention h2, .invention li")) == ["Perch", "saddle"]

    desk.click("Edit Perch")
    pick(desk, "Features", ["rivet"])
    desk.click("Save")
    expect desk.texts(css(".invention li")) == ["saddle", "rivet"]
    expect room.art().inventions.size == 3

    desk.click("Delete Perch")
    desk.click("Delete it")
    expect desk.count(css(".invention")) == 0
  })
}

test "the reveal asks first, and then a student's page has the rivals" with test_tabs {
  play(() => {
    room = small_tree.with_terms()
    room.add_rival("Perch", [saddle])
    room.ida.send(Server.management.set_closed(room.id, each(false, true)))
    (desk, tab) =
      (room.ida.open_tab(room.address("rivals")), room.ann.open_tab("/exercises/{room.id}"))
    desk.click("Reveal the rivals")
    desk.click("Cancel")
    wait(2s)
    expect not tab.screen().contains("ival")

    desk.click("Reveal the rivals")
    desk.click("Reveal them")
    wait(2s)
    expect desk.texts(css(".secrecy"))
      == ["The rivals have been revealed, so the class sees any change to them."]
    tab.click("Rivals")
    expect tab.texts(css(".invention h2")) == ["Perch"] and tab.count(css("main button")) == 0
  })
}

test "each student sees what their own claims have caught" with test_tabs {
  play(() => {
    room = small_tree.with_four_claims()
    for number in 1..=4 { room.rule(number, :allowed) }  // Claims 1 and 2 are anticipated.
    room.add_rival("Bench", [seat, wood_screw])
    room.add_rival("Perch", [saddle])
    room.add_rival("Throne", [saddle, wood_screw, handle])
    room.reveal_rivals()
    tab = room.ann.open_tab(room.address("rivals"))
    expect tab.texts(css(".score, .caught-by")) == [
      "You've caught 2 of 3 rivals.",
      "Not caught",
      "Caught by your claim 4",
      "Caught by your claims 3 and 4",
    ]
    tab.click("Claim 3")
    expect tab.address() == room.case_address(3)

    expect room.bo.open_tab(room.address("rivals")).texts(css(".score, .caught-by"))
      == ["You've caught 0 of 3 rivals.", "Not caught", "Not caught", "Not caught"]
    expect room.ida.open_tab(room.address("rivals")).count(css(".score, .caught-by")) == 0
  })
}

test "a claim's second chart shows how each rival escapes, and students see it after the reveal"
    with test_tabs {
  play(() => {
    room = small_tree.with_four_claims()
    desk = room.ida.open_tab(room.case_address(3))
    expect desk.count(css(".rival-chart")) == 0
    room.add_rival("Bench", [seat, fastener])
    room.add_rival("Throne", [saddle, wood_screw, handle])
    room.rule(3, :allowed)
    rows: List<Text> = [
      "Claimed feature|Throne|Bench",
      "seat from claim 1|saddle|seat",
      "fastener from claim 1|wood screw|fastener",
      "screw from claim 2|wood screw|fastener too general",
      "handle|handle|—",
      "Features found|4 of 4|2 of 4",
      "Outcome|Caught|Escapes lacks “screw” and “handle”",
    ]

    desk.reload()
    expect rows_of(desk, :rival_chart) == rows
    tab = room.bo.open_tab(room.case_address(3))
    expect not tab.screen().contains("ival") and room.case_file(room.bo, 3).rivals is none
    room.reveal_rivals()
    wait(2s)
    expect rows_of(tab, :rival_chart) == rows
  })
}

test "the second chart says whether the claim counts" with test_tabs {
  play(() => {
    room = small_tree.with_four_claims()
    room.file(room.ann, 4, [leg])
    room.file(room.ann, 4, [handle])
    room.add_rival("Perch", [saddle, wood_screw])
    for number in [1, 4, 6] { room.rule(number, :allowed) }
    room.rule(3, :unclear)
    room.withdraw(room.ann, 5)
    said = [1, 2, 3, 4, 5, 6].flat_map(number => {
      room.ida.open_tab(room.case_address(number)).texts(css(".rival-chart .alert, .outcomes td"))
    })

    expect said.chunks(2).map(it => it.join("|")) == [
      "This claim doesn't count, since the chart doesn't support allowing it. Perch falls within it.|Falls within it",
      "This claim doesn't count, since it's waiting for a ruling. Perch falls within it.|Falls within it",
      "This claim doesn't count, since it has been rejected. No rival falls within it.|Escapes lacks “handle”",
      "This claim counts. Perch falls within it.|Caught",
      "This claim doesn't count, since it has been withdrawn. No rival falls within it.|Escapes lacks “leg”",
      "This claim counts. No rival falls within it.|Escapes lacks “handle”",
    ]
  })
}
