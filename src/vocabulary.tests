import test_tabs { css }
import server/scenarios { wait }
import ./classroom { Classroom }
import ./main { play }
import ./people { invited }
import ./sample_tree
import ./small_tree { handle, rivet, screw }

with scenarios

const rows = css("[role=treeitem]")

test "an instructor adds, moves and deletes terms, and a student's tree follows" with test_tabs {
  play(() => {
    room = Classroom()
    (desk, tab) =
      (room.ida.open_tab(room.address("terms")), room.ann.open_tab(room.address("terms")))
    expect tab.has_text(css("main"), "There are no terms yet.")
    desk.click("Add terms")
    desk.type("One term on each line", "seat\nfastener\n  screw\n  stool")
    desk.click("Add")
    expect desk.texts(rows) == ["fastener", "screw", "stool", "seat"]

    desk.click(css("[role=treeitem]", text: "stool"))
    desk.click("Rename or move")
    desk.type("Name", "saddle")
    desk.type("Is a kind of", "seat")
    desk.click("Save")
    desk.click("Add kinds of it")
    desk.type("One term on each line", "gel saddle")
    desk.click("Add")

    desk.click(css("[role=treeitem]", text: "screw"))
    desk.click("Delete")
    desk.click("Delete it")
    wait(2s)
    expect tab.texts(rows) == ["fastener", "seat", "saddle", "gel saddle"]
  })
}

test "a term's card says what it covers, and what covers it" with test_tabs {
  play(() => {
    room = small_tree.with_inventions()
    tab = room.ann.open_tab(room.address("terms"))
    tab.click(css("[role=treeitem]", text: "screw"))
    expect tab.texts(css("dd:nth-of-type(1) li")) == ["fastener", "screw"]
    expect tab.texts(css("dd:nth-of-type(2) li")) == ["screw", "wood screw"]
    expect tab.texts(css("dd:nth-of-type(3)")) == ["Milking stool"]
  })
}

test "a term's card names neither the client's invention nor a rival" with test_tabs {
  play(() => {
    room = sample_tree.with_three_claims()
    tab = each(room.ida, room.ann).open_tab(room.address("terms"))
    tab.click(css("[role=treeitem]", text: "storage"))
    expect tab.texts(css("dd:nth-of-type(3)")) == ["Cobbler's stool, Angler's stool"]
    tab.click(css("[role=treeitem]", text: "cup holder"))
    expect tab.texts(css("dd:nth-of-type(3)")) == ["None, so any claim that has it is new."]
  })
}

test "an outline that has a mistake adds nothing, and stays in the form" with test_tabs {
  play(() => {
    room = small_tree.with_terms()
    desk = room.ida.open_tab(room.address("terms"))
    desk.click("Add terms")
    desk.type("One term on each line", "brace\nRivet")
    desk.click("Add")
    expect desk.is_visible("There's already a term called “Rivet”.")
    expect desk.value("One term on each line") == "brace\nRivet"
      and not desk.texts(rows).has("brace")
  })
}

test "two moves that would make a loop can't both be saved" {
  play(() => {
    room = small_tree.with_terms()
    room.move_term(screw, under: rivet)
    expect room.move_term(rivet, under: screw) fails e and e.message.contains("a kind of itself")
  })
}

test "a student can't change the terms" with test_tabs {
  play(() => {
    room = small_tree.with_terms()
    tab = room.ann.open_tab(room.address("terms"))
    tab.click(css("[role=treeitem]", text: "rivet"))
    expect not tab.is_visible(each("Add terms", "Rename or move", "Delete"))
    expect room.ann.send(Server.vocabulary.delete(room.id, rivet, Seen.of("rivet"))) fails e
      and e.message == "Only the instructor can do that."
  })
}

test "another exercise's instructor can't change the terms" {
  play(() => {
    room = small_tree.with_terms()
    was = TermDetails { name: "handle", parent: none }
    renaming =
      Server.vocabulary.update(room.id, handle, Edit.of(was, TermDetails { ..was, name: "grip" }))
    expect invited("joe", :instructor).0.send(renaming) fails e and e.kind is :not_found
    expect room.ida.send(renaming).name == "grip"
  })
}

test "a term isn't edited or deleted from a screen that shows its old name" {
  play(() => {
    room = small_tree.with_terms()
    was = TermDetails { name: "handle", parent: none }
    renaming = Edit.of(was, TermDetails { ..was, name: "grip" })
    _ = room.ida.send(Server.vocabulary.update(room.id, handle, renaming))
    late = Edit.of(was, TermDetails { ..was, name: "knob" })
    expect room.ida.send(Server.vocabulary.update(room.id, handle, late)) fails e
      and e.code == "changed_elsewhere"
    expect room.ida.send(Server.vocabulary.delete(room.id, handle, Seen.of("handle"))) fails e
      and e.code == "changed_elsewhere"
    expect room.art().tree.name(handle) == "grip"
  })
}
