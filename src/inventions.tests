import test_tabs { css }
import server/scenarios
import ./classroom { described }
import ./main { play }
import ./sample_tree
import ./screens { pick, return_by }
import ./small_tree { leg, rivet, saddle, seat, wood_screw }
import ./vocabulary

with scenarios

test "an instructor describes an invention, edits it and deletes it" with test_tabs {
  play(() => {
    room = small_tree.with_terms()
    desk = room.ida.open_tab(room.address("inventions"))
    desk.click("Add an invention")
    desk.type("Name", "Milking stool")
    desk.type("Year", "1840")
    desk.click("Add")
    expect desk.is_visible("Choose from 1 to 30 features.")
    pick(desk, "Features", ["seat", "wood screw"])
    desk.click("Add")
    expect desk.texts(css(".invention li")) == ["seat", "wood screw"] and desk.is_visible("1840")

    desk.click("Edit Milking stool")
    desk.click(css(".chip:first-child .chip-remove"))
    pick(desk, "Features", ["saddle"])
    desk.click("Save")
    expect desk.texts(css(".invention li")) == ["wood screw", "saddle"]

    desk.click("Delete Milking stool")
    desk.click("Delete it")
    expect desk.count(css(".invention")) == 0
  })
}

test "an invention needs its own name, and features that are in the tree, once each" {
  play(() => {
    room = small_tree.with_inventions()
    for (details, reason) in [
      (described("CAMP STOOL", [seat]), "Another invention has that name."),
      (described("Bench", [seat, 99]), "One of those terms has been deleted."),
      (described("Bench", [leg, leg]), "“leg” is listed twice."),
    ] {
      expect room.ida.send(Server.inventions.add(room.id, details)) fails e and e.message == reason
    }
  })
}

test "an edit of an invention is held to the same rules" {
  play(() => {
    room = small_tree.with_inventions()
    was = copy room.art().inventions[1]
    for (details, reason) in [
      (described("milking stool", [seat]), "Another invention has that name."),
      (described("STEP STOOL", [seat]), "Another invention has that name."),
      (described("Camp stool", [leg, leg]), "“leg” is listed twice."),
    ] {
      editing = Server.inventions.update(room.id, was.id, Edit.of(was.details, details))
      expect room.ida.send(editing) fails e and e.message == reason
    }
  })
}

test "an exercise has up to 40 inventions" {
  play(() => {
    room = small_tree.with_terms()
    for n in 1..=40 { room.add_invention("No. {n}", [seat]) }
    expect room.add_invention("One more", [seat]) fails e and e.message.contains("up to 40")
  })
}

test "a term that an invention has can't be deleted" {
  play(() => {
    room = small_tree.with_inventions()
    expect room.ida.send(Server.vocabulary.delete(room.id, rivet, Seen.of("rivet"))) fails e
      and e.message == "“rivet” is a feature of “Camp stool”, so it can't be deleted."
  })
}

test "a student reads the inventions, but can't change them" with test_tabs {
  play(() => {
    room = small_tree.with_inventions()
    tab = room.ann.open_tab(room.address("inventions"))
    expect tab.texts(css(".invention h2")) == ["Milking stool", "Camp stool", "Step stool"]
    expect tab.count(css("main button")) == 0
    deleting = Server.inventions.delete(room.id, Seen.of(room.art().inventions[0]))
    expect room.ann.send(deleting) fails e and e.kind is :forbidden
  })
}

test "an invention isn't edited or deleted from a screen that shows it as it used to be" {
  play(() => {
    room = small_tree.with_inventions()
    was = copy room.art().inventions[0]
    room.set_features(was.id, [rivet])
    change = Edit.of(was.details, described("Milking stool", [seat]))
    expect room.ida.send(Server.inventions.update(room.id, was.id, change)) fails e
      and e.code == "changed_elsewhere"
    expect room.ida.send(Server.inventions.delete(room.id, Seen.of(was))) fails e
      and e.code == "changed_elsewhere"
    expect room.art().inventions[0].details.features == [rivet]
  })
}

test "a half-written invention is still there after a reload" with test_tabs {
  play(() => {
    room = small_tree.with_inventions()
    desk = room.ida.open_tab(room.address("inventions"))
    (opener, accept, at, expected): (Str, Str, Int, List<Int>) = each(
      ("Add an invention", "Add", 3, [saddle]),
      ("Edit Milking stool", "Save", 0, [seat, leg, wood_screw, saddle]),
    )

    desk.click(opener)
    desk.type("Name", "Bicycle")
    pick(desk, "Features", ["saddle"])
    return_by(desk, :reload)
    desk.click(accept)
    saved = copy room.art().inventions[at].details
    expect saved.name == "Bicycle" and saved.features == expected
  })
}

test "a form that was saved or canceled doesn't open again" with test_tabs {
  play(() => {
    room = small_tree.with_inventions()
    desk = room.ida.open_tab(room.address("inventions"))
    (opener, accept) = each(("Add an invention", "Add"), ("Edit Milking stool", "Save"))
    desk.click(opener)
    desk.type("Name", "Bicycle")
    pick(desk, "Features", ["saddle"])
    desk.click(each(accept, "Cancel"))
    return_by(desk, :reload)
    expect desk.count(css("dialog form")) == 0
  })
}

// ## Each kind of product

test "the instructor is told what deleting or editing a product does to the rulings"
    with test_tabs {
  play(() => {
    room = sample_tree.with_three_claims()
    (screen, name, on_deleting, may_reopen): (Str, Str, Str, Bool) = each(
      ("/inventions", "Milking stool", "Any rejection that cites it will be reopened.", true),
      ("", "Festival stool", "Every rejection as undisclosed will be reopened.", true),
      ("/rivals", "Budget stool", "It will stop counting for anyone who has caught it.", false),
    )

    desk = room.ida.open_tab("/exercises/{room.id}{screen}")
    desk.click("Delete {name}")
    expect desk.is_visible(on_deleting)
    desk.click("Cancel")
    desk.click("Edit {name}")
    expect desk.is_visible("Saving reopens any ruling that the chart then stops supporting.")
      == may_reopen
  })
}

// The Copycat stool and the Milking stool have the same id.
test "a rival's draft reopens its own dialog, and not an invention's" with test_tabs {
  play(() => {
    room = sample_tree.with_three_claims()
    (desk, was) = (room.ida.open_tab(room.address("rivals")), room.rivals())
    desk.click("Edit Copycat stool")
    desk.type("Name", "Perch")
    desk.press("escape")
    desk.click("Inventions")
    expect desk.count(css("dialog[open]")) == 0
    desk.click("Edit Milking stool")
    expect desk.value("Name") == "Milking stool"
    desk.click("Cancel")

    desk.click("Rivals")
    expect desk.value("Name") == "Perch"
    desk.reload()
    expect desk.value("Name") == "Perch" and room.rivals() == was
  })
}

test "a reload reopens the dialog for the client's invention, and saves nothing" with test_tabs {
  play(() => {
    room = sample_tree.with_three_claims()
    (desk, was) = (room.ida.open_tab("/exercises/{room.id}"), room.client())
    desk.click("Edit Festival stool")
    desk.type("Name", "Fair stool")
    desk.reload()
    expect desk.value("Name") == "Fair stool" and room.client() == was
  })
}
