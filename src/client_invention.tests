import test_tabs { css }
import server/scenarios
import ./classroom { described }
import ./main { play }
import ./management
import ./rulings
import ./screens { pick, return_by, rows_of }
import ./small_tree { handle, leg, rivet, saddle, seat }
import ./vocabulary

with scenarios

test "an instructor describes the client's invention, edits it and deletes it" with test_tabs {
  play(() => {
    room = small_tree.with_inventions()
    desk = room.ida.open_tab("/exercises/{room.id}")
    desk.click("Describe the client's invention")
    desk.type("Name", "Festival stool")
    pick(desk, "Features", ["saddle", "handle"])
    return_by(desk, :reload)
    desk.click("Add")
    expect desk.texts(css(".client h2, .client li")) == ["Festival stool", "saddle", "handle"]

    desk.click("Edit Festival stool")
    pick(desk, "Features", ["rivet"])
    desk.click("Save")
    tab = room.ann.open_tab("/exercises/{room.id}")
    expect tab.texts(css(".client li")) == ["saddle", "handle", "rivet"]
    expect tab.count(css(".client button")) == 0

    desk.click("Delete Festival stool")
    desk.click("Delete it")
    expect desk.is_visible("Describe the client's invention")
    tab.reload()
    expect tab.count(css(".client")) == 0
  })
}

test "the client's invention anticipates nothing, and can't be cited" {
  play(() => {
    room = small_tree.with_four_claims()
    room.add_client([saddle])
    file = room.case_file(room.bo, 4)
    expect not file.shown.is_anticipated and file.case.chart.size == 3
    expect room.rule(4, :anticipated(room.client().id)) fails e and e.kind is :invalid
  })
}

test "there's one client's invention, with features that are in the tree, once each" {
  play(() => {
    room = small_tree.with_terms()
    (features, reason): (List<Int>, Text) = each(
      ([seat, 99], "One of those terms has been deleted."),
      ([leg, leg], "“leg” is listed twice."),
    )
    expect room.add_client(features) fails e and e.message == reason
    room.add_client([saddle])
    expect room.set_client(features) fails e and e.message == reason
    expect room.add_client([handle]) fails e and e.message.contains("already been described")
  })
}

test "a term that the client's invention has can't be deleted" {
  play(() => {
    room = small_tree.with_terms()
    room.add_client([saddle])
    expect room.ida.send(Server.vocabulary.delete(room.id, saddle, Seen.of("saddle"))) fails e
      and e.message == "“saddle” is a feature of “Festival stool”, so it can't be deleted."
  })
}

test "the client's invention isn't changed from an old screen" {
  play(() => {
    room = small_tree.with_terms()
    room.add_client([saddle])
    was = room.client()
    if each(true, false) {
      room.set_client([handle])
    } else {
      room.delete_client()
      room.add_client([saddle])
    }

    (now, change) = (room.client(), Edit.of(was.details, described("Bench", [seat])))
    expect room.ida.send(Server.client_invention.update(room.id, was.id, change)) fails _
    expect room.ida.send(Server.client_invention.delete(room.id, Seen.of(was))) fails _
    expect room.client() == now
  })
}

test "a student can't change the client's invention, and nor can anyone in a closed exercise" {
  play(() => {
    room = small_tree.with_terms()
    room.add_client([saddle])
    is_closed = each(false, true)
    room.ida.send(Server.management.set_closed(room.id, is_closed))
    caller = if is_closed { room.ida } else { room.ann }
    (was, bench) = (room.client(), described("Bench", [seat]))
    editing = Server.client_invention.update(room.id, was.id, Edit.of(was.details, bench))
    expect caller.send(editing) fails e and e.kind is :forbidden
    expect caller.send(Server.client_invention.add(room.id, bench)) fails e and e.kind is :forbidden
    expect caller.send(Server.client_invention.delete(room.id, Seen.of(was))) fails e
      and e.kind is :forbidden
  })
}

test "nobody rules from a screen that has the client's invention as it used to be" {
  play(() => {
    room = small_tree.with_four_claims()
    change = each("add", "edit", "delete", "move a term")
    if change != "add" { room.add_client([saddle, leg]) }
    room.file(room.ann, none, [handle])
    room.move_term(saddle, under: handle)
    seen = room.seen(5)
    match change {
      "add" => room.add_client([saddle])
      "edit" => room.set_client([seat])
      "delete" => room.delete_client()
      else => room.move_term(saddle, under: seat)
    }

    expect room.seen(5).value.chart == seen.value.chart
    expect room.bo.send(Server.rulings.rule(seen, :allowed, "")) fails e
      and e.code == "changed_elsewhere"
  })
}

// ## Undisclosed claims

test "the form shows the client's invention, and names what it lacks" with test_tabs {
  play(() => {
    room = small_tree.with_inventions()
    room.add_client([saddle, leg])
    room.file(room.ann, none, [handle])
    tab = room.ann.open_tab(room.address("claims/new"))
    expect tab.texts(css(".client b, .client li")) == ["Festival stool", "saddle", "leg"]
    tab.type("Title", "Perch")
    pick(tab, "Features", ["seat"])
    expect tab.texts(css(".disclosure"))
      == ["Disclosed. The client's invention, Festival stool, has every feature."]

    tab.type("Builds on", "Claim 1: A stool")
    pick(tab, "Features", ["folding leg"])
    verdict =
      "Undisclosed. The client's invention, Festival stool, lacks “handle” and “folding leg”."
    expect tab.texts(css(".disclosure")) == [verdict]
    tab.click("File the claim")
    expect tab.address() == room.case_address(2) and tab.texts(css(".disclosure")) == [verdict]
  })
}

test "the docket and the author's list mark each undisclosed claim" with test_tabs {
  play(() => {
    room = small_tree.with_four_claims()
    room.add_client([saddle, rivet])
    expect rows_of(room.bo.open_tab(room.address("docket")), :data_table) == [
      "1. A stool|ann|2|Anticipated|Waiting|",
      "2. A stool|ann|3|Anticipated Undisclosed|Waiting|",
      "3. A stool|ann|4|New Undisclosed|Waiting|",
      "4. A stool|ann|1|New|Waiting|",
    ]
    expect room.ann.open_tab(room.address("claims")).texts(css(".answers"))
      == ["Anticipated", "Anticipated Undisclosed", "New Undisclosed", "New"]
  })
}

test "an examiner is warned against allowing an undisclosed claim, and rejects it" with test_tabs {
  play(() => {
    room = small_tree.with_four_claims()
    tab = room.bo.open_tab(room.case_address(4))
    expect not tab.is_visible("Reject as undisclosed") and tab.count(css(".disclosure")) == 0
    room.add_client([seat])
    tab.reload()
    tab.click("Allow")
    expect tab.has_text(css(".ruling-form"), "The chart doesn't support that.")
    tab.click("Reject as undisclosed")
    tab.type("Reasons", "The client has no saddle.")
    expect not tab.has_text(css("main"), "doesn't support")
    tab.click("Issue the ruling")
    expect tab.texts(css(".ruling h2")) == ["Rejected as undisclosed"]
    expect not tab.has_text(css("main"), "doesn't support")
  })
}

test "the words under Allow speak of the client's invention only while there is one"
    with test_tabs {
  play(() => {
    room = small_tree.with_four_claims()
    tab = room.bo.open_tab(room.case_address(4))
    without = tab.texts(css(".grounds small"))
    expect without[0] == "It's new, and it isn't obvious."

    room.add_client([saddle])
    tab.reload()
    expect tab.texts(css(".grounds small"))
      == ["It's new, and it isn't obvious. The client's invention has every feature of the claim."]
        + without[1..]
        + ["The client's invention lacks a feature."]

    room.delete_client()
    tab.reload()
    expect tab.texts(css(".grounds small")) == without
  })
}
