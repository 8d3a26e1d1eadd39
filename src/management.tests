import test_tabs { BrowserTab, css }
import server/scenarios { wait }
import ./account { joined }
import ./cases
import ./classroom { Classroom, user_id }
import ./docket
import ./history
import ./main { play }
import ./reviews
import ./rulings
import ./small_tree { rivet, saddle, screw }

with scenarios

fn choose_setting(desk: BrowserTab, item: Str) {
  desk.click("Settings")
  desk.click(item)
}

test "an instructor edits the brief, and replaces the code" with test_tabs {
  play(() => {
    room = Classroom()
    (desk, old_code) = (room.ida.open_tab("/exercises/{room.id}"), room.code())
    expect not room.ann.open_tab("/exercises/{room.id}").is_visible("Settings")
    choose_setting(desk, "Edit the title and brief")
    desk.type("Brief", "Make it fold.")
    desk.click("Save")
    expect desk.is_visible("Make it fold.")

    choose_setting(desk, "Replace the code")
    desk.click("Replace it")
    cy = joined("cy")
    expect cy.send(Server.exercises.join(old_code)) fails e and e.message.contains("No exercise")
    expect cy.send(Server.exercises.join(desk.texts(css(".code"))[0])) == room.id
  })
}

test "nothing changes in a closed exercise, until it's opened again" with test_tabs {
  play(() => {
    room = small_tree.with_four_claims()
    room.rule(1, :unclear)
    (desk, tab) =
      (room.ida.open_tab("/exercises/{room.id}"), room.bo.open_tab(room.case_address(4)))
    choose_setting(desk, "Close the exercise")
    desk.click("Close it")
    wait(2s)
    expect tab.has_text(css("main"), "This exercise is closed.")
      and not tab.is_visible("Issue the ruling")

    closed = "This exercise is closed."
    expect room.file(room.bo, none, [saddle]) fails e and e.message == closed
    expect room.amend(4, none, [rivet]) fails e and e.message == closed
    expect room.withdraw(room.ann, 4) fails e and e.message == closed
    expect room.rule(4, :allowed) fails e and e.message == closed
    expect room.ann.send(Server.reviews.appeal(room.seen(1), "No.")) fails e and e.message == closed
    expect room.ida.send(Server.reviews.reopen(room.seen(1), "No.")) fails e and e.message == closed
    expect room.add_invention("Bicycle", [saddle]) fails e and e.message == closed
    expect room.move_term(screw) fails e and e.message == closed
    expect room.enroll("cy") fails e and e.message == "That exercise is closed."

    choose_setting(desk, "Open the exercise again")
    room.rule(4, :allowed)
  })
}

test "editing the brief leaves an exercise closed, and a late edit doesn't undo it" {
  play(() => {
    room = Classroom()
    room.ida.send(Server.management.set_closed(room.id, true))
    (was, code) = (room.ida.send(Server.exercises.one(room.id)).details, room.code())
    edited = Details { ..was, brief: "Make it fold." }
    _ = room.ida.send(Server.management.update(room.id, Edit.of(was, edited)))
    late = Edit.of(was, Details { ..was, brief: "Make it roll." })
    expect room.ida.send(Server.management.update(room.id, late)) fails e
      and e.code == "changed_elsewhere"

    shown = room.ida.send(Server.exercises.one(room.id))
    expect shown.details == edited and shown.is_closed and shown.code == code
  })
}

test "a student who is removed can't see in or walk back in, but loses no work" {
  play(() => {
    room = small_tree.with_four_claims()
    (id, seen, old_code) = (room.claim_id(1), room.seen(1), room.code())
    room.ida.send(Server.management.remove_student(room.id, user_id("ann")))
    expect room.ann.send(Server.cases.one(id)) fails e and e.kind is :not_found
    expect room.ann.send(Server.exercises.join(old_code)) fails e
      and e.message.contains("No exercise")

    expect room.bo.send(Server.docket.rows(room.id)).is_empty()
    expect room.bo.send(Server.history.recent(room.id)).is_empty()
    expect room.bo.send(Server.history.of_claim(id))
      == history.Excerpt { entries: [], older_count: 0 }
    expect room.bo.send(Server.rulings.rule(seen, :allowed, "")) fails e and e.kind is :not_found

    _ = room.ann.send(Server.exercises.join(room.code()))
    expect room.claims(room.ann).size == 4
  })
}
