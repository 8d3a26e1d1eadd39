// README.md's example, press by press, and its warnings to an instructor.
import test_tabs { BrowserTab, css, open_tab }
import server/scenarios { wait }
import ./account { join_by_form, sign_in_by_form, signed_in }
import ./classroom { user_id }
import ./exercises
import ./main { play }
import ./management
import ./people { invited }
import ./progress
import ./reviews
import ./sample_tree
import ./screens { headlines, pick }

with scenarios

fn new_student(name: Str, code: Str) -> BrowserTab {
  tab = open_tab("/", browser: name)
  join_by_form(tab, name)
  tab.type("Exercise code", code)
  tab.click("Join")
  tab
}

test "a claim is rejected, amended and allowed, as the example has it" with test_tabs {
  set_time_limit(120s)
  play(() => {
    desk = open_tab("/", browser: "admin")
    sign_in_by_form(desk, "admin", "a-password")
    desk.click("New exercise")
    desk.type("Title", "Stools")
    desk.click("Create")
    desk.click("Load the sample")
    code = desk.texts(css(".code")).join("")
    (ann, bo) = (new_student("ann", code), new_student("bo", code))

    ann.click("Write a claim")
    ann.type("Title", "Folding stool")
    pick(ann, "Features", ["seat", "folding leg"])
    expect ann.texts(css(".verdict"))
      == ["Anticipated. Camp stool and Angler's stool each already have every feature."]
    ann.click("File the claim")

    wait(2s)
    bo.click("Examine the next claim")
    bo.click("Reject as anticipated")
    bo.type("Invention cited", "Camp stool")
    bo.type("Reasons", "A canvas sling is a seat.")
    bo.click("Issue the ruling")

    wait(2s)
    expect ann.texts(css(".ruling h2")) == ["Rejected as anticipated by Camp stool"]
    ann.click("Amend")
    pick(ann, "Features", ["cup holder"])
    expect ann.texts(css(".verdict strong")) == ["New."]
    ann.click("File the amendment")

    wait(2s)
    bo.click("Allow")
    bo.click("Issue the ruling")
    expect headlines(bo).size == 4 and bo.texts(css(".ruling h2")) == ["Allowed"]

    desk.click("Rivals")
    desk.click("Reveal the rivals")
    desk.click("Reveal them")
    wait(2s)
    ann.click("Rivals")
    expect ann.texts(css(".score")) == ["You've caught 2 of 5 rivals."]
  })
}

// ## What an instructor should know

test "a claim that's written after the reveal scores, unless the exercise was closed" {
  play(() => {
    room = sample_tree.with_no_claims()
    features = room.terms(["folding leg", "cup holder"])
    room.ida.send(Server.management.set_closed(room.id, true))
    room.reveal_rivals()
    expect room.file(room.ann, none, features) fails e and e.message == "This exercise is closed."

    room.ida.send(Server.management.set_closed(room.id, false))
    room.file(room.ann, none, features)
    room.rule(1, :allowed)
    expect room.ida.send(Server.progress.of_class(room.id))[0].rivals_caught == 2
  })
}

test "an examiner who has been overruled can make the same ruling again" {
  play(() => {
    room = sample_tree.with_three_claims()
    room.rule(1, :unclear)
    room.ida.send(Server.reviews.reopen(room.seen(1), "It's plain."))
    room.rule(1, :unclear)
    expect room.standings()[0] is :rejected
  })
}

test "a student whose account has the instructor's role sees every address" with test_tabs {
  play(() => {
    room = sample_tree.with_no_claims()
    assistant = invited("cy", :instructor).0
    _ = assistant.send(Server.exercises.join(room.code()))
    expect assistant.open_tab("/people").has_text(css("main"), "ann@example.com")
  })
}

test "an exercise stays open when its instructor's account is disabled" {
  play(() => {
    room = sample_tree.with_no_claims()
    (code, saddle, admin) = (room.code(), room.terms(["saddle"]), signed_in("admin"))
    admin.send(Server.people.set_disabled(user_id("ida"), true))
    cy = account.joined("cy")
    _ = cy.send(Server.exercises.join(code))
    room.file(cy, none, saddle)
    expect admin.send(Server.management.set_closed(room.id, true)) fails e and e.kind is :not_found
  })
}
