// Whole stories about the sample's client and rivals.
import calls { Edit, Seen }
import test_tabs { css }
import server/scenarios { TestClient }
import ./account { joined }
import ./cases { ClaimId }
import ./claims
import ./classroom { Classroom, described }
import ./docket
import ./exercises { Details }
import ./head_start
import ./history
import ./library
import ./main { play }
import ./management
import ./overview
import ./progress
import ./rivals
import ./rulings
import ./sample_tree
import ./screens { headlines, rows_of }
import ./vocabulary

with scenarios

// Ann's claim 1 lists carrier and storage, her claim 2 adds cup holder, and Bo has allowed both.
fn with_two_allowed() -> Classroom {
  room = sample_tree.with_no_claims()
  room.file(room.ann, none, room.terms(["carrier", "storage"]))
  room.file(room.ann, 1, room.terms(["cup holder"]))
  for number in 1..=2 { room.rule(number, :allowed) }
  room
}

// Ann's figure, and then Bo's.
fn caught(room: Classroom) -> List<Int> {
  room.ida.send(Server.progress.of_class(room.id)).filter_map(it => it.rivals_caught)
}

// The rivals that fall within a claim of Ann's.
fn within(room: Classroom, number: Int) -> List<Text> {
  columns = room.case_file(room.ida, number).rivals?.columns else []
  columns.filter(it => it.has_every_feature()).map(it => Text(it.invention.details.name))
}

fn marks(room: Classroom) -> List<Bool> {
  room.ann.send(Server.docket.rows(room.id)).map(it => it.is_against_chart)
}

test "a student's catch follows her claims and their rulings" with test_tabs {
  play(() => {
    room = with_two_allowed()
    expect within(room, 1) == ["Copycat stool", "Stadium stool", "Hiker's stool"]
    expect within(room, 2) == ["Copycat stool", "Stadium stool"]
    expect caught(room) == [3, 0]

    room.file(room.ann, none, room.terms(["padded seat", "leg"]))
    expect caught(room) == [3, 0]
    room.rule(3, :allowed)
    expect within(room, 3) == ["Copycat stool", "Painter's stool"]
    desk = room.ida.open_tab(room.address("class"))
    expect rows_of(desk, :data_table)
      == ["ann|ann@example.com|3|0|0|4|0|0|0|", "bo|bo@example.com|0|0|0|0|0|3|0|"]
    desk.click("Download as CSV")
    expect desk.downloads()[0].text().replace("\"", "").lines()[1]
      == "ann,ann@example.com,3,0,0,4,0,0,0"

    room.amend(1, none, room.terms(["carrier", "storage", "thumbscrew"]))
    expect room.standings() == [:waiting, :waiting, :allowed] and caught(room) == [2, 0]
  })
}

test "claims that were allowed together each catch rivals, as the reveal shows" with test_tabs {
  play(() => {
    room = sample_tree.with_three_claims()
    room.allow_together(1)
    room.reveal_rivals()
    tab = room.ann.open_tab(room.address("rivals"))
    expect tab.texts(css(".score, .invention h2, .caught-by"))[..3]
      == ["You've caught 3 of 5 rivals.", "Copycat stool", "Caught by your claims 1, 2 and 3"]

    tab.visit(room.case_address(1))
    expect tab.texts(css(".rival-chart .alert"))
      == ["This claim counts. Copycat stool, Stadium stool and Hiker's stool fall within it."]
    expect tab.texts(css(".rival-chart :is(thead th, .outcomes > *):nth-child(5)"))
      == ["Painter's stool", "Escapes lacks “carrier” and “storage”"]
  })
}

test "an anticipated claim catches nothing, even if it's allowed" {
  play(() => {
    room = with_two_allowed()
    room.add_invention("Tool stool", room.terms(["plank seat", "handle", "drawer"]))
    expect room.standings() == [:waiting, :allowed] and caught(room) == [2, 0]
    room.rule(1, :allowed)
    expect marks(room) == [true, false] and room.case_file(room.ida, 1).rivals?.counts == false
    expect caught(room) == [2, 0]
  })
}

test "a rival holds on to its terms, and escapes when one is moved" with test_tabs {
  play(() => {
    room = with_two_allowed()
    [magnet, pocket] = room.terms(["magnet", "pocket"]) else panic("there are two")
    expect room.ida.send(Server.vocabulary.delete(room.id, magnet, Seen.of("magnet"))) fails e
      and e.message == "“magnet” is a feature of “Painter's stool”, so it can't be deleted."

    room.move_term(pocket)
    expect room.standings() == [:allowed, :allowed] and caught(room) == [2, 0]
    rows = rows_of(room.ida.open_tab(room.case_address(1)), :rival_chart)
      .map(it => it.split('|').list().map(cell => Text(cell)))
    expect rows.map(cells => copy cells[3])
      == ["Hiker's stool", "shoulder strap", "—", "1 of 2", "Escapes lacks “storage”"]

    for n in 6..=20 { room.add_rival("No. {n}", [magnet]) }
    expect room.add_rival("No. 21", [magnet]) fails e
      and e.message == "An exercise can have up to 20 rivals."
  })
}

// The reply to each query that a student may make about the exercise, or about this claim.
fn fetch_all(room: Classroom, student: TestClient, id: ClaimId) -> List<Text> {
  replies = [
    student.post_call(Server.exercises.mine()),
    student.post_call(Server.exercises.one(room.id)),
    student.post_call(Server.library.prior_art(room.id)),
    student.post_call(Server.claims.mine(room.id)),
    student.post_call(Server.cases.own(room.id, 1)),
    student.post_call(Server.cases.one(id)),
    student.post_call(Server.history.of_claim(id)),
    student.post_call(Server.history.recent(room.id)),
    student.post_call(Server.docket.rows(room.id)),
    student.post_call(Server.docket.queue(room.id)),
    student.post_call(Server.overview.of_exercise(room.id)),
    student.post_call(Server.progress.of_class(room.id)),
    student.post_call(Server.rivals.list(room.id)),
  ]

  replies.map(reply => "{reply.status()} {reply.body}")
}

test "the rivals make no difference to a student until they're revealed" with test_tabs {
  play(() => {
    room = with_two_allowed()
    room.file(room.bo, none, room.terms(["saddle"]))
    id = room.ann.send(Server.docket.rows(room.id))[2].id
    (seen, before) =
      (Seen.of(room.ann.send(Server.cases.one(id)).case), fetch_all(room, room.ann, id))
    room.add_rival("Peg", room.terms(["peg"]))
    room.edit_rival("Budget stool", InventionDetails {
      ..room.rival("Budget stool").details,
      name: "Cheap stool",
    })

    room.delete_rival("Stadium stool")
    expect fetch_all(room, room.ann, id) == before
    room.ann.send(Server.rulings.rule(seen, :allowed, ""))

    (peg, bench) = (room.rival("Peg"), described("Bench", room.terms(["seat"])))
    refusals = [
      room.ann.post_call(Server.rivals.list(room.id)),
      room.ann.post_call(Server.rivals.add(room.id, bench)),
      room.ann.post_call(Server.rivals.update(room.id, peg.id, Edit.of(peg.details, bench))),
      room.ann.post_call(Server.rivals.delete(room.id, Seen.of(peg))),
      room.ann.post_call(Server.rivals.reveal_all(room.id)),
    ]
    expect refusals.all(reply => reply.status() == 403)

    room.ida.send(Server.management.set_closed(room.id, true))
    expect room.edit_rival("Peg", bench) fails e and e.message == "This exercise is closed."
    expect room.set_client(bench.features) fails e and e.message == "This exercise is closed."
    room.reveal_rivals()
    expect room.ann.open_tab(room.address("rivals")).texts(css(".score, .invention h2, .caught-by"))
      == [
        "You've caught 2 of 5 rivals.",
        "Copycat stool", "Caught by your claims 1 and 2",
        "Hiker's stool", "Caught by your claim 1",
        "Painter's stool", "Not caught",
        "Cheap stool", "Not caught",
        "Peg", "Not caught",
      ]
    expect joined("mal").send(Server.rivals.list(room.id)) fails e and e.kind is :not_found

    next = Classroom {
      ..room,
      id: room.ida.send(Server.exercises.create(Details { title: "Next", brief: "" })),
    }

    room.ida.send(Server.head_start.copy_from(next.id, room.id))
    _ = room.ann.send(Server.exercises.join(next.code()))
    tab = room.ann.open_tab("/exercises/{next.id}")
    expect tab.texts(css(".client h2")) == ["Festival stool"] and not tab.screen().contains("Rival")
    expect room.ann.send(Server.rivals.list(next.id)) fails e and e.kind is :forbidden
    expect next.rivals() == room.rivals()
  })
}

test "an undisclosed claim catches nothing until the client's invention has its features"
    with test_tabs {
  play(() => {
    room = sample_tree.with_no_claims()
    room.file(room.ann, none, room.terms(["spike", "pocket"]))
    room.file(room.ann, 1, room.terms(["seat"]))
    for number in 1..=2 {
      expect room.bo.open_tab(room.case_address(number)).texts(css(".disclosure, .verdict strong"))
        == [
          "Undisclosed. The client's invention, Festival stool, lacks “spike” and “pocket”.",
          "New.",
        ]
    }

    room.rule(1, :allowed)
    expect within(room, 1) == ["Hiker's stool"] and caught(room) == [0, 0]
    room.rule(2, :undisclosed)
    room.retitle(2, "A spiked stool")
    expect room.standings() == [:allowed, :rejected] and marks(room) == [true, false]
    expect room.ann.open_tab(room.case_address(1))
      .is_visible("The chart doesn't support this ruling.")

    room.set_client(room.client().details.features + room.terms(["spike", "pocket"]))
    expect room.standings() == [:allowed, :waiting] and caught(room) == [1, 0]
    expect not room.ann.open_tab(room.case_address(1))
      .is_visible("The chart doesn't support this ruling.")
  })
}

test "a client's invention that has become too general reopens an allowance, and dates an open screen" {
  play(() => {
    room = sample_tree.with_no_claims()
    room.file(room.ann, none, room.terms(["padded seat", "leg"]))
    room.rule(1, :allowed)
    room.file(room.ann, none, room.terms(["saddle"]))
    seen = room.seen(2)
    room.set_client(room.terms(["seat"]) + room.client().details.features[1..])
    expect room.claims(room.ann).map(it => (it.standing, it.is_undisclosed))
      == [(:waiting, true), (:waiting, true)]
    expect room.bo.send(Server.rulings.rule(seen, :allowed, "")) fails e
      and e.code == "changed_elsewhere"
  })
}

test "deleting the client's invention reopens every rejection as undisclosed" with test_tabs {
  play(() => {
    room = sample_tree.with_no_claims()
    room.file(room.ann, none, room.terms(["magnet"]))
    room.file(room.ann, none, room.terms(["cup holder"]))
    for number in 1..=2 { room.rule(number, :undisclosed) }
    expect marks(room) == [false, true]

    festival = room.client().details.features
    room.delete_client()
    expect room.standings() == [:waiting, :waiting]
    tab = room.bo.open_tab(room.case_address(2))
    expect tab.is_visible("Reject as unclear") and not tab.is_visible("Reject as undisclosed")
    expect headlines(tab)[0] == "ida's change to the terms or the inventions reopened the claim"
    expect room.rule(1, :undisclosed) fails e and e.kind is :invalid

    room.rule(1, :allowed)
    expect within(room, 1) == ["Painter's stool"] and caught(room) == [1, 0]
    room.add_client(festival)
    expect room.standings() == [:waiting, :waiting] and caught(room) == [0, 0]
  })
}
