import test_tabs { css }
import server/scenarios
import ./classroom { Classroom }
import ./main { play }
import ./screens { rows_of }
import ./small_tree { leg, milking_stool, saddle }

with scenarios

test "the docket has every claim that isn't withdrawn, with its chart and its ruling"
    with test_tabs {
  play(() => {
    room = small_tree.with_four_claims()
    room.file(room.bo, none, [leg])
    room.rule(1, :allowed)
    room.rule(2, :anticipated(milking_stool))
    room.withdraw(room.ann, 4)
    tab = room.ida.open_tab(room.address("docket"))
    expect rows_of(tab, :data_table) == [
      "1. A stool|ann|2|Anticipated|Allowed Against the chart|bo",
      "2. A stool|ann|3|Anticipated|Rejected|bo",
      "3. A stool|ann|4|New|Waiting|",
      "1. A stool|bo|1|Anticipated|Waiting|",
    ]
    expect not tab.is_visible("Examine the next claim")
    tab.click("3. A stool")
    expect tab.address() == room.case_address(3)
  })
}

test "an empty docket says so" with test_tabs {
  play(() => {
    room = Classroom()
    expect room.ann.open_tab(room.address("docket")).is_visible("Nobody has filed a claim yet.")
  })
}

test "classmates are each sent to a different author, and never to themselves" {
  play(() => {
    room = small_tree.with_terms()
    students = [copy room.ann, copy room.bo, room.enroll("cy")]
    for student in students { room.file(student, none, [saddle]) }
    queues = students.map(it => it.send(Server.docket.queue(room.id)))
    expect queues.map(it => it.size) == [2, 2, 2]
    ids = students.map(it => it.send(Server.claims.mine(room.id)).author_id)
    expect queues.map(it => it.next?.author_id else "") == [copy ids[1], copy ids[2], copy ids[0]]
  })
}

test "an examiner goes from one waiting claim to the next, until there are none" with test_tabs {
  play(() => {
    room = small_tree.with_four_claims()
    room.file(room.bo, none, [leg])
    room.rule(2, :unclear)
    tab = room.bo.open_tab(room.address("docket"))
    for i, number in [1, 3, 4] {
      expect tab.texts(css("nav .count")) == ["{3 - i}"]
      tab.click("Examine the next claim")
      expect tab.address() == room.case_address(number)
      tab.click("Allow")
      tab.click("Issue the ruling")
    }

    expect not tab.is_visible("Examine the next claim") and tab.count(css("nav .count")) == 0
  })
}

test "the docket can be narrowed to the claims that are waiting" with test_tabs {
  play(() => {
    room = small_tree.with_four_claims()
    room.rule(1, :unclear)
    room.rule(3, :allowed)
    tab = room.bo.open_tab(room.address("docket"))
    tab.click(css("button:not(th *)", text: "Status"))
    tab.click(css("[role^=menuitem], [role=option], label", text: "Waiting 2"))
    expect tab.texts(css(".row-link")) == ["2. A stool", "4. A stool"]
  })
}
