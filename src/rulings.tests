import tasks
import server/scenarios { TestClient }
import ./account { joined }
import ./classroom { Classroom, camp_stool, milking_stool, saddle, screw, seat }
import ./main { play }

with scenarios

test "nobody rules on their own claim, and nor does the instructor or an outsider" {
  play(() => {
    room = Classroom.with_claims()
    allowing = Server.rulings.rule(room.seen(1), :allowed, "")
    expect room.ann.send(allowing) fails e and e.message == "You can't examine your own claim."
    expect room.ida.send(allowing) fails e and e.kind is :forbidden
    expect joined("mal").send(allowing) fails e and e.kind is :not_found
    expect [copy room.ann, copy room.ida, copy room.bo].map(it => room.case_file(it, 1).may_rule)
      == [false, false, true]
    expect room.standings() == [:waiting, :waiting, :waiting, :waiting]
  })
}

test "a rejection needs reasons, and cites inventions that exist" {
  play(() => {
    room = Classroom.with_claims()
    refused: List<(Decision, Remarks, Text)> = [
      (:unclear, " ", "Give your reasons"),
      (:anticipated(99), "See it.", "has been deleted"),
      (:obvious(camp_stool, camp_stool), "See it.", "two different inventions"),
    ]

    for (decision, reasons, refusal) in refused {
      expect room.bo.send(Server.rulings.rule(room.seen(1), decision, reasons)) fails e
        and e.message.contains(refusal)
    }

    expect room.standings()[0] is :waiting
  })
}

test "of four classmates who rule at once, one does, and the rest are told so" {
  play(() => {
    simulate(only: [], () => {
      room = Classroom.with_claims()
      (examiners, seen) = (["cy", "di", "ed", "flo"].map(name => room.enroll(name)), room.seen(1))
      replies =
        tasks.map_index(4, i => examiners[i].post_call(Server.rulings.rule(seen, :allowed, "")))
      expect replies.count(reply => reply.contains("already been ruled on")) == 3
      winner = replies.find_where(reply => reply.status() < 300) else panic("nobody ruled")
      expect room.case_file(room.ann, 1).ruling?.examiner == ["cy", "di", "ed", "flo"][winner]
    })
  })
}

test "nobody rules on a chart that has changed since they read it" {
  play(() => {
    room = Classroom.with_claims()
    seen = room.seen(4)
    room.set_features(milking_stool, [saddle, screw])
    expect room.bo.send(Server.rulings.rule(seen, :allowed, "")) fails e
      and e.code == "changed_elsewhere"
  })
}

test "a ruling isn't stopped by one on the claim that it builds on" {
  play(() => {
    room = Classroom.with_claims()
    seen = room.seen(2)
    room.rule(1, :allowed)
    room.bo.send(Server.rulings.rule(seen, :allowed, ""))
  })
}
