import server/scenarios
import ./classroom { Classroom }
import ./main { play }
import ./reviews

with scenarios

// The claims that Bo could allow together with this one of Ann's.
fn offered(room: Classroom, number: Int) -> List<Int> {
  room.case_file(room.bo, number).narrower?.claims.map(it => it.number) else []
}

// ## Which claims are offered

test "an examiner is offered the sound claims that build on this one, however far down" {
  play(() => {
    room = Classroom.with_five_claims()
    expect [1, 2, 3, 4, 5].map(number => offered(room, number)) == [[2, 3], [3], [], [], []]
    expect room.case_file(room.ann, 1).narrower is none
      and room.case_file(room.ida, 1).narrower is none
  })
}

test "a claim that has a ruling isn't offered, but one that builds on it is" {
  play(() => {
    room = Classroom.with_five_claims()
    room.rule(2, each(Decision.allowed, Decision.unclear))
    expect offered(room, 1) == [3]
    room.ida.send(Server.reviews.reopen(room.seen(2), "Look again."))
    expect offered(room, 1) == [2, 3]
    room.withdraw(room.ann, 3)
    expect offered(room, 1) == [2]
  })
}

test "what's offered goes by the features that each claim inherits too" {
  play(() => {
    room = Classroom.with_five_claims()
    room.file(room.ann, 4, room.terms(["saddle"]))  // It inherits the spike.
    room.file(room.ann, 1, room.terms(["seat"]))    // By itself, that would be anticipated.
    expect offered(room, 1) == [2, 3, 7] and offered(room, 4).is_empty()

    room.add_invention("Stadium stool", room.terms(["handle", "cup holder"]))
    expect offered(room, 1) == [3, 7]
  })
}
