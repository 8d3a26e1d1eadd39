import calls { Seen }
import server/scenarios
import ./classroom { Classroom, camp_stool, handle, leg, milking_stool, saddle, seat, wood_screw }
import ./history
import ./inventions
import ./main { play }

with scenarios

// The chart supports each of these rulings.
fn examined_class() -> Classroom {
  room = Classroom.with_claims()
  room.rule(1, :anticipated(camp_stool))
  room.rule(2, :anticipated(milking_stool))
  room.rule(3, :allowed)
  room.rule(4, :allowed)
  room
}

test "a new invention reopens the allowed claims that it anticipates, and says why" {
  play(() => {
    room = examined_class()
    room.add_invention("Bicycle", [saddle, handle])
    expect room.standings() == [:rejected, :rejected, :allowed, :waiting]
    expect room.ann.send(Server.history.of_claim(room.claim_id(4)))[0].event
      is :reopened_by_prior_art
  })
}

test "a rejection is reopened once the invention that it cites lacks a feature" {
  play(() => {
    room = examined_class()
    if each(true, false) {
      room.set_features(milking_stool, [seat, leg])
    } else {
      room.move_term(wood_screw)
    }

    expect room.standings() == [:rejected, :waiting, :allowed, :allowed]
  })
}

test "a ruling against the chart stands, until the invention that it cites is deleted" {
  play(() => {
    room = Classroom.with_claims()
    room.rule(1, :allowed)
    room.rule(4, :anticipated(milking_stool))
    room.add_invention("Crutch", [leg, handle])
    expect room.standings() == [:allowed, :waiting, :waiting, :rejected]
    room.ida.send(Server.inventions.delete(room.id, Seen.of(room.art().inventions[0])))
    expect room.standings() == [:allowed, :waiting, :waiting, :waiting]
  })
}
