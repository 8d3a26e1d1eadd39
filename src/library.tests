import calls { Seen }
import tasks
import server/scenarios
import ./classroom { Classroom, user_id }
import ./exercises
import ./history
import ./inventions
import ./main { play }
import ./management
import ./rulings
import ./small_tree { camp_stool, handle, leg, milking_stool, saddle, seat, step_stool, wood_screw }

with scenarios

// The chart supports each of these rulings.
fn examined_class() -> Classroom {
  room = small_tree.with_four_claims()
  room.rule(1, :anticipated(camp_stool))
  room.rule(2, :anticipated(milking_stool))
  room.rule(3, :allowed)
  room.rule(4, :allowed)
  room
}

test "a new invention reopens the allowed claims that it anticipates, and says why" {
  play(() => {
    room = examined_class()
    room.add_invention("Bicycle", [saddle, handle])
    expect room.standings() == [:rejected, :rejected, :allowed, :waiting]
    expect room.ann.send(Server.history.of_claim(room.claim_id(4))).entries[0].event
      is :reopened_by_prior_art
  })
}

test "a rejection is reopened once the invention that it cites lacks a feature" {
  play(() => {
    room = examined_class()
    if each(true, false) {
      room.set_features(milking_stool, [seat, leg])
    } else {
      room.move_term(wood_screw)
    }

    expect room.standings() == [:rejected, :waiting, :allowed, :allowed]
  })
}

// Claim 3 adds a handle to the seat and the screw that it inherits.
test "an allowance is reopened just when an invention gains the inherited features too" {
  play(() => {
    room = examined_class()
    room.set_features(step_stool, [handle, seat])
    expect room.standings()[2] is :allowed
    room.set_features(step_stool, [handle, seat, wood_screw])
    expect room.standings() == [:rejected, :rejected, :waiting, :allowed]
  })
}

// Claim 2 adds a screw to the seat that it inherits.
test "a rejection is reopened once the invention that it cites lacks an inherited feature" {
  play(() => {
    room = examined_class()
    room.set_features(milking_stool, [leg, wood_screw])
    expect room.standings() == [:rejected, :waiting, :allowed, :allowed]
  })
}

test "a student who is removed and joins again doesn't keep an allowance that's undermined" {
  play(() => {
    room = examined_class()
    room.ida.send(Server.management.remove_student(room.id, user_id("ann")))
    room.add_invention("Bicycle", [saddle, handle])
    _ = room.ann.send(Server.exercises.join(room.code()))
    expect room.standings() == [:rejected, :rejected, :allowed, :waiting]
  })
}

test "a ruling that races a new invention never leaves an anticipated claim allowed" {
  play(() => {
    simulate(only: [], () => {
      room = small_tree.with_four_claims()
      seen = room.seen(4)
      _ = tasks.map_index(2, i => {
        if i == 0 {
          _ = room.bo.post_call(Server.rulings.rule(seen, :allowed, ""))
        } else {
          room.add_invention("Bicycle", [saddle])
        }
      })

      expect room.standings()[3] is :waiting
    })
  })
}

test "a ruling against the chart stands, until the invention that it cites is deleted" {
  play(() => {
    room = small_tree.with_four_claims()
    room.rule(1, :allowed)
    room.rule(4, :anticipated(milking_stool))
    room.add_invention("Crutch", [leg, handle])
    expect room.standings() == [:allowed, :waiting, :waiting, :rejected]
    room.ida.send(Server.inventions.delete(room.id, Seen.of(room.art().inventions[0])))
    expect room.standings() == [:allowed, :waiting, :waiting, :waiting]
  })
}
