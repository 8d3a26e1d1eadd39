// Classrooms whose exercise has the sample's terms, inventions, client's invention and rivals. Get
// a term's id from `room.terms`.
import ./application { Wording }
import ./claims
import ./classroom { Classroom }
import ./head_start

pub const camp_stool = 2

pub fn with_no_claims() -> Classroom {
  room = Classroom()
  room.ida.send(Server.head_start.load_sample(room.id))
  room
}

// Ann's claim 1 lists seat and folding leg, and her claim 2 adds cup holder.
pub fn with_two_claims() -> Classroom {
  room = with_no_claims()
  stool = Wording { title: "Stool", builds_on: none, features: room.terms(["seat", "folding leg"]) }
  _ = room.ann.send(Server.claims.file(room.id, stool))
  room.file(room.ann, 1, room.terms(["cup holder"]))
  room
}

// Ann's claim 1 lists carrier and storage. Her claim 2 adds cup holder, and her claim 3 adds
// thumbscrew to that.
pub fn with_three_claims() -> Classroom {
  room = with_no_claims()
  room.file(room.ann, none, room.terms(["carrier", "storage"]))
  room.file(room.ann, 1, room.terms(["cup holder"]))
  room.file(room.ann, 2, room.terms(["thumbscrew"]))
  room
}

// Beside those three, her claim 4 adds spike to claim 1, so it's undisclosed, and claim 5 stands
// alone.
pub fn with_five_claims() -> Classroom {
  room = with_three_claims()
  room.file(room.ann, 1, room.terms(["spike"]))
  room.file(room.ann, none, room.terms(["padded seat", "leg"]))
  room
}
