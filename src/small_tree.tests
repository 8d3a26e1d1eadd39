// Classrooms whose exercise has a tree of nine terms. The ids here fit no other tree.
import ./classroom { Classroom }
import ./vocabulary

const outline = "fastener\n screw\n  wood screw\n rivet\nseat\n saddle\nleg\n folding leg\nhandle"

pub const fastener = 1
pub const screw = 2
pub const wood_screw = 3
pub const rivet = 4
pub const seat = 5
pub const saddle = 6
pub const leg = 7
pub const folding_leg = 8
pub const handle = 9

pub fn with_terms() -> Classroom {
  room = Classroom()
  room.ida.send(Server.vocabulary.add(room.id, none, outline))
  room
}

pub const milking_stool = 1
pub const camp_stool = 2
pub const step_stool = 3

pub fn with_inventions() -> Classroom {
  room = with_terms()
  room.add_invention("Milking stool", [seat, leg, wood_screw])
  room.add_invention("Camp stool", [seat, folding_leg, rivet])
  room.add_invention("Step stool", [leg, fastener, handle])
  room
}

// Ann has four claims. Every stool with a seat and a fastener anticipates the first, the milking
// stool anticipates the second, and the last two are new.
pub fn with_four_claims() -> Classroom {
  room = with_inventions()
  room.file(room.ann, none, [seat, fastener])
  room.file(room.ann, 1, [screw])
  room.file(room.ann, 2, [handle])
  room.file(room.ann, none, [saddle])
  room
}
