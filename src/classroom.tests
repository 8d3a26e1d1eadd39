// The class that most scenes begin with.
import calls { Edit }
import server/scenarios { TestClient }
import ../share/prior_art { PriorArt }
import ./account { joined, signed_in }
import ./exercises { Details }
import ./library
import ./people { id_of, invited }
import ./vocabulary { TermDetails }

// Ida teaches the exercise, and Ann and Bo have joined it.
pub data Classroom { id: Text, ida: TestClient, ann: TestClient, bo: TestClient }

pub fn Classroom.new() -> Classroom {
  ida = invited("ida", :instructor).0
  details = Details { title: "Stools", brief: "Invent a better stool." }
  id = ida.send(Server.exercises.create(details))
  room = Classroom { id, ida, ann: joined("ann"), bo: joined("bo") }
  _ = room.ann.send(Server.exercises.join(room.code()))
  _ = room.bo.send(Server.exercises.join(room.code()))
  room
}

pub fn Classroom.code(self) -> Text {
  @ida.send(Server.exercises.one(@id)).code else panic("the instructor sees the code")
}

pub fn user_id(name: Str) -> Text { id_of(signed_in("admin"), name) }

pub fn Classroom.address(self, screen: Str) -> Text { "/exercises/{@id}/{screen}" }

// ## Terms

const outline = "fastener\n screw\n  wood screw\n rivet\nseat\n saddle\nleg\n folding leg\nhandle"

pub const fastener = 1
pub const screw = 2
pub const wood_screw = 3
pub const rivet = 4
pub const seat = 5
pub const saddle = 6
pub const leg = 7
pub const folding_leg = 8
pub const handle = 9

pub fn Classroom.with_terms() -> Classroom {
  room = Classroom()
  room.ida.send(Server.vocabulary.add(room.id, none, outline))
  room
}

pub fn Classroom.art(self) -> PriorArt { @ida.send(Server.library.prior_art(@id)) }

pub fn Classroom.move_term(self, id: Int, under: Int? = none) {
  term = @art().tree.terms.get(id) else panic("no such term")
  was = TermDetails { name: term.name, parent: term.parent }
  _ = @ida.send(Server.vocabulary.update(@id, id, Edit.of(was, TermDetails {
    ..was,
    parent: under,
  })))
}
