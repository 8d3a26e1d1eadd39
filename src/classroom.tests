// The class that most scenes begin with.
import server/scenarios { TestClient }
import ./account { joined, signed_in }
import ./exercises { Details }
import ./people { id_of, invited }

// Ida teaches the exercise, and Ann and Bo have joined it.
pub data Classroom { id: Text, ida: TestClient, ann: TestClient, bo: TestClient }

pub fn Classroom.new() -> Classroom {
  ida = invited("ida", :instructor).0
  details = Details { title: "Stools", brief: "Invent a better stool." }
  id = ida.send(Server.exercises.create(details))
  room = Classroom { id, ida, ann: joined("ann"), bo: joined("bo") }
  _ = room.ann.send(Server.exercises.join(room.code()))
  _ = room.bo.send(Server.exercises.join(room.code()))
  room
}

pub fn Classroom.code(self) -> Text {
  @ida.send(Server.exercises.one(@id)).code else panic("the instructor sees the code")
}

pub fn user_id(name: Str) -> Text { id_of(signed_in("admin"), name) }
