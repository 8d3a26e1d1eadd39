// Ann has a second account, under Bo's name, from which she examines her own claims.
import calls { Edit }
import test_tabs { BrowserTab, css }
import server/scenarios { TestClient }
import ./account
import ./classroom { Classroom, user_id }
import ./main { play }
import ./management
import ./rulings
import ./cases
import ./exercises

with scenarios

// The second account, ann+2@example.com, has allowed claim 1.
fn with_a_faked_ruling() -> (Classroom, TestClient) {
  room = Classroom.with_sample()
  double = room.enroll("ann+2")
  _ = double.send(Server.account.rename(Edit.of("ann+2", "bo")))
  double.send(Server.rulings.rule(room.seen(1), :allowed, ""))
  (room, double)
}

fn examined_by(room: Classroom, reader: TestClient, number: Int) -> Text {
  reader.open_tab(room.case_address(number)).texts(css(".ruling hgroup p")).join("")
}

test "the instructor sees each examiner's address, and no student does" with test_tabs {
  play(() => {
    (room, double) = with_a_faked_ruling()
    room.rule(2, :allowed)
    expect examined_by(room, room.ida, 1) == "Examined by bo ann+2@example.com, now"
    expect examined_by(room, room.ida, 2) == "Examined by bo bo@example.com, now"

    for student in [copy room.ann, copy room.bo, double] {
      for number in [1, 2] {
        expect examined_by(room, student, number) == "Examined by bo, now"
        expect not student.post_call(Server.cases.one(room.claim_id(number))).body.contains("@")
      }
    }
  })
}

test "the instructor sees that an examiner has been removed, until they're back" with test_tabs {
  play(() => {
    (room, double) = with_a_faked_ruling()
    room.ida.send(Server.management.remove_student(room.id, user_id("ann+2")))
    expect examined_by(room, room.ida, 1) == "Examined by bo Removed from the class, now"
    expect examined_by(room, room.ann, 1) == "Examined by bo, now"

    _ = double.send(Server.exercises.join(room.code()))
    expect examined_by(room, room.ida, 1) == "Examined by bo ann+2@example.com, now"
  })
}

test "a name that's made to look like an address doesn't take the real one's place" with test_tabs {
  play(() => {
    (room, double) = with_a_faked_ruling()
    _ = double.send(Server.account.rename(Edit.of("bo", "bo bo@example.com")))
    expect room.ida.open_tab(room.case_address(1)).texts(css(".ruling .address"))
      == ["ann+2@example.com"]
  })
}
