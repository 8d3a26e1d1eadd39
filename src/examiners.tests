// Ann has a second account, under Bo's name, from which she examines her own claims.
import calls { Edit }
import test_tabs { BrowserTab, css }
import server/scenarios { TestClient }
import ./account
import ./classroom { Classroom, headlines, user_id }
import ./main { play }
import ./management
import ./rulings
import ./cases
import ./exercises

with scenarios

// The second account, ann+2@example.com, has allowed claim 1.
fn with_a_faked_ruling() -> (Classroom, TestClient) {
  room = Classroom.with_sample()
  double = room.enroll("ann+2")
  _ = double.send(Server.account.rename(Edit.of("ann+2", "bo")))
  double.send(Server.rulings.rule(room.seen(1), :allowed, ""))
  (room, double)
}

fn examined_by(room: Classroom, reader: TestClient, number: Int) -> Text {
  reader.open_tab(room.case_address(number)).texts(css(".ruling hgroup p")).join("")
}

test "the instructor sees each examiner's address, and no student does" with test_tabs {
  play(() => {
    (room, double) = with_a_faked_ruling()
    room.rule(2, :allowed)
    expect examined_by(room, room.ida, 1) == "Examined by bo ann+2@example.com, now"
    expect examined_by(room, room.ida, 2) == "Examined by bo bo@example.com, now"

    for student in [copy room.ann, copy room.bo, double] {
      for number in [1, 2] {
        expect examined_by(room, student, number) == "Examined by bo, now"
        expect not student.post_call(Server.cases.one(room.claim_id(number))).body.contains("@")
      }
    }
  })
}

test "the instructor sees that an examiner has been removed, until they're back" with test_tabs {
  play(() => {
    (room, double) = with_a_faked_ruling()
    room.ida.send(Server.management.remove_student(room.id, user_id("ann+2")))
    expect examined_by(room, room.ida, 1) == "Examined by bo Removed from the class, now"
    expect examined_by(room, room.ann, 1) == "Examined by bo, now"

    _ = double.send(Server.exercises.join(room.code()))
    expect examined_by(room, room.ida, 1) == "Examined by bo ann+2@example.com, now"
  })
}

test "a name that's made to look like an address doesn't take the real one's place" with test_tabs {
  play(() => {
    (room, double) = with_a_faked_ruling()
    _ = double.send(Server.account.rename(Edit.of("bo", "bo bo@example.com")))
    expect room.ida.open_tab(room.case_address(1)).texts(css(".ruling .address"))
      == ["ann+2@example.com"]
  })
}

// ## Removing an examiner

const reopening_choice = "Reopen their rulings"

// Two of them have the same name, so this goes by the address.
fn begin_removing(room: Classroom, mailbox: Str) -> BrowserTab {
  desk = room.ida.open_tab(room.address("class"))
  addresses = desk.texts(css("tbody tr > :nth-child(2)"))
  row = addresses.find("{mailbox}@example.com") else panic("they aren't listed")
  desk.click(css("tbody tr:nth-child({row + 1}) button"))
  desk
}

test "the instructor removes a second account, and reopens its rulings alone" with test_tabs {
  play(() => {
    room = with_a_faked_ruling().0
    room.rule(2, :allowed)
    desk = begin_removing(room, "ann+2")
    expect desk.has_text(css("dialog"), "ann+2@example.com")
      and not desk.is_checked(reopening_choice)
    desk.click(reopening_choice)
    desk.click("Remove them")
    expect room.standings() == [:waiting, :allowed]
    expect desk.texts(css("tbody tr > :nth-child(2)")) == ["ann@example.com", "bo@example.com"]

    expect headlines(room.ann.open_tab(room.case_address(1))) == [
      "ida reopened the claim on removing its examiner from the class",
      "bo allowed the claim",
      "ann filed the claim",
    ]
    expect headlines(room.ann.open_tab(room.case_address(2))).size == 2
  })
}

test "that reopens a ruling on the claim of a student who has been removed too" with test_tabs {
  play(() => {
    room = with_a_faked_ruling().0
    begin_removing(room, "ann").click("Remove them")
    desk = begin_removing(room, "ann+2")
    desk.click(reopening_choice)
    desk.click("Remove them")
    _ = room.ann.send(Server.exercises.join(room.code()))
    expect room.standings() == [:waiting, :waiting]
  })
}
