// Ann has a second account, under Bo's name, from which she examines her own claims.
import calls { Edit }
import tasks
import test_tabs { BrowserTab, css }
import server/scenarios { TestClient, wait }
import ./account
import ./cases
import ./classroom { Classroom, user_id }
import ./exercises
import ./history
import ./main { play }
import ./management
import ./rulings
import ./sample_tree
import ./screens { headlines }

with scenarios

// The second account, ann+2@example.com, has allowed claim 1.
fn with_a_faked_ruling() -> (Classroom, TestClient) {
  room = sample_tree.with_two_claims()
  double = room.enroll("ann+2")
  _ = double.send(Server.account.rename(Edit.of("ann+2", "bo")))
  double.send(Server.rulings.rule(room.seen(1), :allowed, ""))
  (room, double)
}

fn examined_by(room: Classroom, reader: TestClient, number: Int) -> Text {
  reader.open_tab(room.case_address(number)).texts(css(".ruling hgroup p")).join("")
}

test "the instructor sees each examiner's address, and no student does" with test_tabs {
  play(() => {
    (room, double) = with_a_faked_ruling()
    room.rule(2, :allowed)
    expect examined_by(room, room.ida, 1) == "Examined by bo ann+2@example.com, now"
    expect examined_by(room, room.ida, 2) == "Examined by bo bo@example.com, now"

    for student in [copy room.ann, copy room.bo, double] {
      for number in [1, 2] {
        expect examined_by(room, student, number) == "Examined by bo, now"
        expect not student.post_call(Server.cases.one(room.claim_id(number))).body.contains("@")
      }
    }
  })
}

test "the instructor sees that an examiner has been removed, until they're back" with test_tabs {
  play(() => {
    (room, double) = with_a_faked_ruling()
    room.ida.send(Server.management.remove_student(room.id, user_id("ann+2")))
    expect examined_by(room, room.ida, 1) == "Examined by bo Removed from the class, now"
    expect examined_by(room, room.ann, 1) == "Examined by bo, now"

    _ = double.send(Server.exercises.join(room.code()))
    expect examined_by(room, room.ida, 1) == "Examined by bo ann+2@example.com, now"
  })
}

test "a name that's made to look like an address doesn't take the real one's place" with test_tabs {
  play(() => {
    (room, double) = with_a_faked_ruling()
    _ = double.send(Server.account.rename(Edit.of("bo", "bo bo@example.com")))
    expect room.ida.open_tab(room.case_address(1)).texts(css(".ruling .address"))
      == ["ann+2@example.com"]
  })
}

// ## Removing an examiner

const reopening_choice = "Reopen their rulings"

fn addresses(desk: BrowserTab) -> List<Text> { desk.texts(css("tbody tr > :nth-child(2)")) }

// Two students have the same name, so this goes by the address.
fn row_of(desk: BrowserTab, mailbox: Str) -> Int {
  1 + (addresses(desk).find("{mailbox}@example.com") else panic("they aren't listed"))
}

fn begin_removing(room: Classroom, mailbox: Str) -> BrowserTab {
  desk = room.ida.open_tab(room.address("class"))
  desk.click(css("tbody tr:nth-child({row_of(desk, mailbox)}) button"))
  desk
}

test "the instructor removes a second account, and reopens its rulings alone" with test_tabs {
  play(() => {
    room = with_a_faked_ruling().0
    room.rule(2, :allowed)
    desk = begin_removing(room, "ann+2")
    expect desk.has_text(css("dialog"), "ann+2@example.com")
      and not desk.is_checked(reopening_choice)
    desk.click(reopening_choice)
    desk.click("Remove them")
    expect room.standings() == [:waiting, :allowed]
    expect addresses(desk) == ["ann@example.com", "bo@example.com"]

    expect headlines(room.ann.open_tab(room.case_address(1))) == [
      "ida reopened the claim on removing its examiner from the class",
      "bo allowed the claim",
      "ann filed the claim",
    ]
    expect headlines(room.ann.open_tab(room.case_address(2))).size == 2
  })
}

test "that reopens a ruling on the claim of a student who has been removed too" with test_tabs {
  play(() => {
    room = with_a_faked_ruling().0
    begin_removing(room, "ann").click("Remove them")
    desk = begin_removing(room, "ann+2")
    desk.click(reopening_choice)
    desk.click("Remove them")
    _ = room.ann.send(Server.exercises.join(room.code()))
    expect room.standings() == [:waiting, :waiting]
  })
}

test "each claim's history says whether an invention or a removal reopened it" with test_tabs {
  play(() => {
    room = sample_tree.with_three_claims()
    room.allow_together(1)
    room.add_invention("Tool stool", room.terms(["handle", "drawer"]))
    expect room.standings() == [:waiting, :allowed, :allowed]
    remove_and_reopen(room, room.ida, user_id("bo"))
    expect room.standings() == [:waiting, :waiting, :waiting]

    for (number, latest) in [
      (1, "ida's change to the terms or the inventions reopened the claim"),
      (2, "ida reopened the claim on removing its examiner from the class"),
      (3, "ida reopened the claim on removing its examiner from the class"),
    ] {
      expect headlines(room.ann.open_tab(room.case_address(number)))
        == [Text(latest), "bo allowed the claim", "ann filed the claim"]
    }
  })
}

test "the choice starts off each time, and without it their rulings stand" with test_tabs {
  play(() => {
    room = with_a_faked_ruling().0
    desk = begin_removing(room, "ann+2")
    desk.click(reopening_choice)
    if each(true, false) { desk.click("Cancel") } else { desk.reload() }
    desk.click(css("tbody tr:nth-child({row_of(desk, "ann+2")}) button"))
    expect not desk.is_checked(reopening_choice)
    desk.click("Remove them")
    expect addresses(desk).size == 2 and room.standings() == [:allowed, :waiting]
  })
}

fn remove_and_reopen(room: Classroom, caller: TestClient, student_id: Str) {
  caller.send(Server.management.remove_student(room.id, student_id, reopens_rulings: true))
}

test "a closed exercise refuses that choice whole, and plain removal works" with test_tabs {
  play(() => {
    room = with_a_faked_ruling().0
    room.ida.send(Server.management.set_closed(room.id, true))
    code = room.code()

    // The real Bo has no rulings to reopen.
    for name in ["ann+2", "bo"] {
      expect remove_and_reopen(room, room.ida, user_id(name)) fails e
        and e.message == "This exercise is closed."
    }

    desk = begin_removing(room, "ann+2")
    expect addresses(desk).size == 3 and room.code() == code
    expect examined_by(room, room.ida, 1) == "Examined by bo ann+2@example.com, now"
    expect not desk.has_text(css("dialog"), reopening_choice)
    desk.click("Remove them")
    expect addresses(desk).size == 2 and room.standings() == [:allowed, :waiting]
    expect examined_by(room, room.ida, 1) == "Examined by bo Removed from the class, now"
  })
}

test "a choice that was ticked before the exercise closed isn't quietly dropped" with test_tabs {
  play(() => {
    room = with_a_faked_ruling().0
    desk = begin_removing(room, "ann+2")
    desk.click(reopening_choice)
    room.ida.send(Server.management.set_closed(room.id, true))
    wait(2s)
    desk.click("Remove them")
    expect desk.has_text(css("dialog"), "This exercise is closed.") and addresses(desk).size == 3
  })
}

test "only the instructor can ask for it, and it works even if a plain removal got there first" {
  play(() => {
    (room, double_id) = (with_a_faked_ruling().0, user_id("ann+2"))
    expect remove_and_reopen(room, room.bo, double_id) fails e and e.kind is :forbidden
    room.ida.send(Server.management.remove_student(room.id, double_id))
    code = room.code()
    for _ in 0..2 { remove_and_reopen(room, room.ida, double_id) }
    expect room.standings() == [:waiting, :waiting] and room.code() == code
    expect room.ann.send(Server.history.of_claim(room.claim_id(1))).entries.size == 3
  })
}

test "no ruling gets in while its examiner is being removed and their rulings reopened" {
  play(() => {
    simulate(only: [], () => {
      (room, double) = with_a_faked_ruling()
      (seen, double_id) = (room.seen(2), user_id("ann+2"))
      _ = tasks.map_index(3, i => {
        match i {
          0 => _ = double.post_call(Server.rulings.rule(seen, :allowed, ""))
          1 => remove_and_reopen(room, room.ida, double_id)
          else => room.retitle(1, "Stool.")
        }
      })

      expect room.standings() == [:waiting, :waiting] and room.wording(1).title == "Stool."
    })
  })
}
