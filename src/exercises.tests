import test_tabs { css }
import server/scenarios
import ./account { joined, signed_in }
import ./classroom { Classroom, spaces, user_id }
import ./main { play }
import ./people { invited }

test "an instructor creates exercises, and sees only their own, newest first"
    with scenarios, test_tabs {
  play(() => {
    (tab, other) = (invited("ida", :instructor).0.open_tab("/"), invited("joe", :instructor).0)
    _ = other.send(Server.exercises.create(Details { title: "Kettles", brief: "" }))
    for title in ["Stools", "Lamps"] {
      tab.visit("/")
      tab.click("New exercise")
      tab.type("Title", title)
      tab.click("Create")
    }

    tab.visit("/")
    expect tab.texts(css(".exercise-card h2")) == ["Lamps", "Stools"]
  })
}

test "a student can't create an exercise" with scenarios, test_tabs {
  play(() => {
    ann = joined("ann")
    expect not ann.open_tab("/").is_visible("New exercise")
    creating = Server.exercises.create(Details { title: "Mine", brief: "" })
    expect ann.send(creating) fails e and e.kind is :forbidden
  })
}

test "a student joins by the code that the instructor sees, however it's typed"
    with scenarios, test_tabs {
  play(() => {
    room = Classroom()
    desk = room.ida.open_tab("/exercises/{room.id}")
    code = copy desk.texts(css(".code"))[0]
    tab = joined("cy").open_tab("/")
    tab.type("Exercise code", "2222-2222")
    tab.click("Join")
    expect tab.is_visible("No exercise has that code. Check it with your instructor.")

    tab.type("Exercise code", code.lower_ascii().replace("-", " "))
    tab.click("Join")
    expect tab.address() == "/exercises/{room.id}" and tab.is_visible("Invent a better stool.")
    expect not tab.screen().contains(code)
    tab.visit("/")
    expect tab.texts(css(".exercise-card small")) == ["ida · 3 students"]
  })
}

test "a code works whichever spaces and dashes it's pasted with" with scenarios {
  play(() => {
    room = Classroom()
    for gap in spaces + ["\u{2010}", "\u{2011}", "–", "—", "−"] {
      expect room.ann.send(Server.exercises.join(room.code().replace("-", gap) + gap)) == room.id
    }
  })
}

test "an invitation's link fills in the code, and joining twice is harmless"
    with scenarios, test_tabs {
  play(() => {
    room = Classroom()
    tab = room.ann.open_tab("/?code={room.code()}")
    tab.click("Join")
    expect tab.address() == "/exercises/{room.id}"
    expect room.ann.send(Server.exercises.mine()).map(it => it.student_count) == [2]
  })
}

test "an instructor can't join their own exercise as a student" with scenarios {
  play(() => {
    room = Classroom()
    expect room.ida.send(Server.exercises.join(room.code())) fails e
      and e.message.contains("You teach")
  })
}

test "an outsider can't open an exercise, even if they're an admin" with scenarios {
  play(() => {
    room = Classroom()
    for outsider in [joined("mal"), invited("joe", :instructor).0, signed_in("admin")] {
      expect outsider.send(Server.exercises.one(room.id)) fails e and e.kind is :not_found
    }
  })
}

test "an instructor who is demoted loses their exercises" with scenarios {
  play(() => {
    room = Classroom()
    signed_in("admin").send(Server.people.set_role(user_id("ida"), :student))
    expect room.ida.send(Server.exercises.mine()).is_empty()
    expect room.ida.send(Server.exercises.one(room.id)) fails e and e.kind is :not_found
  })
}
