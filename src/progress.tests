import test_tabs
import server/scenarios
import ./classroom { Classroom }
import ./main { play }
import ./screens { rows_of }
import ./small_tree { handle, leg, milking_stool, saddle, seat, wood_screw }

with scenarios

// Bo makes five rulings, two of them against the chart, and an amendment reopens one of those.
fn busy_class() -> Classroom {
  room = small_tree.with_four_claims()
  room.file(room.ann, 4, [leg])
  room.file(room.ann, 4, [handle])
  room.file(room.bo, none, [leg])
  room.rule(1, :allowed)
  room.rule(2, :anticipated(milking_stool))
  room.rule(3, :anticipated(milking_stool))
  room.rule(4, :allowed)
  room.rule(5, :allowed)
  room.amend(3, 2, [handle, saddle])
  room.withdraw(room.ann, 6)
  room
}

test "the instructor sees each student's claims and rulings, and removes one" with test_tabs {
  play(() => {
    room = busy_class()
    desk = room.ida.open_tab(room.address("class"))
    expect rows_of(desk, :data_table)
      == ["ann|ann@example.com|3|1|1|1|0|0|", "bo|bo@example.com|0|0|1|0|5|2|"]
    desk.click("Remove ann")
    desk.click("Remove them")
    expect rows_of(desk, :data_table) == ["bo|bo@example.com|0|0|1|0|5|2|"]
  })
}

test "the spreadsheet has the same figures" with test_tabs {
  play(() => {
    room = busy_class()
    desk = room.ida.open_tab(room.address("class"))
    desk.click("Download as CSV")
    expect desk.downloads()[0].text().replace("\"", "").replace("\u{feff}", "").lines() == [
      "Student,Email,Allowed,Rejected,Waiting,Amendments,Rulings made,Against the chart",
      "ann,ann@example.com,3,1,1,1,0,0",
      "bo,bo@example.com,0,0,1,0,5,2",
    ]
  })
}

test "a student can't see the class's progress" with test_tabs {
  play(() => {
    room = Classroom()
    tab = room.ann.open_tab(room.address("class"))
    expect tab.is_visible("Only the instructor can do that.") and not tab.is_visible("Class")
  })
}

// Claim 1 is allowed against the chart, and so catches nothing. Claims 4 and 5 are to a saddle, and
// to a saddle and a leg. Claim 6, with the handle, has been withdrawn, and claim 3 is waiting.
test "while there are rivals, the screen and the spreadsheet count each one once" with test_tabs {
  play(() => {
    room = busy_class()
    room.add_rival("Within claim 1", [seat, wood_screw])
    room.add_rival("Within claims 4 and 5", [saddle, leg])
    room.add_rival("Within claims 1, 3, 4 and 6", [saddle, wood_screw, handle])
    room.add_rival("Within Bo's waiting claim", [leg])
    desk = room.ida.open_tab(room.address("class"))
    expect rows_of(desk, :data_table)
      == ["ann|ann@example.com|3|1|1|2|1|0|0|", "bo|bo@example.com|0|0|1|0|0|5|2|"]
    desk.click("Download as CSV")
    expect desk.downloads()[0].text().replace("\"", "").replace("\u{feff}", "").lines() == [
      "Student,Email,Allowed,Rejected,Waiting,Rivals caught,Amendments,Rulings made,Against the chart",
      "ann,ann@example.com,3,1,1,2,1,0,0",
      "bo,bo@example.com,0,0,1,0,0,5,2",
    ]
  })
}
