import test_tabs
import server/scenarios
import ./classroom { Classroom, handle, leg, milking_stool, saddle, table_rows }
import ./main { play }

with scenarios

// Bo makes five rulings, two of them against the chart, and an amendment reopens one of those.
fn busy_class() -> Classroom {
  room = Classroom.with_claims()
  room.file(room.ann, 4, [leg])
  room.file(room.ann, 4, [handle])
  room.file(room.bo, none, [leg])
  room.rule(1, :allowed)
  room.rule(2, :anticipated(milking_stool))
  room.rule(3, :anticipated(milking_stool))
  room.rule(4, :allowed)
  room.rule(5, :allowed)
  room.amend(3, 2, [handle, saddle])
  room.withdraw(room.ann, 6)
  room
}

test "the instructor sees each student's claims and rulings, and removes one" with test_tabs {
  play(() => {
    room = busy_class()
    desk = room.ida.open_tab(room.address("class"))
    expect table_rows(desk)
      == ["ann|ann@example.com|3|1|1|1|0|0|", "bo|bo@example.com|0|0|1|0|5|2|"]
    desk.click("Remove ann")
    desk.click("Remove them")
    expect table_rows(desk) == ["bo|bo@example.com|0|0|1|0|5|2|"]
  })
}

test "the spreadsheet has the same figures" with test_tabs {
  play(() => {
    room = busy_class()
    desk = room.ida.open_tab(room.address("class"))
    desk.click("Download as CSV")
    expect desk.downloads()[0].text().replace("\"", "").replace("\u{feff}", "").lines() == [
      "Student,Email,Allowed,Rejected,Waiting,Amendments,Rulings made,Against the chart",
      "ann,ann@example.com,3,1,1,1,0,0",
      "bo,bo@example.com,0,0,1,0,5,2",
    ]
  })
}

test "a student can't see the class's progress" with test_tabs {
  play(() => {
    room = Classroom()
    tab = room.ann.open_tab(room.address("class"))
    expect tab.is_visible("Only the instructor can do that.") and not tab.is_visible("Class")
  })
}
