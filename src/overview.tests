import test_tabs { css }
import server/scenarios
import ./classroom { Classroom }
import ./main { play }
import ./reviews
import ./small_tree { leg, milking_stool, saddle }

with scenarios

// Claim 1 is allowed against the chart, 2 is rejected, 3 is on appeal, and 5 is withdrawn.
fn busy_class() -> Classroom {
  room = small_tree.with_four_claims()
  room.file(room.ann, 4, [leg])
  room.withdraw(room.ann, 5)
  for _ in 0..2 { room.file(room.bo, none, [saddle]) }
  room.rule(1, :allowed)
  room.rule(2, :anticipated(milking_stool))
  room.rule(3, :unclear)
  room.ann.send(Server.reviews.appeal(room.seen(3), "It's plain."))
  room
}

test "the instructor sees the class's totals, and what to review" with test_tabs {
  play(() => {
    room = busy_class()
    desk = room.ida.open_tab("/exercises/{room.id}")
    expect desk.texts(css(".stats dt"))
      == ["Students", "Claims waiting", "Claims allowed", "Claims rejected"]
    expect desk.texts(css(".stats dd")) == ["2", "3", "1", "2"]
    expect desk.texts(css(".tasks a, .tasks .badge"))
      == ["ann's claim 3", "On appeal", "ann's claim 1", "Against the chart"]
    expect desk.count(css(".activity li")) == 8
    expect desk.texts(css(".activity a"))[..3] == [
      "ann appealed the rejection of their claim 3",
      "bo rejected ann's claim 3",
      "bo rejected ann's claim 2",
    ]
  })
}

test "a student sees their own rejections, and how many claims they could examine" with test_tabs {
  play(() => {
    room = busy_class()
    expect room.ann.open_tab("/exercises/{room.id}").texts(css(".tasks li > div"))
      == ["Your claim 2 was rejected A stool, examined by bo", "2 claims need an examiner"]
    expect room.bo.open_tab("/exercises/{room.id}").texts(css(".tasks li > div"))
      == ["1 claim needs an examiner"]
  })
}

test "a newcomer to an empty exercise is told where to begin" with test_tabs {
  play(() => {
    room = small_tree.with_terms()
    tab = room.ann.open_tab("/exercises/{room.id}")
    expect tab.texts(css(".stats dd")) == ["2", "0", "0", "0"]
    tab.click("Write a claim")
    expect tab.is_visible("Write claim 1")
  })
}
