import test_tabs { BrowserTab, css }
import server/scenarios { move_clock, wait }
import ./main { play }
import ./small_tree { milking_stool, rivet }

with scenarios

fn explain(tab: BrowserTab, button: Str, explanation: Str, accept: Str) {
  tab.click(button)
  tab.type("Why?", explanation)
  tab.click(accept)
}

test "an author appeals, and the instructor reopens that ruling alone" with test_tabs {
  play(() => {
    room = small_tree.with_four_claims()
    room.rule(2, :unclear)
    room.rule(3, :allowed)
    explain(room.ann.open_tab(room.case_address(2)), "Appeal", "It's plain.", "Send the appeal")

    desk = room.ida.open_tab(room.address("docket"))
    expect desk.texts(css("tbody .badges"))[1] == "Rejected On appeal"
    desk.click("2. A stool")
    expect desk.has_text(css(".ruling"), "It's plain.")
    explain(desk, "Reopen the ruling", "I agree.", "Reopen it")
    expect desk.texts(css(".history .headline"))[..2]
      == ["ida reopened the claim", "ann appealed the rejection of the claim"]
    expect room.standings() == [:waiting, :waiting, :allowed, :waiting]
  })
}

test "a rejection that's upheld stands, and can't be appealed again" with test_tabs {
  play(() => {
    room = small_tree.with_four_claims()
    room.rule(2, :anticipated(milking_stool))
    tab = room.ann.open_tab(room.case_address(2))
    explain(tab, "Appeal", "Mine isn't a wood screw.", "Send the appeal")
    explain(
      room.ida.open_tab(room.case_address(2)),
      "Uphold the rejection",
      "It could be.",
      "Uphold it",
    )
    wait(2s)
    expect tab.is_visible("The instructor upheld this rejection on appeal.")
      and not tab.is_visible("Appeal")
    expect room.ann.send(Server.reviews.appeal(room.seen(2), "Please.")) fails e
      and e.message == "This rejection has already been appealed."
    expect room.standings()[1] is :rejected
  })
}

test "only its author appeals a rejection, and only the instructor reviews it" {
  play(() => {
    room = small_tree.with_four_claims()
    room.rule(1, :unclear)
    seen = room.seen(1)
    for other in [copy room.bo, copy room.ida] {
      expect not room.case_file(other, 1).may_appeal
      expect other.send(Server.reviews.appeal(seen, "No.")) fails e and e.kind is :forbidden
    }

    room.ann.send(Server.reviews.appeal(seen, "No."))
    for student in [copy room.ann, copy room.bo] {
      expect not room.case_file(student, 1).may_reopen
      expect student.send(Server.reviews.reopen(seen, "No.")) fails e and e.kind is :forbidden
      expect student.send(Server.reviews.uphold(seen, "No.")) fails e and e.kind is :forbidden
    }
  })
}

test "there has to be something to appeal, uphold or reopen" {
  play(() => {
    room = small_tree.with_four_claims()
    room.rule(1, :unclear)
    room.rule(4, :allowed)
    expect room.ann.send(Server.reviews.appeal(room.seen(each(3, 4)), "No.")) fails e
      and e.message.contains("Only a rejection")
    expect room.ida.send(Server.reviews.uphold(room.seen(1), "No.")) fails e
      and e.message.contains("no appeal")
    expect room.ida.send(Server.reviews.reopen(room.seen(3), "No.")) fails e
      and e.message.contains("no ruling")
  })
}

test "an amendment ends an appeal, and a late review doesn't touch the next ruling" {
  play(() => {
    room = small_tree.with_four_claims()
    room.rule(2, :unclear)
    seen = room.seen(2)
    room.ann.send(Server.reviews.appeal(seen, "No."))
    room.amend(1, none, [rivet])
    room.rule(2, :unclear)
    expect room.case_file(room.ann, 2).may_appeal
    expect room.ida.send(Server.reviews.reopen(seen, "Late.")) fails e
      and e.code == "changed_elsewhere"
  })
}

test "an appeal or a review of one ruling isn't taken for the next, on the same words and chart" {
  play(() => {
    room = small_tree.with_four_claims()
    room.rule(2, :unclear)
    first = room.seen(2)
    room.ida.send(Server.reviews.reopen(first, "Look again."))
    room.rule(2, :unclear)

    stale = "changed_elsewhere"
    expect room.ann.send(Server.reviews.appeal(first, "Late.")) fails e and e.code == stale
    room.ann.send(Server.reviews.appeal(room.seen(2), "It's plain."))
    expect room.ida.send(Server.reviews.uphold(first, "Late.")) fails e and e.code == stale
    expect room.ida.send(Server.reviews.reopen(first, "Late.")) fails e and e.code == stale
    expect room.case_file(room.ann, 2).ruling?.appeal == :pending("It's plain.")
  })
}

// The store's time stands still until the machine's clock has caught up with it.
test "a late review doesn't undo the next ruling, even if the clock has been set back" {
  play(() => {
    room = small_tree.with_four_claims()
    room.rule(2, :unclear)
    first = room.seen(2)
    move_clock(-30s)
    room.ida.send(Server.reviews.reopen(first, "Look again."))
    room.rule(2, :allowed)
    expect room.ida.send(Server.reviews.reopen(first, "Late.")) fails e
      and e.code == "changed_elsewhere"
    expect room.standings()[1] is :allowed
  })
}

test "an instructor who is watching a rejection can answer its appeal" with test_tabs {
  play(() => {
    room = small_tree.with_four_claims()
    room.rule(2, :unclear)
    desk = room.ida.open_tab(room.case_address(2))
    room.ann.send(Server.reviews.appeal(room.seen(2), "It's plain."))
    wait(3s)
    explain(desk, "Uphold the rejection", "It isn't.", "Uphold it")
    expect room.case_file(room.ann, 2).ruling?.appeal == :dismissed
  })
}
