import calls { Seen }
import tasks
import test_tabs { BrowserTab, css }
import server/scenarios { wait }
import ./account { joined }
import ./application { worded }
import ./claims { Standing }
import ./classroom { Classroom }
import ./docket
import ./history
import ./main { play }
import ./management
import ./progress
import ./reviews
import ./rulings
import ./sample_tree
import ./screens { headlines, rows_of }

with scenarios

// The claims that Bo could allow together with this one of Ann's.
fn offered(room: Classroom, number: Int) -> List<Int> {
  numbers(room.case_file(room.bo, number).narrower)
}

// ## Which claims are offered

test "an examiner is offered the sound claims that build on this one, however far down" {
  play(() => {
    room = sample_tree.with_five_claims()
    expect [1, 2, 3, 4, 5].map(number => offered(room, number)) == [[2, 3], [3], [], [], []]
    expect room.case_file(room.ann, 1).narrower is none
      and room.case_file(room.ida, 1).narrower is none
  })
}

test "a claim that has a ruling isn't offered, but one that builds on it is" {
  play(() => {
    room = sample_tree.with_five_claims()
    room.rule(2, each(Decision.allowed, Decision.unclear))
    expect offered(room, 1) == [3]
    room.ida.send(Server.reviews.reopen(room.seen(2), "Look again."))
    expect offered(room, 1) == [2, 3]
    room.withdraw(room.ann, 3)
    expect offered(room, 1) == [2]
  })
}

test "what's offered goes by the features that each claim inherits too" {
  play(() => {
    room = sample_tree.with_five_claims()
    room.file(room.ann, 4, room.terms(["saddle"]))  // It inherits the spike.
    room.file(room.ann, 1, room.terms(["seat"]))    // By itself, that would be anticipated.
    expect offered(room, 1) == [2, 3, 7] and offered(room, 4).is_empty()

    room.add_invention("Stadium stool", room.terms(["handle", "cup holder"]))
    expect offered(room, 1) == [3, 7]
  })
}

// ## Allowing them together

fn history_sizes(room: Classroom) -> List<Int> {
  room.claims(room.ann).map(it => {
    room.ann.send(Server.history.of_claim(room.claim_id(it.number))).entries.size
  })
}

fn figures(room: Classroom, name: Str) -> progress.Progress {
  room.ida.send(Server.progress.of_class(room.id)).first_where(it => it.name == name)
    else panic("no such student")
}

fn is_untouched(room: Classroom) -> Bool {
  room.standings().all(it => it is :waiting) and figures(room, "bo").rulings == 0
}

test "claims that were allowed together are each reopened by the usual rules" {
  play(() => {
    room = sample_tree.with_five_claims()
    room.allow_together(1)
    expect room.standings() == [:allowed, :allowed, :allowed, :waiting, :waiting]
    expect history_sizes(room) == [2, 2, 2, 1, 1]

    room.ida.send(Server.reviews.reopen(room.seen(1), "Look again."))
    expect room.standings()[..3] == [:waiting, :allowed, :allowed]
    expect figures(room, "ann").rivals_caught == 2

    room.amend(2, 1, room.terms(["cup holder", "saddle"]))
    expect room.standings().all(it => it is :waiting) and figures(room, "ann").rivals_caught == 0
    expect figures(room, "bo").rulings == 3
  })
}

test "a request to reject several claims together is refused" {
  play(() => {
    room = sample_tree.with_five_claims()
    decision = each(Decision.unclear, :undisclosed, :anticipated(1), :obvious(1, 2))
    rejecting = Server.rulings.rule(room.seen(2), decision, "No.", along: room.listed(2))
    expect room.enroll("cy").send(rejecting) fails e
      and e.message == "Claims can only be rejected one at a time."
    expect is_untouched(room)
  })
}

test "no claim is allowed together by someone who may not rule" {
  play(() => {
    room = sample_tree.with_five_claims()
    allowing = Server.rulings.rule(room.seen(1), :allowed, "", along: room.listed(1))
    expect room.ann.send(allowing) fails e and e.message == "You can't examine your own claim."
    expect room.ida.send(allowing) fails e and e.kind is :forbidden
    expect joined("mal").send(allowing) fails e and e.kind is :not_found
    room.ida.send(Server.management.set_closed(room.id, true))
    expect room.bo.send(allowing) fails e and e.message == "This exercise is closed."
    expect is_untouched(room)
  })
}

test "a made-up list allows nothing" {
  play(() => {
    room = sample_tree.with_five_claims()
    shown = room.listed(1).value else panic("Bo may rule on it")
    extra = each(1, 2, 4, 5)
    claims =
      shown.claims + [NarrowerClaim { number: extra, wording: room.wording(extra), revision: 0 }]
    forged = Seen.of(some(Narrower { ..shown, claims }))
    expect room.bo.send(Server.rulings.rule(room.seen(1), :allowed, "", along: forged)) fails e
      and e.code == "changed_elsewhere"
    expect is_untouched(room)
  })
}

// None of these changes claim 1 or its chart.
type ListChange = filed | amended_and_back | retitled | withdrawn | rejected | renamed | moved

fn change_the_list(room: Classroom, change: ListChange) {
  match change {
    :filed => room.file(room.ann, 3, room.terms(["saddle"]))
    :amended_and_back => {
      room.amend(2, 1, room.terms(["saddle"]))
      room.amend(2, 1, room.terms(["cup holder"]))
    }
    :retitled => room.retitle(3, "A bench")
    :withdrawn => room.withdraw(room.ann, 3)
    :rejected => room.rule(3, :unclear)
    :renamed => room.rename_term(room.terms(["thumbscrew"])[0], "glue")
    :moved => {  // The client's rubber foot then discloses claim 4.
      [foot, spike] = room.terms(["rubber foot", "spike"]) else panic("there are two")
      room.move_term(foot, under: spike)
    }
  }
}

test "an old list stops the whole ruling, but not one on its base alone" {
  play(() => {
    room = sample_tree.with_five_claims()
    (seen, listed) = (room.seen(1), room.listed(1))
    change_the_list(room, each(ListChange.all))
    before = (room.standings(), history_sizes(room))
    expect room.bo.send(Server.rulings.rule(seen, :allowed, "", along: listed)) fails e
      and e.code == "changed_elsewhere"
    expect (room.standings(), history_sizes(room)) == before

    room.bo.send(Server.rulings.rule(seen, :allowed, ""))
    expect room.standings() == [Standing.allowed] + before.0[1..]
  })
}

test "a list is old once an unlisted claim in between reads differently" {
  play(() => {
    room = sample_tree.with_five_claims()
    room.rule(2, :allowed)
    (seen, listed) = (room.seen(1), room.listed(1))
    if each(true, false) {
      room.retitle(2, "A bench")
    } else {
      room.rename_term(room.terms(["cup holder"])[0], "ashtray")
    }

    expect offered(room, 1) == [3]
    expect room.bo.send(Server.rulings.rule(seen, :allowed, "", along: listed)) fails e
      and e.code == "changed_elsewhere"
  })
}

test "a change to a claim that isn't listed, or to the rivals, stops nothing" {
  play(() => {
    room = sample_tree.with_five_claims()
    (seen, listed) = (room.seen(1), room.listed(1))
    room.retitle(4, "A spiked stool")
    room.rule(5, :unclear)
    room.delete_rival("Stadium stool")
    room.bo.send(Server.rulings.rule(seen, :allowed, "", along: listed))
    expect room.standings() == [:allowed, :allowed, :allowed, :waiting, :rejected]
  })
}

test "when examiners and the author act at once, each ruling is whole, and none is replaced" {
  play(() => {
    simulate(only: [], () => {
      room = sample_tree.with_five_claims()
      (cy, di) = (room.enroll("cy"), room.enroll("di"))
      together = Server.rulings.rule(room.seen(1), :allowed, "", along: room.listed(1))
      lower = Server.rulings.rule(room.seen(2), :allowed, "", along: room.listed(2))
      rejecting = Server.rulings.rule(room.seen(3), :unclear, "No.")
      filing = Server.claims.file(room.id, worded(3, room.terms(["saddle"])))
      replies = tasks.map_index(4, i => {
        match i {
          0 => room.bo.post_call(together)
          1 => cy.post_call(lower)
          2 => di.post_call(rejecting)
          else => room.ann.post_call(filing)
        }
      })

      // All three rulings are on claim 3, so just one is taken. Nobody has seen claim 6.
      expect replies[..3].count(it => it.status() < 300) == 1 and replies[3].status() < 300
      winner = replies.find_where(it => it.status() < 300) else panic("nobody ruled")
      examiners = [1, 2, 3, 6].map(it => room.case_file(room.ann, it).ruling?.examiner else "-")
      expect examiners.join(" ") == ["bo bo bo -", "- cy cy -", "- - di -"][winner]
    })
  })
}

// ## Through the page

const box = "Also allow the claims that build on it"

// Bo opens this claim of Ann's, and chooses Allow.
fn allowing(room: Classroom, number: Int) -> BrowserTab {
  tab = room.bo.open_tab(room.case_address(number))
  tab.click("Allow")
  tab
}

fn under_the_box(tab: BrowserTab) -> List<Text> { tab.texts(css(".together .claim-number")) }

fn tick_and_issue(tab: BrowserTab) {
  tab.click(box)
  tab.click("Issue the ruling")
}

test "an examiner allows three claims with one ruling" with test_tabs {
  play(() => {
    room = sample_tree.with_five_claims()
    room.retitle(3, "A stool that comes apart")
    expect not room.bo.open_tab(room.case_address(1)).is_visible(box)
    (tab, before) = (allowing(room, 1), history_sizes(room))
    expect not tab.is_checked(box)
    expect tab.texts(css(".together :is(.claim-number, h3, .claim-text)")) == [
      "2",
      "A stool",
      "The invention of claim 1, further comprising: cup holder.",
      "3",
      "A stool that comes apart",
      "The invention of claim 2, further comprising: thumbscrew.",
    ]

    tab.type("Reasons", "Nothing earlier has both.")
    tab.set_network(each(:ok, :lost_reply(1)))
    tick_and_issue(tab)
    wait(45s)
    expect tab.texts(css(".ruling h2")) == ["Allowed"]
    for number in 1..=3 {
      authors = room.ann.open_tab(room.case_address(number))
      expect authors.texts(css(".ruling h2, .ruling .written, .history .written"))
        == ["Allowed", "Nothing earlier has both.", "Nothing earlier has both."]
      expect authors.has_text(css(".ruling"), "Examined by bo")
      expect headlines(authors)[0] == "bo allowed the claim"
    }

    expect before == [1, 1, 2, 1, 1] and history_sizes(room) == [2, 2, 3, 1, 1]
    expect room.standings() == [:allowed, :allowed, :allowed, :waiting, :waiting]
    expect rows_of(room.ida.open_tab(room.address("class")), :data_table)
      == ["ann|ann@example.com|3|0|2|3|0|0|0|", "bo|bo@example.com|0|0|0|0|0|3|0|"]
  })
}

test "an unticked box allows just the one claim, and there's no box with nothing to list"
    with test_tabs {
  play(() => {
    room = sample_tree.with_five_claims()
    allowing(room, 1).click("Issue the ruling")
    expect room.standings() == [:allowed, :waiting, :waiting, :waiting, :waiting]
    expect under_the_box(allowing(room, 2)) == ["3"]
    for number in 3..=5 { expect not allowing(room, number).is_visible(box) }
  })
}

test "a claim in between keeps its rejection and its appeal" with test_tabs {
  play(() => {
    room = sample_tree.with_five_claims()
    room.enroll("cy").send(Server.rulings.rule(room.seen(2), :unclear, "Which cup?"))
    room.ann.send(Server.reviews.appeal(room.seen(2), "Any cup."))
    (tab, rejected) = (allowing(room, 1), room.case_file(room.ann, 2))
    expect under_the_box(tab) == ["3"]
    tick_and_issue(tab)
    expect room.standings() == [:allowed, :rejected, :allowed, :waiting, :waiting]
    expect room.case_file(room.ann, 2).ruling == rejected.ruling
      and rejected.ruling?.appeal == :pending("Any cup.")
  })
}

test "a withdrawn claim is left out, and with no client's invention none is undisclosed"
    with test_tabs {
  play(() => {
    room = sample_tree.with_five_claims()
    room.withdraw(room.ann, 3)
    room.delete_client()
    tab = allowing(room, 1)
    expect under_the_box(tab) == ["2", "4"]
    tick_and_issue(tab)
    expect room.standings() == [:allowed, :allowed, :withdrawn, :allowed, :waiting]
  })
}

test "only the examined claim can be allowed against the chart" with test_tabs {
  play(() => {
    room = sample_tree.with_five_claims()
    room.add_invention("Tool stool", room.terms(["plank seat", "handle", "drawer"]))
    room.file(room.ann, 1, room.terms(["seat"]))
    expect room.claims(room.ann).filter(it => it.is_anticipated).map(it => it.number) == [1, 6]
    tab = allowing(room, 1)
    expect tab.has_text(css(".ruling-form"), "The chart doesn't support that.")
    expect under_the_box(tab) == ["2", "3"]
    tick_and_issue(tab)

    expect room.standings() == [:allowed, :allowed, :allowed, :waiting, :waiting, :waiting]
    expect room.ann.send(Server.docket.rows(room.id)).map(it => it.is_against_chart)
      == [true, false, false, false, false, false]
    expect rows_of(room.ida.open_tab(room.address("class")), :data_table)
      == ["ann|ann@example.com|3|0|3|2|0|0|0|", "bo|bo@example.com|0|0|0|0|0|3|1|"]
  })
}

test "the box goes when a rejection is chosen, and comes back unticked" with test_tabs {
  play(() => {
    room = sample_tree.with_five_claims()
    tab = allowing(room, 1)
    tab.click(box)
    tab.click("Reject as unclear")
    expect not tab.is_visible(box) and under_the_box(tab).is_empty()
    is_allowed = each(false, true)
    if is_allowed {
      tab.click("Allow")
      expect not tab.is_checked(box)
    }

    tab.type("Reasons", "Which carrier?")
    tab.click("Issue the ruling")
    expect room.standings()
      == [if is_allowed { :allowed } else { :rejected }, :waiting, :waiting, :waiting, :waiting]
  })
}

test "a claim that joins the list unnoticed stops one press, if the box is ticked" with test_tabs {
  play(() => {
    room = sample_tree.with_five_claims()
    (tab, is_ticked) = (allowing(room, 1), each(true, false))
    if is_ticked { tab.click(box) }
    room.file(room.ann, 3, room.terms(["saddle"]))
    wait(5s)
    expect under_the_box(tab) == ["2", "3", "6"]
    if is_ticked {
      tab.click("Issue the ruling")
      expect is_untouched(room) and tab.is_checked(box)
      expect tab.has_text(css("[role=alert]"), "this has changed since you opened it")
    }

    tab.click("Issue the ruling")
    expect figures(room, "ann").allowed == if is_ticked { 4 } else { 1 }
  })
}

test "a change to both the claim and its list stops just one press" with test_tabs {
  play(() => {
    room = sample_tree.with_five_claims()
    tab = allowing(room, 1)
    room.retitle(1, "A bench")
    wait(5s)
    tick_and_issue(tab)
    expect is_untouched(room)
    tab.click("Issue the ruling")
    expect figures(room, "ann").allowed == 3
  })
}

test "if a ticked box loses its whole list, the ruling is of the one claim" with test_tabs {
  play(() => {
    room = sample_tree.with_five_claims()
    tab = allowing(room, 2)
    tab.click(box)
    room.withdraw(room.ann, 3)
    wait(5s)
    expect not tab.is_visible(box)
    tab.click("Issue the ruling")
    expect room.standings() == [:waiting, :allowed, :withdrawn, :waiting, :waiting]
  })
}

test "one ruling allows a chain of 40 claims, and nobody else's" with test_tabs {
  play(() => {
    room = sample_tree.with_five_claims()
    (cy, cup_holder) = (room.enroll("cy"), room.terms(["cup holder"]))
    room.file(cy, none, room.terms(["saddle"]))
    for base in 1..40 { room.file(cy, base, cup_holder) }
    tab = room.bo.open_tab(room.address("docket/{figures(room, "cy").student_id}/1"))
    tab.click("Allow")
    expect under_the_box(tab) == List.filled_by(39, i => "{i + 2}")
    tick_and_issue(tab)
    expect figures(room, "cy").allowed == 40 and figures(room, "bo").rulings == 40
    expect room.standings().all(it => it is :waiting)
  })
}

test "a reload keeps the choice, the tick and the reasons" with test_tabs {
  play(() => {
    room = sample_tree.with_five_claims()
    tab = allowing(room, 1)
    tab.click(box)
    tab.type("Reasons", "Nothing earlier has both.")
    tab.reload()
    expect tab.is_checked(box) and tab.value("Reasons") == "Nothing earlier has both."
    tab.click("Issue the ruling")
    expect figures(room, "ann").allowed == 3
  })
}
