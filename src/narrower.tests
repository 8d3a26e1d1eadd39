import calls { Seen }
import tasks
import server/scenarios
import ./account { joined }
import ./application { worded }
import ./claims { Standing }
import ./classroom { Classroom }
import ./history
import ./main { play }
import ./management
import ./progress
import ./reviews
import ./rulings

with scenarios

// The claims that Bo could allow together with this one of Ann's.
fn offered(room: Classroom, number: Int) -> List<Int> {
  room.case_file(room.bo, number).narrower?.claims.map(it => it.number) else []
}

// ## Which claims are offered

test "an examiner is offered the sound claims that build on this one, however far down" {
  play(() => {
    room = Classroom.with_five_claims()
    expect [1, 2, 3, 4, 5].map(number => offered(room, number)) == [[2, 3], [3], [], [], []]
    expect room.case_file(room.ann, 1).narrower is none
      and room.case_file(room.ida, 1).narrower is none
  })
}

test "a claim that has a ruling isn't offered, but one that builds on it is" {
  play(() => {
    room = Classroom.with_five_claims()
    room.rule(2, each(Decision.allowed, Decision.unclear))
    expect offered(room, 1) == [3]
    room.ida.send(Server.reviews.reopen(room.seen(2), "Look again."))
    expect offered(room, 1) == [2, 3]
    room.withdraw(room.ann, 3)
    expect offered(room, 1) == [2]
  })
}

test "what's offered goes by the features that each claim inherits too" {
  play(() => {
    room = Classroom.with_five_claims()
    room.file(room.ann, 4, room.terms(["saddle"]))  // It inherits the spike.
    room.file(room.ann, 1, room.terms(["seat"]))    // By itself, that would be anticipated.
    expect offered(room, 1) == [2, 3, 7] and offered(room, 4).is_empty()

    room.add_invention("Stadium stool", room.terms(["handle", "cup holder"]))
    expect offered(room, 1) == [3, 7]
  })
}

// ## Allowing them together

fn history_sizes(room: Classroom) -> List<Int> {
  room.claims(room.ann).map(it => {
    room.ann.send(Server.history.of_claim(room.claim_id(it.number))).entries.size
  })
}

fn figures(room: Classroom, name: Str) -> progress.Progress {
  room.ida.send(Server.progress.of_class(room.id)).first_where(it => it.name == name)
    else panic("no such student")
}

fn is_untouched(room: Classroom) -> Bool {
  room.standings().all(it => it is :waiting) and figures(room, "bo").rulings == 0
}

test "claims that were allowed together are each reopened by the usual rules" {
  play(() => {
    room = Classroom.with_five_claims()
    room.allow_together(1)
    expect room.standings() == [:allowed, :allowed, :allowed, :waiting, :waiting]
    expect history_sizes(room) == [2, 2, 2, 1, 1]

    room.ida.send(Server.reviews.reopen(room.seen(1), "Look again."))
    expect room.standings()[..3] == [:waiting, :allowed, :allowed]
    expect figures(room, "ann").rivals_caught == 2

    room.amend(2, 1, room.terms(["cup holder", "saddle"]))
    expect room.standings().all(it => it is :waiting) and figures(room, "ann").rivals_caught == 0
    expect figures(room, "bo").rulings == 3
  })
}

test "a request to reject several claims together is refused" {
  play(() => {
    room = Classroom.with_five_claims()
    decision = each(Decision.unclear, :undisclosed, :anticipated(1), :obvious(1, 2))
    rejecting = Server.rulings.rule(room.seen(2), decision, "No.", along: room.listed(2))
    expect room.enroll("cy").send(rejecting) fails e
      and e.message == "Claims can only be rejected one at a time."
    expect is_untouched(room)
  })
}

test "no claim is allowed together by someone who may not rule" {
  play(() => {
    room = Classroom.with_five_claims()
    allowing = Server.rulings.rule(room.seen(1), :allowed, "", along: room.listed(1))
    expect room.ann.send(allowing) fails e and e.message == "You can't examine your own claim."
    expect room.ida.send(allowing) fails e and e.kind is :forbidden
    expect joined("mal").send(allowing) fails e and e.kind is :not_found
    room.ida.send(Server.management.set_closed(room.id, true))
    expect room.bo.send(allowing) fails e and e.message == "This exercise is closed."
    expect is_untouched(room)
  })
}

test "a made-up list allows nothing" {
  play(() => {
    room = Classroom.with_five_claims()
    shown = room.listed(1).value else panic("Bo may rule on it")
    extra = each(1, 2, 4, 5)
    claims =
      shown.claims + [NarrowerClaim { number: extra, wording: room.wording(extra), revision: 0 }]
    forged = Seen.of(some(Narrower { ..shown, claims }))
    expect room.bo.send(Server.rulings.rule(room.seen(1), :allowed, "", along: forged)) fails e
      and e.code == "changed_elsewhere"
    expect is_untouched(room)
  })
}

// None of these changes claim 1 or its chart.
type ListChange = filed | amended_and_back | retitled | withdrawn | rejected | renamed | moved

fn change_the_list(room: Classroom, change: ListChange) {
  match change {
    :filed => room.file(room.ann, 3, room.terms(["saddle"]))
    :amended_and_back => {
      room.amend(2, 1, room.terms(["saddle"]))
      room.amend(2, 1, room.terms(["cup holder"]))
    }
    :retitled => room.retitle(3, "A bench")
    :withdrawn => room.withdraw(room.ann, 3)
    :rejected => room.rule(3, :unclear)
    :renamed => room.rename_term(room.terms(["thumbscrew"])[0], "glue")
    :moved => {  // The client's rubber foot then discloses claim 4.
      [foot, spike] = room.terms(["rubber foot", "spike"]) else panic("there are two")
      room.move_term(foot, under: spike)
    }
  }
}

test "an old list stops the whole ruling, but not one on its base alone" {
  play(() => {
    room = Classroom.with_five_claims()
    (seen, listed) = (room.seen(1), room.listed(1))
    change_the_list(room, each(ListChange.all))
    before = (room.standings(), history_sizes(room))
    expect room.bo.send(Server.rulings.rule(seen, :allowed, "", along: listed)) fails e
      and e.code == "changed_elsewhere"
    expect (room.standings(), history_sizes(room)) == before

    room.bo.send(Server.rulings.rule(seen, :allowed, ""))
    expect room.standings() == [Standing.allowed] + before.0[1..]
  })
}

test "a list is old once an unlisted claim in between reads differently" {
  play(() => {
    room = Classroom.with_five_claims()
    room.rule(2, :allowed)
    (seen, listed) = (room.seen(1), room.listed(1))
    if each(true, false) {
      room.retitle(2, "A bench")
    } else {
      room.rename_term(room.terms(["cup holder"])[0], "ashtray")
    }

    expect offered(room, 1) == [3]
    expect room.bo.send(Server.rulings.rule(seen, :allowed, "", along: listed)) fails e
      and e.code == "changed_elsewhere"
  })
}

test "a change to a claim that isn't listed, or to the rivals, stops nothing" {
  play(() => {
    room = Classroom.with_five_claims()
    (seen, listed) = (room.seen(1), room.listed(1))
    room.retitle(4, "A spiked stool")
    room.rule(5, :unclear)
    room.delete_rival("Stadium stool")
    room.bo.send(Server.rulings.rule(seen, :allowed, "", along: listed))
    expect room.standings() == [:allowed, :allowed, :allowed, :waiting, :rejected]
  })
}

test "when examiners and the author act at once, each ruling is whole, and none is replaced" {
  play(() => {
    simulate(only: [], () => {
      room = Classroom.with_five_claims()
      (cy, di) = (room.enroll("cy"), room.enroll("di"))
      together = Server.rulings.rule(room.seen(1), :allowed, "", along: room.listed(1))
      lower = Server.rulings.rule(room.seen(2), :allowed, "", along: room.listed(2))
      rejecting = Server.rulings.rule(room.seen(3), :unclear, "No.")
      filing = Server.claims.file(room.id, worded(3, room.terms(["saddle"])))
      replies = tasks.map_index(4, i => {
        match i {
          0 => room.bo.post_call(together)
          1 => cy.post_call(lower)
          2 => di.post_call(rejecting)
          else => room.ann.post_call(filing)
        }
      })

      // All three rulings are on claim 3, so just one is taken. Nobody has seen claim 6.
      expect replies[..3].count(it => it.status() < 300) == 1 and replies[3].status() < 300
      winner = replies.find_where(it => it.status() < 300) else panic("nobody ruled")
      examiners = [1, 2, 3, 6].map(it => room.case_file(room.ann, it).ruling?.examiner else "-")
      expect examiners.join(" ") == ["bo bo bo -", "- cy cy -", "- - di -"][winner]
    })
  })
}
