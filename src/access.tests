import calls { Edit, Seen }
import server/access_test { Customer }
import server/scenarios { Reply, TestClient, anonymous, checkpoint }
import server/two_worlds
import ./account { joined, mailed_code, signed_in }
import ./application { Application, Wording, worded }
import ./cases { ClaimId }
import ./claims
import ./classroom { Classroom, described }
import ./client_invention
import ./docket
import ./exercises { Details }
import ./head_start
import ./history
import ./inventions
import ./main { play }
import ./management
import ./people { invited }
import ./reset
import ./reviews
import ./rivals
import ./rulings
import ./small_tree { leg, saddle }
import ./vocabulary { TermDetails }

// This fails if a user can see or change what's another's, or use what's only for staff. It finds
// each export by itself.
test "each route keeps classes apart" with scenarios {
  set_time_limit(5m)
  access_test.run(play, set_up_class, [
    :shared("/_calls/account/join"),
    :shared("/_calls/reset/*"),
    :shared("/_calls/people/*"),  // Instructors and admins look after everyone's accounts.
    :shared_input("/_calls/exercises/join", "code"),
  ])
}

// The test above lets a `:shared` route send anything. This one plays a scene twice, changing only
// a secret, and fails if any route then sends an outsider something different.
test "only staff can tell what a member's email address is" with scenarios {
  set_time_limit(5m)
  two_worlds.run(play, worlds => {
    (admin, (bo, _)) = (signed_in("admin"), invited("bo"))
    _ = worlds.secretly_either(
      owner: admin,
      outsiders: [bo, anonymous()],
      () => admin.post_call(Server.people.invite("Ann", "ann@example.com", :student)),
      () => admin.post_call(Server.people.invite("Ann", "amy@example.com", :student)),
    )
  })
}

test "nobody outside an exercise can tell what a student has claimed" with scenarios {
  set_time_limit(5m)
  two_worlds.run(
    play,
    worlds => {
      room = small_tree.with_inventions()
      outsiders: List<TestClient> = [joined("mal"), invited("joe", :instructor).0, anonymous()]
      _ = worlds.secretly_either(
        owner: room.ann,
        outsiders: outsiders,
        () => room.ann.post_call(Server.claims.file(room.id, worded(none, [leg]))),
        () => room.ann.post_call(Server.claims.file(room.id, worded(none, [saddle]))),
      )

      for outsider in outsiders { pry(room, outsider, room.claim_id(1)) }
    },
    except: ["POST /_calls/exercises/join"],
  )
}

test "a student can't tell that the exercise has a new code" with scenarios {
  set_time_limit(5m)
  two_worlds.run(
    play,
    worlds => {
      room = small_tree.with_inventions()
      room.file(room.bo, none, [leg])
      replacing = Server.management.replace_code(room.id)
      _ = worlds.secretly(
        owner: room.ida,
        outsiders: [copy room.ann],
        () => room.ida.post_call(replacing),
      )

      pry(room, room.ann, room.ann.send(Server.docket.rows(room.id))[0].id)
    },
    except: ["POST /_calls/exercises/join"],
  )
}

// Every account in a scene has the same password, so Ann could try signing in to each address.
test "a student can't tell a classmate's address" with scenarios {
  set_time_limit(5m)
  two_worlds.run(
    play,
    worlds => {
      room = small_tree.with_inventions()
      room.file(room.ann, none, [saddle])
      _ = worlds.secretly_either(
        owner: room.ida,
        outsiders: [copy room.ann],
        () => join_as_cy(room, "cyd"),
        () => join_as_cy(room, "cyn"),
      )

      _ = room.ann.send(Server.cases.own(room.id, 1))
      for row in room.ann.send(Server.docket.rows(room.id)) { pry(room, room.ann, row.id) }
    },
    except: ["POST /_calls/account/sign_in"],
  )
}

// The name is Cy in both worlds, and only the address differs. Cy rules on Ann's claim, and files
// one.
fn join_as_cy(room: Classroom, mailbox: Str) -> Reply {
  since = checkpoint()
  room.ida.send(Server.people.invite("Cy", "{mailbox}@example.com", :student))
  anonymous().send(Server.reset.set_password(mailed_code(mailbox, since), "a-password"))
  cy = signed_in(mailbox)
  _ = cy.send(Server.exercises.join(room.code()))
  cy.send(Server.rulings.rule(room.seen(1), :allowed, ""))
  cy.post_call(Server.claims.file(room.id, worded(none, [leg])))
}

test "classmates can't tell what a student who has been removed had claimed" with scenarios {
  set_time_limit(5m)
  two_worlds.run(play, worlds => {
    room = small_tree.with_inventions()
    id = room.claim_id(1)
    _ = worlds.secretly_either(
      owner: room.ann,
      outsiders: [copy room.bo],
      () => room.ann.post_call(Server.claims.file(room.id, worded(none, [leg]))),
      () => room.ann.post_call(Server.claims.file(room.id, worded(none, [saddle]))),
    )

    _ = room.claims(room.ann)
    room.ida.send(Server.management.remove_student(room.id, id.author_id))
    pry(room, room.bo, id)
  })
}

test "a student can't tell that there's a rival, even one that she has caught" with scenarios {
  set_time_limit(5m)
  two_worlds.run(play, worlds => {
    room = small_tree.with_inventions()
    room.file(room.ann, none, [saddle])
    room.rule(1, :allowed)
    adding = Server.rivals.add(room.id, described("Perch", [saddle]))
    _ = worlds.secretly(
      owner: room.ida,
      outsiders: [copy room.ann],
      () => room.ida.post_call(adding),
    )

    // Whatever is made afterwards has the same id, and may have the same name.
    room.add_invention("Perch", [leg])
    room.add_client([saddle])
    room.file(room.bo, none, [saddle])
    _ = room.ann.post_call(Server.cases.own(room.id, 1))
    for row in room.ann.send(Server.docket.rows(room.id)) { pry(room, room.ann, row.id) }
  })
}

// two_worlds can't make up arguments for these.
fn pry(room: Classroom, outsider: TestClient, id: ClaimId) {
  _ = outsider.post_call(Server.cases.one(id))
  _ = outsider.post_call(Server.history.of_claim(id))
  _ = outsider.post_call(Server.history.of_claim(id, before: "z"))

  (first, details) = (copy room.art().inventions[0], described("Bicycle", [saddle]))
  _ = outsider.post_call(Server.inventions.add(room.id, details))
  _ = outsider.post_call(
    Server.inventions.update(room.id, first.id, Edit.of(first.details, details))
  )
  _ = outsider.post_call(Server.inventions.delete(room.id, Seen.of(first)))
  _ = outsider.post_call(Server.client_invention.add(room.id, details))
  _ = outsider.post_call(
    Server.client_invention.update(room.id, first.id, Edit.of(first.details, details))
  )
  _ = outsider.post_call(Server.client_invention.delete(room.id, Seen.of(first)))
  _ = outsider.post_call(Server.rivals.add(room.id, details))
  _ = outsider.post_call(Server.rivals.update(room.id, first.id, Edit.of(first.details, details)))
  _ = outsider.post_call(Server.rivals.delete(room.id, Seen.of(first)))

  term = TermDetails { name: "leg", parent: none }
  renaming = Edit.of(term, TermDetails { ..term, name: "foot" })
  _ = outsider.post_call(Server.vocabulary.update(room.id, leg, renaming))

  // This guess at the claim is right in a world where it's to a leg.
  var guessed = Application {}
  _ = guessed.file(worded(none, [leg]), Moment.epoch())
  guess = Seen.of(cases.case_of(room.art(), guessed, id))
  _ = outsider.post_call(Server.reviews.uphold(guess, "Why."))
  _ = outsider.post_call(Server.reviews.reopen(guess, "Why."))
  _ = outsider.post_call(Server.reviews.appeal(guess, "Why."))
}

// Each lists what the lower role may use after `except`, so that a new route is refused too.
const only_for_admins = """
  /_calls/people/* except /_calls/people/list /_calls/people/invite /_calls/people/withdraw
  /_calls/people/set_disabled
  """

const only_for_instructors = """
  /_calls/* except /_calls/account/* /_calls/reset/* /_calls/session /_calls/sign_out
  /_calls/exercises/mine /_calls/exercises/one /_calls/exercises/join /_calls/library/prior_art
  /_calls/claims/* /_calls/amendments/amend /_calls/rulings/rule /_calls/reviews/appeal
  /_calls/cases/* /_calls/docket/* /_calls/history/* /_calls/overview/*
  """

// This is called for each of two classes, on one server.
fn set_up_class(name: Str) -> Customer {
  (admin, teacher) = (signed_in("admin"), invited("teacher-{name}", :instructor).0)
  (author, examiner, signed_out) = (joined(name), joined("peer-{name}"), joined("old-{name}"))
  expect signed_out.post("/_calls/sign_out", "").status() == 204
  (leaver, leaver_id) = invited("left-{name}")

  id = teacher.send(Server.exercises.create(Details { title: "Class {name}", brief: name }))
  code = teacher.send(Server.exercises.one(id)).code else panic("the instructor sees the code")
  for student in [copy author, copy examiner, copy leaver] {
    _ = student.send(Server.exercises.join(code))
  }

  use_every_route(Classroom { id, ida: teacher, ann: author, bo: examiner }, name)

  Customer {
    people: [copy teacher, copy author, examiner],
    staff: [copy admin],
    refused: [
      (signed_out, "/_calls/account/my_name"),
      (teacher, only_for_admins),
      (author, only_for_instructors),
    ],
    leavers: [(leaver, admin.new_call(Server.people.set_disabled(leaver_id, true)))],
  }
}

// The test copies these calls, and knows a leak by the `name` in their text.
fn use_every_route(room: Classroom, name: Str) {
  room.ida.send(Server.vocabulary.add(room.id, none, "seat {name}\nleg {name}\nstool {name}"))
  room.ida.send(Server.vocabulary.add(room.id, 1, "spare {name}"))
  room.ida.send(Server.vocabulary.delete(room.id, 4, Seen.of("spare {name}")))

  room.add_invention("Spare {name}", [1])
  room.add_invention("Bench {name}", [1])
  room.add_invention("Perch {name}", [2])
  room.set_features(2, [1, 2])
  room.ida.send(Server.inventions.delete(room.id, Seen.of(room.art().inventions[0])))

  room.add_rival("Spare {name}", [1])
  room.add_rival("Rival {name}", [1])
  room.edit_rival("Rival {name}", described("Rival {name}", [1, 2]))
  room.delete_rival("Spare {name}")

  for base in [none, some(1), some(1)] {
    _ = room.ann.send(Server.claims.file(room.id, Wording {
      title: "By {name}",
      builds_on: base,
      features: [2],
    }))
  }

  room.amend(3, none, [1])
  room.withdraw(room.ann, 3)
  room.rule(1, :anticipated(2))
  room.ann.send(Server.reviews.appeal(room.seen(1), "Appeal by {name}"))
  room.ida.send(Server.reviews.uphold(room.seen(1), "Upheld for {name}"))
  room.ida.send(Server.reviews.reopen(room.seen(1), "Reopened for {name}"))
  room.rule(1, :unclear)
  room.amend(1, none, [1])
  room.rule(1, :obvious(2, 3))

  next_id = room.ida.send(Server.exercises.create(Details { title: "Next {name}", brief: name }))
  room.ida.send(Server.head_start.copy_from(next_id, room.id))
  room.ida.send(Server.rivals.reveal_all(next_id))
  room.ida.send(Server.client_invention.add(room.id, described("Client {name}", [1])))
  room.set_client([1, 2])
  room.delete_client()
  room.move_term(3, under: 1)
}
