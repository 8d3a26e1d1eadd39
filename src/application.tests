const now = Moment.epoch()

pub fn worded(builds_on: Int?, features: Features) -> Wording {
  Wording { title: "A stool", builds_on, features }
}

// Claims 2 and 4 build on 1, and 3 builds on 2. Claim 5 stands alone. Claim n adds the term 10 n.
pub fn family() -> Application {
  var application = Application {}
  bases: List<Int?> = [none, 1, 2, 1, none]
  for i, base in bases { _ = application.file(worded(base, [10 * (i + 1)]), now) }
  application
}

test "a claim includes the features of all that it builds on, and no others" {
  expect [1, 2, 3, 4, 5].map(number => family().features(number))
    == [[10], [10, 20], [10, 20, 30], [10, 40], [50]]
  expect family().chain(3) == [1, 2, 3]
}

test "a feature that's both inherited and added counts once" {
  var application = family()
  number = application.file(worded(2, [60, 10]), now)
  expect number == 6 and application.features(6) == [10, 20, 60]
}

test "a claim builds only on an earlier one" {
  var application = family()
  expect application.file(worded(each(-1, 0, 6, 7), [1]), now) fails e
    and e.message.contains("only build on an earlier claim")
}

test "nothing builds on a withdrawn claim" {
  var application = family()
  expect application.withdraw(2) fails e and e.message.contains("Claim 3 builds on this one")
  application.withdraw(3)
  application.withdraw(2)
  expect application.file(worded(2, [1]), now) fails e and e.message.contains("has been withdrawn")
}

test "a student writes up to 40 claims" {
  var application = Application {}
  for _ in 0..40 { _ = application.file(worded(none, [1]), now) }
  expect application.file(worded(none, [1]), now) fails e and e.message.contains("up to 40")
}

pub fn allowed_by(examiner_id: Str) -> Ruling {
  Ruling { examiner_id, decision: :allowed, reasons: "", made: now }
}

fn allowed_family() -> Application {
  var application = family()
  for number in 1..=5 { application.rule(number, allowed_by("bo")) }
  application
}

fn ruled(application: Application) -> List<Int> {
  application.claims.keys().filter(number => application.ruling(number) is not none)
}

test "an amendment reopens the claims that rest on it, and no others" {
  var application = allowed_family()
  expect application.reword(2, worded(1, [21]), now) == :amendment([2, 3])
    and ruled(application) == [1, 4, 5]
  expect application.features(3) == [10, 21, 30]
  expect application.reword(1, worded(none, [11]), now) == :amendment([1, 4])
    and ruled(application) == [5]
}

test "a claim that's moved to another base takes its dependents with it" {
  var application = allowed_family()
  expect application.reword(2, worded(none, [20]), now) == :amendment([2, 3])
  expect application.features(3) == [20, 30]
  application.rule(3, allowed_by("bo"))
  expect application.reword(1, worded(none, [11]), now) == :amendment([1, 4])
    and ruled(application) == [3, 5]
}

test "an amendment has to change something, and can't make a loop or revive a claim" {
  var application = allowed_family()
  expect application.reword(2, worded(1, [20]), now) fails e
    and e.message.contains("haven't changed")
  expect application.reword(2, worded(each(2, 3, 5), [20]), now) fails e
    and e.message.contains("earlier claim")
  application.withdraw(3)
  expect application.reword(3, worded(2, [31]), now) fails e and e.message.contains("withdrawn")
  expect application.reword(2, worded(1, [21]), now) == :amendment([2])
    and application.get(3).status is :withdrawn
}

test "a claim that moves to another base with the same features is only corrected" {
  var application = allowed_family()
  expect application.reword(4, worded(2, [40]), now) == :amendment([4])
  application.rule(4, allowed_by("bo"))
  wording = each(worded(1, [20, 40]), worded(none, [40, 20, 10]), worded(2, [10, 40]))
  expect application.reword(4, wording, now) == :correction
    and ruled(application) == [1, 2, 3, 4, 5]
}

test "the same list on another base is an amendment, as is adding what a later claim lists" {
  var application = allowed_family()
  expect application.reword(3, worded(1, [30]), now) == :amendment([3])
  expect application.reword(1, worded(none, [10, 40]), now) == :amendment([1, 2, 4])
}

test "only a waiting claim can be ruled on" {
  var application = allowed_family()
  expect application.rule(1, allowed_by("cy")) fails e
    and e.message.contains("already been ruled on")
  application.withdraw(5)
  expect application.rule(5, allowed_by("cy")) fails e and e.message.contains("withdrawn")
}

type Small = Int where 1 <= it <= 7
type Step = file(Small?, Small) | amend(Small, Small?, Small) | withdraw(Small) | rule(Small)

test "a ruling that stands was made on the features that its claim has now" (steps: List<Step>) {
  var application = allowed_family()
  var examined =
    Map.of(ruled(application), number => (number, application.features(number).sorted()))
  for step in steps {
    _ = take_step(edit application, step) catch _ { continue }
    if step is :rule(number) { examined[number] = application.features(number).sorted() }
    for number in ruled(application) {
      expect examined.get(number) == application.features(number).sorted()
    }
  }
}

fn take_step(edit application: Application, step: Step) {
  match step {
    :file(base, term) => _ = application.file(worded(base, [term]), now)
    :amend(number, base, term) => _ = application.reword(number, worded(base, [term]), now)
    :withdraw(number) => application.withdraw(number)
    :rule(number) => application.rule(number, allowed_by("bo"))
  }
}
