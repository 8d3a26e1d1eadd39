const now = Moment.epoch()

pub fn worded(builds_on: Int?, features: Features) -> Wording {
  Wording { title: "A stool", builds_on, features }
}

// Claims 2 and 4 build on 1, and 3 builds on 2. Claim 5 stands alone. Claim n adds the term 10 n.
pub fn family() -> Application {
  var application = Application {}
  bases: List<Int?> = [none, 1, 2, 1, none]
  for i, base in bases { _ = application.file(worded(base, [10 * (i + 1)]), now) }
  application
}

test "a claim includes the features of all that it builds on, and no others" {
  expect [1, 2, 3, 4, 5].map(number => family().features(number))
    == [[10], [10, 20], [10, 20, 30], [10, 40], [50]]
  expect family().chain(3) == [1, 2, 3]
}

test "a feature that's both inherited and added counts once" {
  var application = family()
  number = application.file(worded(2, [60, 10]), now)
  expect number == 6 and application.features(6) == [10, 20, 60]
}

test "a claim builds only on an earlier one" {
  var application = family()
  expect application.file(worded(each(-1, 0, 6, 7), [1]), now) fails e
    and e.message.contains("only build on an earlier claim")
}

test "nothing builds on a withdrawn claim" {
  var application = family()
  expect application.withdraw(2) fails e and e.message.contains("Claim 3 builds on this one")
  application.withdraw(3)
  application.withdraw(2)
  expect application.file(worded(2, [1]), now) fails e and e.message.contains("has been withdrawn")
}

test "a student writes up to 40 claims" {
  var application = Application {}
  for _ in 0..40 { _ = application.file(worded(none, [1]), now) }
  expect application.file(worded(none, [1]), now) fails e and e.message.contains("up to 40")
}
