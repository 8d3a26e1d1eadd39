// Plays generated steps on the server and on a plain model of the spec, and compares the two.
import calls { Edit, Seen }
import server/scenarios
import ./amendments
import ./application { worded }
import ./cases
import ./claims { Standing }
import ./classroom { Classroom }
import ./docket
import ./main { play }
import ./rulings

type Student = Int where 0 <= it <= 1
type Number = Int where 1 <= it <= 4
type Term = Int where 1 <= it <= 9

type Step =
  | file(by: Student, base: Number?, term: Term)
  | amend(by: Student, number: Number, base: Number?, term: Term)
  | withdraw(by: Student, number: Number)
  | allow(by: Student, author: Student, number: Number)
  | invent(first: Term, second: Term)

data Plain { base: Int?, term: Int, standing: Standing = :waiting }

// Each student has a list of claims.
data Model { claims: List<List<Plain>>, inventions: List<List<Int>> }

// What each of the classroom's terms covers, by its id.
const covered: List<List<Int>> = [[], [1], [2, 1], [3, 2, 1], [4, 1], [5], [6, 5], [7], [8, 7], [9]]

fn Model.chain(self, author: Int, number: Int) -> List<Int> {
  var found: List<Int> = [number]
  while @claims[author][found[0] - 1].base is some(base) { found.insert(0, base) }
  found
}

fn Model.terms(self, author: Int, number: Int) -> Set<Int> {
  Set.of(@chain(author, number).map(base => @claims[author][base - 1].term))
}

fn Model.is_anticipated(self, author: Int, number: Int) -> Bool {
  @inventions.any(it => @terms(author, number).all(term => it.any(has => covered[has].has(term))))
}

fn Model.is_live(self, author: Int, number: Int) -> Bool {
  @claims[author].get(number - 1) is some(found) and found.standing is not :withdrawn
}

fn Model.may_build(self, author: Int, number: Int, base: Int?) -> Bool {
  earlier = base else return true
  earlier < number and @is_live(author, earlier)
}

// Returns false if the step should be refused.
fn Model.take_step(edit self, step: Step) -> Bool {
  match step {
    :file(by, base, term) => {
      if not @may_build(by, @claims[by].size + 1, base) { return false }
      @claims[by].push(Plain { base, term })
    }
    :amend(by, number, base, term) => {
      if not @is_live(by, number) or not @may_build(by, number, base) { return false }
      if @claims[by][number - 1].base == base and @claims[by][number - 1].term == term {
        return false
      }

      @claims[by][number - 1] = Plain { base, term }
      for other in 1..=@claims[by].size {
        if @is_live(by, other) and @chain(by, other).has(number) {
          @claims[by][other - 1].standing = :waiting
        }
      }
    }
    :withdraw(by, number) => {
      if number > @claims[by].size { return false }
      if @claims[by].any(it => it.base == number and it.standing is not :withdrawn) { return false }
      @claims[by][number - 1].standing = :withdrawn
    }
    :allow(by, author, number) => {
      if by == author or @claims[author].get(number - 1)?.standing != :waiting { return false }
      @claims[author][number - 1].standing = :allowed
    }
    :invent(first, second) => {
      if first == second { return false }
      @invent([first, second])
    }
  }

  true
}

fn Model.invent(edit self, features: List<Int>) {
  before = copy self
  @inventions.push(features)
  for author in 0..2 {
    for i, was in before.claims[author] {
      is_news = @is_anticipated(author, i + 1) and not before.is_anticipated(author, i + 1)
      if was.standing is :allowed and is_news { @claims[author][i].standing = :waiting }
    }
  }
}

fn Model.docket(self) -> List<(Int, Int, Bool, Standing)> {
  var found = List<(Int, Int, Bool, Standing)>()
  for author, own in @claims {
    for i, it in own {
      if it.standing is :withdrawn { continue }
      found.push((i + 1, @terms(author, i + 1).size, @is_anticipated(author, i + 1), it.standing))
    }
  }

  found
}

fn send_step(room: Classroom, step: Step) {
  students = [copy room.ann, copy room.bo]
  match step {
    :file(by, base, term) => room.file(students[by], base, [term])
    :amend(by, number, base, term) => {
      was = students[by].send(Server.cases.own(room.id, number)).shown.wording
      change = Edit.of(was, worded(base, [term]))
      _ = students[by].send(Server.amendments.amend(room.id, number, change, ""))
    }
    :withdraw(by, number) => {
      seen = Seen.of(students[by].send(Server.cases.own(room.id, number)).shown.wording)
      students[by].send(Server.claims.withdraw(room.id, number, seen))
    }
    :allow(by, author, number) => {
      seen = Seen.of(students[author].send(Server.cases.own(room.id, number)).case)
      students[by].send(Server.rulings.rule(seen, :allowed, ""))
    }
    :invent(first, second) => {
      room.add_invention("No. {room.art().next_invention_id}", [first, second])
    }
  }
}

// These give the generated steps something to work on.
const opening: List<Step> = [
  :file(0, none, 1),
  :file(0, 1, 5),
  :file(0, 2, 2),
  :file(1, none, 7),
  :file(1, 1, 8),
  :allow(1, 0, 2),
  :allow(1, 0, 3),
  :allow(0, 1, 2),
]

type Steps = List<Step> where it.size <= 25

test "the server accepts just what the model does, and has the same docket" (steps: Steps)
    with scenarios {
  set_time_limit(2m)
  play(() => {
    room = Classroom.with_terms()
    var model = Model { claims: [[], []], inventions: [] }
    for step in opening + steps {
      if model.take_step(step) {
        send_step(room, step)
      } else {
        expect send_step(room, step) fails e and e.kind is :invalid | :forbidden | :not_found
      }

      listed = room.ida.send(Server.docket.rows(room.id))
      expect listed.map(it => (it.id.number, it.feature_count, it.is_anticipated, it.standing))
        == model.docket()
    }
  })
}
