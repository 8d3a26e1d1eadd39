// The class that most scenes begin with, and what its people can do. Its exercise is empty, and
// small_tree.tests and sample_tree.tests each give ones that are further along.
import calls { Edit, Seen }
import server/scenarios { TestClient }
import ../share/decision { Decision }
import ../share/prior_art { Features, Invention, InventionDetails, InventionName, PriorArt }
import ../share/terms { TermName }
import ./account { joined, signed_in }
import ./amendments { Amendment }
import ./application { ClaimTitle, Remarks, Wording, worded }
import ./cases { Case, CaseFile, ClaimId }
import ./claims { ShownClaim, Standing }
import ./client_invention
import ./exercises { Details }
import ./inventions
import ./library
import ./narrower { Narrower }
import ./people { id_of, invited }
import ./rivals
import ./rulings
import ./vocabulary { TermDetails }

// Ida teaches the exercise, and Ann and Bo have joined it.
pub data Classroom { id: Text, ida: TestClient, ann: TestClient, bo: TestClient }

pub fn Classroom.new() -> Classroom {
  ida = invited("ida", :instructor).0
  details = Details { title: "Stools", brief: "Invent a better stool." }
  id = ida.send(Server.exercises.create(details))
  room = Classroom { id, ida, ann: joined("ann"), bo: joined("bo") }
  _ = room.ann.send(Server.exercises.join(room.code()))
  _ = room.bo.send(Server.exercises.join(room.code()))
  room
}

pub fn Classroom.code(self) -> Text {
  @ida.send(Server.exercises.one(@id)).code else panic("the instructor sees the code")
}

pub fn user_id(name: Str) -> Text { id_of(signed_in("admin"), name) }

// Each of Unicode's spaces, apart from those that end a line.
pub const spaces: List<Text> = [
  " ", "\t", "\u{a0}", "\u{1680}", "\u{2000}", "\u{2001}", "\u{2002}", "\u{2003}", "\u{2004}",
  "\u{2005}", "\u{2006}", "\u{2007}", "\u{2008}", "\u{2009}", "\u{200a}", "\u{202f}", "\u{205f}",
  "\u{3000}",
]

pub fn Classroom.address(self, screen: Str) -> Text { "/exercises/{@id}/{screen}" }

// ## Terms

pub fn Classroom.art(self) -> PriorArt { @ida.send(Server.library.prior_art(@id)) }

// The ids of these terms, in whichever tree the exercise has.
pub fn Classroom.terms(self, names: [Str]) -> Features {
  tree = @art().tree
  names.map(
    name => tree.terms.keys().first_where(id => tree.name(id) == name) else panic("no term")
  )
}

pub fn Classroom.move_term(self, id: Int, under: Int? = none) {
  term = @art().tree.terms.get(id) else panic("no such term")
  was = TermDetails { name: term.name, parent: term.parent }
  _ = @ida.send(Server.vocabulary.update(@id, id, Edit.of(was, TermDetails {
    ..was,
    parent: under,
  })))
}

pub fn Classroom.rename_term(self, id: Int, name: TermName) {
  term = @art().tree.terms.get(id) else panic("no such term")
  was = TermDetails { name: term.name, parent: term.parent }
  _ = @ida.send(Server.vocabulary.update(@id, id, Edit.of(was, TermDetails { ..was, name })))
}

// ## Inventions

pub fn described(name: InventionName, features: Features) -> InventionDetails {
  InventionDetails { name, year: none, description: "", features }
}

pub fn Classroom.add_invention(self, name: InventionName, features: Features) {
  @ida.send(Server.inventions.add(@id, described(name, features)))
}

pub fn Classroom.set_features(self, id: Int, features: Features) {
  was = (@art().invention(id) else panic("no such invention")).details
  _ = @ida.send(Server.inventions.update(@id, id, Edit.of(was, InventionDetails {
    ..was,
    features,
  })))
}

pub fn Classroom.client(self) -> Invention { @art().client else panic("there's no client") }

pub fn Classroom.add_client(self, features: Features) {
  @ida.send(Server.client_invention.add(@id, described("Festival stool", features)))
}

pub fn Classroom.set_client(self, features: Features) {
  was = @client()
  change = Edit.of(was.details, InventionDetails { ..was.details, features })
  _ = @ida.send(Server.client_invention.update(@id, was.id, change))
}

pub fn Classroom.delete_client(self) {
  @ida.send(Server.client_invention.delete(@id, Seen.of(@client())))
}

pub fn Classroom.rivals(self) -> List<Invention> {
  @ida.send(Server.rivals.list(@id)).map(it => copy it.rival)
}

pub fn Classroom.rival(self, name: Str) -> Invention {
  @rivals().first_where(it => it.details.name == name) else panic("no such rival")
}

pub fn Classroom.add_rival(self, name: InventionName, features: Features) {
  @ida.send(Server.rivals.add(@id, described(name, features)))
}

pub fn Classroom.edit_rival(self, name: Str, details: InventionDetails) {
  was = @rival(name)
  _ = @ida.send(Server.rivals.update(@id, was.id, Edit.of(was.details, details)))
}

pub fn Classroom.delete_rival(self, name: Str) {
  @ida.send(Server.rivals.delete(@id, Seen.of(@rival(name))))
}

pub fn Classroom.reveal_rivals(self) { @ida.send(Server.rivals.reveal_all(@id)) }

// ## Claims

pub fn Classroom.file(self, author: TestClient, builds_on: Int?, features: Features) {
  _ = author.send(Server.claims.file(@id, worded(builds_on, features)))
}

pub fn Classroom.claims(self, author: TestClient) -> List<ShownClaim> {
  author.send(Server.claims.mine(@id)).claims
}

pub fn Classroom.withdraw(self, author: TestClient, number: Int) {
  author.send(Server.claims.withdraw(@id, number, Seen.of(@claims(author)[number - 1].wording)))
}

// ## Rulings

pub fn Classroom.enroll(self, name: Str) -> TestClient {
  student = joined(name)
  _ = student.send(Server.exercises.join(@code()))
  student
}

// The rest of these are about Ann's claims.
pub fn Classroom.claim_id(self, number: Int) -> ClaimId {
  ClaimId { exercise_id: @id, author_id: @ann.send(Server.claims.mine(@id)).author_id, number }
}

pub fn Classroom.case_address(self, number: Int) -> Text {
  @address("docket/{@claim_id(number).author_id}/{number}")
}

pub fn Classroom.case_file(self, reader: TestClient, number: Int) -> CaseFile {
  reader.send(Server.cases.one(@claim_id(number)))
}

pub fn Classroom.seen(self, number: Int) -> Seen<Case> { Seen.of(@case_file(@ida, number).case) }

pub fn Classroom.standings(self) -> List<Standing> { @claims(@ann).map(it => it.standing) }

pub fn Classroom.rule(self, number: Int, decision: Decision) {
  @bo.send(Server.rulings.rule(@seen(number), decision, "See the chart."))
}

// What Bo's form would list under the box.
pub fn Classroom.listed(self, number: Int) -> Seen<Narrower?> {
  Seen.of(@case_file(@bo, number).narrower)
}

pub fn Classroom.allow_together(self, number: Int, reasons: Remarks = "") {
  @bo.send(Server.rulings.rule(@seen(number), :allowed, reasons, along: @listed(number)))
}

pub fn amending(was: Wording, wording: Wording, remarks: Remarks = "") -> Edit<Amendment> {
  Edit.of(Amendment { wording: was }, Amendment { wording, remarks })
}

pub fn Classroom.wording(self, number: Int) -> Wording { copy @claims(@ann)[number - 1].wording }

pub fn Classroom.reword(self, number: Int, wording: Wording) {
  _ = @ann.send(Server.amendments.amend(@id, number, amending(@wording(number), wording)))
}

pub fn Classroom.amend(self, number: Int, builds_on: Int?, features: Features) {
  @reword(number, worded(builds_on, features))
}

pub fn Classroom.retitle(self, number: Int, title: ClaimTitle) {
  @reword(number, Wording { ..@wording(number), title })
}
