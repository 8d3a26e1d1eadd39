// One student's claims in one exercise, which a patent office would call their application.
part application_proofs
part application_rules

import calls
import ../share/decision { Decision }
import ../share/prior_art { Features }
import ../share/rewording { are_same_features, is_answered_by_wording }
import ../share/terms { TermId, Tree }

pub const max_claims = 40

pub type ClaimTitle = Text
  where not it.is_blank() and it.char_count() <= 80, "Name the claim, in up to 80 characters."

// What a claim says. `features` are those that it adds to the claim that it `builds_on`.
pub data Wording { title: ClaimTitle, builds_on: Int?, features: Features }

pub type Remarks = Text where it.char_count() <= 2_000, "Keep this to 2,000 characters."

pub data Ruling { examiner_id: Text, decision: Decision, reasons: Remarks, made: Moment }

pub type Appeal = not_made | pending(argument: Remarks) | dismissed

pub type Status = waiting(since: Moment) | ruled(ruling: Ruling, appeal: Appeal) | withdrawn

// `revision` goes up whenever the claim changes, or one that it builds on is reworded. An appeal
// isn't counted, or it would stop the instructor who is answering it.
pub data Claim { wording: Wording, status: Status, revision: Int = 0 }

pub fn Claim.revised(self, take status: Status) -> Claim {
  Claim { wording: @wording, status, revision: @revision + 1 }
}

// Claims are numbered from 1, and each can only build on an earlier one.
pub data Application { claims: Map<Int, Claim> = Map() }
  where claims.all(
    (number, filed) => 1 <= number <= claims.size and is_earlier(filed.wording.builds_on, number)
  )

fn is_earlier(base: Int?, number: Int) -> Bool {
  base is none or (base is some(n) and 1 <= n < number)
}

pub fn Application.get(self, number: Int) -> Claim {
  @claims.get(number) else fail calls.not_found("There's no such claim.")
}

// Whether claim `number` is claim `base`, or builds on it, however far back.
pub fn Application.rests_on(self, number: Int, base: Int) -> Bool {
  claim result == @descends(number, base)

  var at = number
  while @claims.get(at) is some(filed) {
    decreases at
    invariant @descends(at, base) == @descends(number, base)

    if at == base { return true }
    at = filed.wording.builds_on else return false
  }

  false
}

pub spec fn Application.descends(self, number: Int, base: Int) -> Bool {
  claim if result { base <= number and @claims.has(base) }
  decreases max(number, 0)

  @claims.get(number) is some(filed)
    and (number == base or (filed.wording.builds_on is some(parent) and @descends(parent, base)))
}

// The numbers of the claims that this one rests on, ending with its own.
pub fn Application.chain(self, number: Int) -> List<Int> {
  claim every base: Int { result.has(base) == @descends(number, base) }

  @claims.keys().filter(base => @rests_on(number, base))
}

// Every feature that a claim includes, once each, with the inherited ones first.
pub fn Application.features(self, number: Int) -> List<TermId> {
  claim every term: TermId {
    result.has(term) == (any base, filed in @claims {
      @descends(number, base) and filed.wording.features.has(term)
    })
  }

  bases = @chain(number)
  listed = bases.flat_map(base => @own_features(base))
  prove every base, filed in @claims {
    if @descends(number, base) {
      bases.has(base) and @own_features(base) == filed.wording.features
    }
  }

  prove every base in bases {
    every term in @own_features(base) { listed.has(term) }
  }

  Set.of(listed).into_list()
}

fn Application.own_features(self, number: Int) -> List<TermId> {
  @claims.get(number)?.wording.features else []
}

// ## The author's changes

// Returns the new claim's number.
pub fn Application.file(edit self, wording: Wording, now: Moment) -> Int {
  claim if succeeds {
    is_only_ruled_by(old self, self, none) and has_no_stale_ruling(old self, self)
  }

  if @claims.size >= max_claims {
    fail calls.invalid("You can write up to {max_claims} claims.")
  }

  number = @claims.size + 1
  @check_base(number, wording)
  @put(number, Claim { wording, status: :waiting(now) })
  number
}

// `reopened` has the numbers of the claims that lost their rulings.
pub type Rewording = correction | amendment(reopened: List<Int>)

pub fn Application.reword(edit self, number: Int, wording: Wording, now: Moment) -> Rewording {
  claim if succeeds { is_reworded_to(old self, self, number, wording) }
  claim if succeeds {
    (result is :correction) == has_same_features(old self, self, number)
  }

  // After an amendment, each claim that rests on this one waits for a ruling.
  claim if succeeds and result is :amendment(_) {
    every other, was in old @claims {
      if (old self).descends(other, number) and was.status is not :withdrawn {
        @claims.get(other)?.status == :waiting(now)
      }
    }
  }

  // Every other claim keeps its features, so a ruling that's left standing is about the same ones.
  claim if succeeds {
    every other, _ in old @claims {
      if not (old self).descends(other, number) { has_same_features(old self, self, other) }
    }
  }

  // A correction leaves every ruling and appeal, apart from this claim's own rejection as unclear.
  claim if succeeds and result is :correction {
    every other, was in old @claims {
      @claims.get(other)?.status
        == if other == number and (old self).ruling(number)?.decision == :unclear {
          Status.waiting(now)
        } else {
          was.status
        }
    }
  }

  claim if succeeds {
    is_only_ruled_by(old self, self, none) and has_no_stale_ruling(old self, self)
  }

  claim if succeeds {
    keeps_other_rulings(old self, self) and has_new_revisions(old self, self)
  }

  filed = @get(number)
  if filed.status is :withdrawn { fail calls.invalid("That claim has been withdrawn.") }
  if filed.wording == wording { fail calls.invalid("You haven't changed anything.") }
  @check_base(number, wording)

  affected = @claims.keys().filter(other => @rests_on(other, number))
  prove every other: Int { affected.has(other) == (old self).descends(other, number) }
  is_correction = @put_wording(number, wording)
  spec reworded = self
  rewording: Rewording = if is_correction {
    @note_correction(number, affected, now)
    :correction
  } else {
    reopened = affected.filter(other => @ruling(other) is not none)
    @reopen(affected, now)
    :amendment(reopened)
  }

  proof same_wordings_give_the_same_features(reworded, self, number)
  prove is_reworded_to(old self, self, number, wording)
  prove (rewording is :correction) == has_same_features(old self, self, number)
  proof rewording_amends_its_dependents(old self, self, number, wording)
  prove every other, later in @claims {
    if is_amended(old self, self, other) { later.status is not :ruled(_, _) }
  }

  prove every other, _ in old @claims {
    if not (old self).descends(other, number) { has_same_features(old self, self, other) }
  } by {
    if not (old self).descends(other, number) {
      unamended_claims_keep_their_features(old self, self, other)
    }
  }

  rewording
}

// Returns whether the claim includes the same features as before.
fn Application.put_wording(edit self, number: Int, wording: Wording) -> Bool {
  require @claims.has(number) and is_earlier(wording.builds_on, number)
  claim if succeeds { result == has_same_features(old self, self, number) }
  claim if succeeds {
    @claims.size == (old @claims).size
      and @claims.get(number) == Claim { ..(old self).get(number), wording }
      and every other: Int {
        if other != number { @claims.get(other) == (old @claims).get(other) }
      }
  }

  before = @features(number)
  @put(number, Claim { ..@get(number), wording })
  after = @features(number)
  prove every term: TermId {
    before.has(term) == (old self).includes(number, term)
      and after.has(term) == @includes(number, term)
  }

  are_same_features(before, after)
}

// Each claim that shows the corrected words gets a new revision, even if it keeps its ruling.
fn Application.note_correction(edit self, corrected: Int, affected: [Int], now: Moment) {
  claim has_noted_correction(old self, self, corrected, affected, now)

  before = copy @claims
  for done, number in affected {
    invariant has_noted_correction(old self, self, corrected, affected[..done], now)

    filed = before.get(number) else continue
    match filed.status {
      :withdrawn => {}
      :ruled(ruling, _) if number == corrected and is_answered_by_wording(ruling.decision) =>
        @put(number, filed.revised(:waiting(now)))
      else => @put(number, filed.revised(filed.status))
    }
  }
}

// A withdrawn claim keeps its number and its history.
pub fn Application.withdraw(edit self, number: Int) {
  filed = @get(number)
  for other, dependent in @claims {
    if dependent.wording.builds_on == number and dependent.status is not :withdrawn {
      fail calls.invalid("Claim {other} builds on this one. Amend or withdraw that first.")
    }
  }

  @put(number, filed.revised(:withdrawn))
}

fn Application.check_base(self, number: Int, wording: Wording) {
  base = wording.builds_on else return
  if not is_earlier(base, number) {
    fail calls.invalid("A claim can only build on an earlier claim of your own.")
  }

  if @get(base).status is :withdrawn { fail calls.invalid("Claim {base} has been withdrawn.") }
}

// ## Rulings

pub fn Application.ruling(self, number: Int) -> Ruling? {
  if @claims.get(number)?.status is some(:ruled(ruling, _)) { ruling } else { none }
}

// The first ruling stands until it's reopened.
pub fn Application.rule(edit self, number: Int, ruling: Ruling) {
  claim if succeeds {
    says_the_same(old self, self)
      and has_no_stale_ruling(old self, self)
      and is_only_ruled_by(old self, self, ruling.examiner_id)
  }

  filed = @get(number)
  match filed.status {
    :waiting(_) => @put(number, filed.revised(:ruled(ruling, :not_made)))
    :ruled(_, _) => fail calls.invalid("This claim has already been ruled on.")
    :withdrawn => fail calls.invalid("This claim has been withdrawn.")
  }
}

pub fn Application.rule_on_each(edit self, numbers: [Int], ruling: Ruling) {
  claim if succeeds { is_ruled_on(old self, self, numbers, ruling) }
  claim if succeeds {
    says_the_same(old self, self)
      and has_no_stale_ruling(old self, self)
      and is_only_ruled_by(old self, self, ruling.examiner_id)
  }

  for done, number in numbers {
    invariant is_ruled_on(old self, self, numbers[..done], ruling)

    @rule(number, ruling)
  }
}

// Has each of these claims wait for a new ruling, unless it has been withdrawn.
pub fn Application.reopen(edit self, numbers: [Int], now: Moment) {
  claim is_reopened(old self, self, numbers, now)
  claim is_harmless(old self, self)

  before = copy @claims
  for done, number in numbers {
    invariant is_reopened(old self, self, numbers[..done], now)

    filed = before.get(number) else continue
    if filed.status is not :withdrawn { @put(number, filed.revised(:waiting(now))) }
  }
}

// ## Appeals

pub fn Application.appeal_of(self, number: Int) -> Appeal {
  if @claims.get(number)?.status is some(:ruled(_, appeal)) { appeal } else { :not_made }
}

pub fn Application.appeal(edit self, number: Int, argument: Remarks) {
  claim if succeeds { is_harmless(old self, self) }

  if @ruling(number)?.decision is none | some(:allowed) {
    fail calls.invalid("Only a rejection can be appealed.")
  }

  if @appeal_of(number) is not :not_made {
    fail calls.invalid("This rejection has already been appealed.")
  }

  @set_appeal(number, :pending(argument))
}

pub fn Application.dismiss_appeal(edit self, number: Int) {
  claim if succeeds { is_harmless(old self, self) }

  if @appeal_of(number) is not :pending(_) {
    fail calls.invalid("There's no appeal waiting on this claim.")
  }

  @set_appeal(number, :dismissed)
}

fn Application.set_appeal(edit self, number: Int, take appeal: Appeal) {
  ruling = @ruling(number) else panic("only a ruling is appealed")
  @put(number, Claim { ..@get(number), status: :ruled(ruling, appeal) })
}

fn Application.put(edit self, number: Int, take filed: Claim) {
  // allow(slow-guard): there are at most 40 claims to check.
  @claims[number] = filed
}
