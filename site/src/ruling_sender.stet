// What guards a press. If the claim has changed since the form appeared, the next press is stopped,
// and the examiner is told why. The same goes for the list under the box, if that's ticked.
import calls
import ../../src/cases { CaseFile }
import ../../src/rulings
import ./allow_together { under_the_box }
import ./grounds { decided }
import ./ruling_draft { Entries }

pub helper ruling_sender(file: CaseFile) {
  live reading = calls.deciding_on(file.case)
  live listing = calls.deciding_on(file.narrower)

  pub fn send(entries: Entries) {
    if entries.ground is none {
      fail calls.invalid("Choose whether to allow or reject the claim.")
    }

    decision = decided(entries.ground, entries.first, entries.second)
      else fail calls.invalid("Choose the inventions that your rejection cites.")
    if entries.is_together and not under_the_box(file.narrower, entries.ground).is_empty() {
      await Server.rulings.rule(@reading.seen, decision, entries.reasons, along: @listing.seen)
    } else {
      await Server.rulings.rule(@reading.seen, decision, entries.reasons)
    }
  }
}
