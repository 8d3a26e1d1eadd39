// What its author can do with a claim.
import calls
import widgets/dialog
import ../../src/cases { CaseFile }
import ../../src/claims

pub view AuthorButtons(file: CaseFile) {
  live id = file.case.id
  live decision = calls.deciding_on(file.shown.wording)

  action withdraw() {
    skip if running

    question = "Withdraw claim {@id.number}?"
    detail = "It keeps its number and its history, but can't be brought back."
    if await dialog.confirm(question, detail: detail, accept: "Withdraw it", is_destructive: true) {
      await Server.claims.withdraw(@id.exercise_id, @id.number, @decision.seen)
    }
  }

  <div class="row">
    <button class="ghost" on.click={withdraw()}>"Withdraw"</button>
    <a class="button" href="/exercises/{@id.exercise_id}/claims/new?builds_on={@id.number}">
      "Build on it"
    </a>
    <a class="button primary" href="/exercises/{@id.exercise_id}/claims/{@id.number}/amend">
      "Amend"
    </a>
  </div>
}
