// The buttons under a ruling, with which its author appeals and the instructor reviews it.
import calls
import form_state
import ../../src/cases { CaseFile }
import ../../src/reviews { Explanation }
import ./layout { FormButtons, FormDialog, TextArea }

table Review | title: Str             | hint: Str | accept: Str {
  appeal     | "Appeal"               | "The instructor will read this. You can appeal each rejection once." | "Send the appeal"
  uphold     | "Uphold the rejection" | "The author will read this, and can still amend the claim." | "Uphold it"
  reopen     | "Reopen the ruling"    | "The claim goes back on the docket, with this in its history." | "Reopen it"
}

pub view ReviewButtons(file: CaseFile) {
  live reading = calls.deciding_on(file.case)
  var open: Review? = none

  action send(review: Review, explanation: Explanation) {
    skip if running

    match review {
      :appeal => await Server.reviews.appeal(@reading.seen, explanation)
      :uphold => await Server.reviews.uphold(@reading.seen, explanation)
      :reopen => await Server.reviews.reopen(@reading.seen, explanation)
    }

    @open = none
  }

  if not offered(file).is_empty() {
    <div class="row">
      for review in offered(file) key review {
        <button on.click={@open = review}>{review.title}</button>
      }
    </div>
  }
  if @open is some(review) {
    <FormDialog
      label="Your reasons"
      would_lose_typing={form_state.is_dirty("review")}
      on.close={@open = none}
    >
      <form id="review" on.submit={send(review, form)}>
        <h2>{review.title}</h2>
        <TextArea label="Why?" name="explanation" hint={review.hint} required autofocus/>
        <FormButtons accept={review.accept} on.cancel={@open = none}/>
      </form>
    </FormDialog>
  }
}

fn offered(file: CaseFile) -> List<Review> {
  Review.all.filter(review => match review {
    :appeal => file.may_appeal
    :uphold => file.may_reopen and file.ruling?.appeal is some(:pending(_))
    :reopen => file.may_reopen
  })
}
