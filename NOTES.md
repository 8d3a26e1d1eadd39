# Notes

## Open questions about the spec
None.

## Rules that must always hold
Claims and charts:
- A claim includes every feature of the claims that it builds on, however far back, and no others but its own.
- A claim builds only on an earlier claim by the same student.
- A specific earlier feature covers a general claimed one. A general one never covers a specific one.
- A claim is called anticipated only if one earlier invention, by itself, has every feature.
- The chart never supports allowing an undisclosed claim.
- No term is a kind of itself, and no claim, invention or rival uses a term that isn't in the tree.

Rulings:
- Nobody rules on their own claim, and only its author changes what it says.
- The features that a claim includes never change under a ruling. So an amendment reopens the ruling on that claim and on every claim that builds on it, and no other.
- A change to a claim is a correction just when the claim includes the same features afterwards, counting inherited ones and in any order, whatever happens to its title, its base or its own list. A correction reopens its own claim's rejection as unclear, even an upheld one, and leaves every other ruling and appeal as it was.
- Allowing claims together never replaces a ruling, and never touches a claim that doesn't build on the examined one. A claim is allowed along with another only if the chart supports allowing it.
- Nobody rules on a claim that has changed since they read it, even if it has changed back, or from a screen that has an old chart or a term's old name. The same goes for appealing or reviewing a ruling.
- A claim's history is never edited or removed.
- Once an exercise is closed, its terms, inventions, client's invention, rivals, claims and rulings don't change.

Rivals:
- Until they're revealed, the rivals make no difference to anything that a student is sent, not even by their number.
- A student has caught a rival just when it falls within a claim of theirs that *counts*, which is one that's allowed and neither anticipated nor undisclosed. That goes by things as they stand now. A rival is caught once however many of their claims catch it, and whoever else has caught it.

Forms:
- No claim, invention or rival is saved by Enter in Features, or while a feature is typed there but not picked.
- Typing the whole name of an offered term and pressing Enter picks that term.
- Neither Escape nor a click beside a dialog loses what someone typed in it without asking.

Who may see and do what:
- **A visitor** can sign in or create an account, and sees nothing else.
- **A student** joins an exercise with its code. There they see the terms, the inventions, the client's invention and everyone's claims, rulings and history, and the rivals once they're revealed. They write, amend, correct and withdraw their own claims, rule on their classmates', and appeal a rejection of their own.
- **An instructor** creates exercises. In their own, they alone change the terms, the inventions, the client's invention and the rivals, reveal the rivals, see the code, the students' addresses and their progress, remove students, decide appeals, reopen rulings and close the exercise. They don't write claims or rule there. They can also list every account, and invite and disable students.
- **An admin** is an instructor who also gives out roles.
- Nobody outside an exercise sees anything in it, not even an admin.
- No student is shown a classmate's address. (README.md warns of an account that has the instructor's role.)

## Other rules
Terms, inventions and charts:
- Only features are compared, and not a claim's title or an invention's year and description.
- One earlier feature may cover two claimed ones. An invention with a screw covers a claim that lists both "fastener" and "screw".
- The chart lists the closest inventions first, and shows as "too general" a term that's above the claimed one.
- Terms need names that differ by more than case, and so do earlier inventions, and so do rivals. The client's invention may have any name.
- A term can't be deleted while it has kinds, or while an invention, the client's invention, a rival or any claim, even a withdrawn one, has it.
- The sample, or a copy of the instructor's other exercise, can only be loaded into one that has no terms. It brings the client's invention and the rivals, which are secret, even if the exercise had a reveal before it was emptied.

Writing claims:
- A claim is filed as soon as it's written, and the whole class can then read it.
- Once the author has changed something, the form says whether it's a correction or an amendment, and which rulings will reopen, if any. A change that changes nothing is refused.
- A correction is one entry in its own claim's history, with what changed marked. The class's figures count only the entries that say "amended".
- An author may amend and amend back, which clears even an upheld rejection, and counts as two amendments.
- An amendment, a correction or a withdrawal is refused if the claim's wording isn't what its author's screen showed.
- A withdrawn claim keeps its number and history, loses its ruling, and can't come back. It still inherits from its base, so amending that changes its features and its chart, though its history has only its own words. A claim can't be withdrawn while another builds on it, and none can build on it afterwards.
- A claim's screen opens with the latest 200 entries of its history. If there are older ones it says how many, and whoever may read the claim can bring them up, 200 at a time, back to its filing. If over 200 more arrive meanwhile, it goes back to the latest 200, and counts the rest.

Examining:
- Nobody is assigned a claim. Any classmate may take a waiting one, and the first ruling stands. "Examine the next claim" begins with a different classmate for each student.
- A rejection needs reasons, and a request to reject several claims together is refused. One as anticipated cites one earlier invention, and one as obvious cites two. One as undisclosed is only offered, or taken, while there's a client's invention.
- An examiner who rules against the chart is warned first, and everyone sees the mark.
- A student's count of rulings includes those that were later reopened, each judged by the chart of its day.
- Beside the examiner's name on a claim's ruling, and not in the docket, the overview or the history, the instructor sees the address that the Class screen lists for them, or that they've been removed.

Allowing claims together:
- Choosing Allow offers a box, "Also allow the claims that build on it", which starts unticked each time. It's for every claim that builds on the examined one, however far down, that's waiting, and that the chart supports allowing. A claim in between may be in any state, and the examined one may be allowed against the chart.
- The form lists those claims in order, each with its number, its title, its base and the features that it adds. If there are none, there's no box.
- Each becomes an ordinary allowance by that examiner, with the same reasons. It has its own entry in its own history, counts as one ruling in the class's figures and toward the examiner's 5 MB, and is reopened by the usual rules, whatever happens to the others.
- With the box ticked, the ruling is refused if the list has changed since the examiner read it: a claim has joined it, left it or changed, or one of its features has been renamed. A refused ruling allows no claim. With the box unticked, or gone because the list has emptied, the ruling is of the one claim, and the list doesn't matter.

Reopening:
- The instructor can reopen any ruling, with reasons. That doesn't reopen the claims that build on it.
- Reopening a ruling, in any way, ends its appeal.
- An instructor's change to the terms, the inventions or the client's invention reopens each ruling that the chart supported until then and no longer does, and each rejection that cites a deleted invention. Deleting the client's invention reopens every rejection as undisclosed. Renaming a term reopens nothing, and adds nothing to a history.
- A removed student's rulings stand, unless the instructor chooses to reopen them, which starts off. That reopens each one that still stands, even an upheld one or one on a removed student's claim, and no other examiner's. Each such claim's history says why. It's carried out even if the student has already been removed, as from another tab. A closed exercise doesn't offer the choice, and refuses the whole of a request for it.

The client's invention and the rivals:
- The class sees the client's invention on the overview, where the instructor describes it, and while writing a claim. It anticipates nothing, and no rejection can cite it. While there is one, the words under Allow also say that it has every feature of the claim.
- An undisclosed claim can be filed. The docket and its author's list mark it, and the form and its screen name the features that the client's invention lacks.
- The rivals never affect a ruling or a claim's history, and a change to them puts nobody's open claim out of date.
- The instructor confirms revealing them all. That can't be undone, and works in a closed exercise too. Later changes to them are public.
- While there are rivals, the Class screen and its CSV give "Rivals caught". The instructor sees a second chart on each claim's screen, which shows the features that let each rival escape, and says whether the claim counts. After the reveal, students see that chart on anyone's claim, how many rivals they've caught, and which of their own claims catch each.

The class:
- Removing a student hides their claims and replaces the code. Their claims return if they join again, without any ruling that the instructor has reopened or undermined meanwhile.
- Nobody can join a closed exercise. An exercise can't be deleted or handed to another instructor, and one who is demoted loses sight of theirs.
- An exercise has up to 500 terms in 12 levels, 40 earlier inventions, one client's invention and 20 rivals. A student has up to 40 claims in it, counting withdrawn ones. A claim, an invention or a rival lists 1 to 30 features, each once.
- A student's 5 MB of an exercise's history is about 4,000 rulings with 1,000 characters of reasons each. After that they can still read it, but can't file, amend, correct, withdraw, rule or appeal there.

Drafts, dialogs and the Features field:
- A half-written claim, amendment, correction, ruling, invention or rival stays in that browser, for that account, until it's saved, canceled or discarded. Signing out doesn't erase it, and it never turns up for another claim, invention, exercise or account.
- So a reload keeps an examiner's decision, the inventions that it cites and the reasons, whatever has happened to unrelated claims, and keeps the tick if its list hasn't changed. But if the claim, its chart or the name of one of its terms has changed since they began, nothing is chosen, and the form only quotes what they had entered.
- Once something has been changed in a dialog that can be typed in, Escape or a click beside it asks whether to discard that, and Cancel discards it without asking. A dialog for an invention or a rival closes instead, since its draft is kept. It only asks while there's text in Features, which isn't part of the draft.
- Features offers each term whose name has the text in it, ignoring case, accents and any spaces around the text, and that term's kinds, in the tree's order. But a term whose whole name is the text, ignoring case, comes first.
- Enter in Features picks the highlighted term, if there is one, and otherwise does nothing. While the field holds anything but spaces, sending its form keeps that text, and says to pick a term or clear it.
