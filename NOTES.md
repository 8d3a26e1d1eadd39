# Notes

## Open questions about the spec
None.

## Rules that must always hold
From the spec:
- A claim includes every feature of the claims that it builds on, however far back, and no others but its own.
- A claim builds only on an earlier claim by the same student.
- A specific earlier feature covers a general claimed one. A general one never covers a specific one.
- A claim is called anticipated only if one invention, by itself, has every feature.
- Nobody rules on their own claim.
- An amendment reopens the ruling on that claim and on every claim that builds on it, and no other.

From the owner:
- The features that a claim includes never change under a ruling.
- A correction ends no ruling but its own claim's rejection as unclear.
- Until they're revealed, the rivals make no difference to anything that a student is sent.
- A student has caught a rival just when it falls within an allowed claim of theirs that's neither anticipated nor undisclosed.
- The chart never supports allowing an undisclosed claim.
- Allowing claims together never replaces a ruling, and never touches a claim that doesn't build on the examined one.
- A claim is allowed along with another only if the chart supports allowing it.
- No claim, invention or rival is saved by Enter in Features, or while a feature is typed there but not picked.
- Neither Escape nor a click beside a dialog loses what someone typed in it without asking.
- Typing the whole name of an offered term and pressing Enter picks that term.

Who may see and do what:
- **A visitor** can sign in or create an account, and sees nothing else.
- **A student** joins an exercise with its code. There they see the terms, the inventions, the client's invention and everyone's claims, rulings and history, and the rivals once they're revealed. They write, amend, correct and withdraw their own claims, rule on their classmates', and appeal a rejection of their own.
- **An instructor** creates exercises. In their own, they alone change the terms, the inventions, the client's invention and the rivals, reveal the rivals, see the code, the students' addresses and their progress, remove students, decide appeals, reopen rulings and close the exercise. They don't write claims or rule there. They can also list every account, and invite and disable students.
- **An admin** is an instructor who also gives out roles.
- Nobody outside an exercise sees anything in it, not even an admin.
- No student is shown a classmate's address.
- Only its author changes what a claim says.
- Nobody rules on a claim that has changed since they read it, even if it has changed back, or from a screen that has an old chart or a term's old name. The same goes for appealing or reviewing a ruling.
- A claim's history is never edited or removed.
- Once an exercise is closed, its terms, inventions, client's invention, rivals, claims and rulings don't change.
- No term is a kind of itself, and no claim, invention or rival uses a term that isn't in the tree.

## Other rules
- A feature is one term. A claim's title and an invention's year and description aren't compared.
- One earlier feature may cover two claimed ones. An invention with a screw covers a claim that lists both "fastener" and "screw".
- The chart lists the closest inventions first, and shows as "too general" a term that's above the claimed one.
- A half-written claim, amendment, correction, ruling, invention or rival stays in that browser, for that account, until it's saved, canceled or discarded. Signing out doesn't erase it, and it never turns up for another claim, invention, exercise or account.
- A claim is filed as soon as it's written, and the whole class can then read it.
- Nobody is assigned a claim to examine. Any classmate may take a waiting one, and the first ruling stands.
- A rejection needs reasons and a ground: anticipated by one invention, obvious from two, unclear, or, while there's a client's invention, undisclosed.
- The chart supports an allowance if no one earlier invention has every feature and the claim isn't undisclosed. It supports a rejection if the inventions that it cites have them all between them, "undisclosed" just when the claim is, and "unclear" always.
- A reload keeps an examiner's decision, the inventions that it cites and the reasons, whatever has happened to unrelated claims. But if the claim, its chart or the name of one of its terms has changed since they began, nothing is chosen, and the form only quotes what they had entered.
- An examiner may rule against the chart. They're warned first, and the ruling is marked for everyone to see.
- A change to a claim is a correction if the claim includes the same features before and after, counting inherited ones and in any order, whatever happens to its title, its base or its own list. Any other change is an amendment, and one that changes nothing is refused.
- An author may amend and amend back, which clears even an upheld rejection. Those are two amendments, in the history and in the class's figures.
- A correction reopens its own claim's rejection as unclear, even an upheld one. It leaves every other ruling and appeal as it was, on that claim and on those that build on it.
- A correction is one entry in its own claim's history, with what changed marked, and the class's figures don't count it as an amendment. Entries from before there were corrections still read, and count, as amendments.
- Once the author has changed something, the form says whether it's a correction or an amendment, and which rulings will reopen, if any.
- An amendment, a correction or a withdrawal is refused if the claim's wording isn't what its author's screen showed.
- A withdrawn claim keeps its number and history, loses its ruling, and can't come back. A claim can't be withdrawn while another builds on it.
- A withdrawn claim still inherits from its base, so amending that changes its features and its chart. Its history has only its own words.
- Beside the examiner's name on a claim's ruling, the instructor sees the address that the Class screen lists for them, or that they've been removed. The docket, the overview and the history give only the name.
- An author can appeal each rejection once. Reopening the ruling, in any way, ends the appeal.
- The instructor can reopen any ruling, with reasons. That doesn't reopen the claims that build on it.
- An instructor's change to the terms, the inventions or the client's invention reopens each ruling that the chart supported until then and no longer does, and each rejection that cites a deleted invention. Deleting the client's invention reopens every rejection as undisclosed.
- Renaming a term reopens nothing and adds nothing to a history, though every claim that has the term then reads differently.
- "Examine the next claim" begins with a different classmate for each student.
- A student's count of rulings includes those that were later reopened, each judged by the chart of its day.
- Terms need names that differ by more than case, and so do earlier inventions, and so do rivals. The client's invention may have any name.
- A term can't be deleted while it has kinds, or while an invention, the client's invention, a rival or any claim, even a withdrawn one, has it.
- The sample, or a copy of the instructor's other exercise, can only be loaded into one that has no terms. It brings the client's invention and the rivals, which are secret, even if the exercise had a reveal before it was emptied.
- Removing a student hides their claims and replaces the code. Their claims return if they join again, without any ruling that the instructor has reopened or undermined meanwhile.
- A removed student's rulings stand, unless the instructor chooses to reopen them, which starts off. That reopens each one that still stands, even an upheld one or one on a removed student's claim, and no other examiner's. Each such claim's history says why.
- A closed exercise doesn't offer that choice, and refuses the whole of a request for it. In an open one it's carried out even if the student has already been removed, as from another tab.
- Nobody waits for approval to join an exercise.
- Nobody can join a closed exercise. An exercise can't be deleted or handed to another instructor, and one who is demoted loses sight of theirs.
- An exercise has up to 500 terms in 12 levels, 40 earlier inventions, one client's invention and 20 rivals. A student has up to 40 claims in it, counting withdrawn ones. A claim, an invention or a rival lists 1 to 30 features, each once.
- A student can add up to 5 MB to an exercise's history, which is about 4,000 rulings with 1,000 characters of reasons each. After that they can still read it, but can't file, amend, correct, withdraw, rule or appeal there.
- A claim's screen opens with the latest 200 entries of its history. If there are older ones it says how many, and whoever may read the claim can bring them up, 200 at a time, back to its filing. If over 200 more arrive meanwhile, it goes back to the latest 200, and counts the rest.

The Features field:
- It offers each term whose name has the text in it, ignoring case and accents, and that term's kinds, in the tree's order. But a term whose whole name is the text, ignoring case, comes first.
- Spaces before or after the text make no difference.
- Enter picks the highlighted term, if there is one, and otherwise does nothing.
- While it holds anything but spaces, sending its form keeps that text, and says to pick a term or clear it.

Dialogs:
- Once something has been changed in a dialog, Escape or a click beside it asks whether to discard that. Cancel discards it without asking.
- A dialog for an invention or a rival closes instead, since its draft is kept. It only asks while there's text in Features, which isn't part of the draft.
- Escape closes the question about removing a student even if its box is ticked, since nothing is typed there.

Allowing claims together:
- Choosing Allow offers a box, "Also allow the claims that build on it", which starts unticked each time, though a reload keeps a tick if the list hasn't changed. It's for every claim that builds on the examined one, however far down, that's waiting, and that the chart supports allowing. A claim in between may be in any state, and the examined one may be allowed against the chart.
- The form lists those claims in order, each with its number, its title, its base and the features that it adds. If there are none, there's no box.
- Each becomes an ordinary allowance by that examiner, with the same reasons. It has its own entry in its own history, counts as one ruling in the class's figures and toward the examiner's 5 MB, and is reopened by the usual rules, whatever happens to the others.
- With the box ticked, the ruling is refused if the list has changed since the examiner read it: a claim has joined it, left it or changed, or one of its features has been renamed. With the box unticked, or gone because the list has emptied, the ruling is of the one claim, and the list doesn't matter.
- If the ruling is refused, no claim is allowed.
- A rejection is always of one claim, and a request to reject several together is refused.

The client's invention and the rivals:
- A product falls within a claim if it covers every feature that the claim includes, by the chart's rule.
- The class sees the client's invention on the overview, where the instructor describes it, and while writing a claim. It anticipates nothing, and no rejection can cite it.
- If there is one, a claim that it doesn't fall within is undisclosed. Such a claim can be filed. The docket and its author's list mark it, and the form and its screen name the features that the client's invention lacks.
- While there is one, the words under Allow also say that it has every feature of the claim.
- The rivals never affect a ruling or a claim's history, and a change to them puts nobody's open claim out of date.
- They're secret, even their number, until the instructor confirms revealing them all. That can't be undone, and works in a closed exercise too. Later changes to them are public.
- A claim counts while it's allowed and the chart supports that. A student has caught each rival that falls within a claim of theirs that counts, once however many do, and whoever else has caught it. That goes by the claims, rulings, terms and products as they stand now.
- While there are rivals, the Class screen and its CSV give "Rivals caught". The instructor sees a second chart on each claim's screen, which shows the features that let each rival escape, and says whether the claim counts.
- After the reveal, students see the rivals, and that chart on anyone's claim. Each sees how many they've caught, and which of their own claims catch each rival.
