# Novelty

A classroom patent office. An instructor sets up a tree of terms and describes earlier inventions with them. Students write claims that build on one another, see each one charted against those inventions, and allow or reject their classmates' claims. An examiner who allows a claim can allow those that build on it at the same time. An author can amend or correct a claim, or appeal its rejection, and every step stays in the claim's history.

The instructor can also describe a client's invention, which each claim has to describe, and some secret rivals. A student scores for each rival that falls within a sound, allowed claim of theirs, so piling on features doesn't pay.

SPEC.md is the brief, and NOTES.md has the rules and the questions that it left open.

## Starting it
    ADMIN_EMAIL=you@example.com ADMIN_PASSWORD=… stet run --watch

Open http://127.0.0.1:8081 and sign in. Create an exercise, press "Load the sample", and give the code to your students. The client's invention is on the overview, and you reveal the rivals from the Rivals screen. They create their own accounts, with a code that's mailed to them, which `stet run` prints instead. An admin makes other instructors under People, and can demote or disable any other admin.

**The program can't know that two addresses are one person.** Anyone who has the code can join, under any name, so a student could examine their own claims from a second account such as ann+2@example.com. Each account also gets its own 5 MB of history, so dozens could fill a small server. Check the addresses on the Class screen once the class has joined, and then replace the code, under Settings. On a claim's ruling you see its examiner's address, and when you remove an account you can reopen its rulings.

It needs Node 22.15 or later. `stet prove` checks the proofs, and `stet test --scripts` runs the tests, which need Chromium and Python 3 too.

## What's proved
About the comparison, for any tree, inventions and claims:
- An earlier feature covers a claimed one just when it's the same term or a kind of it, however far down. The reverse never holds.
- A claim includes the features of every claim that it builds on, and no others but its own.
- In a chart, an invention has a tick in a feature's row just when it covers that feature.
- A claim is found to be anticipated just when one earlier invention covers all of its features. Adding features never turns a new claim into an anticipated one.
- A claim is found to be undisclosed just when there's a client's invention, and it fails to cover one of the claim's features. The features that it's said to lack are just those.
- The chart supports an allowance just when the claim is neither anticipated nor undisclosed, and "undisclosed" just when it is. It supports a rejection that cites inventions just when they exist and have every feature between them, and always supports "unclear". It never supports both allowing a claim and rejecting it as anticipated.
- A change to a claim is a correction just when the claim includes the same features afterwards, counting inherited ones. It reopens that claim's own rejection as unclear, and leaves every other ruling and appeal as it was.
- Any other change is an amendment, which sends the claim and all that build on it back to wait for a ruling, unless they're withdrawn. Every other claim keeps its ruling and its features.

About every mutation, including any that's added later:
- Only a student of the exercise rules on a claim, in their own name, and never on their own claim.
- No ruling outlasts an amendment of its claim, or of one that it builds on. The features that a claim includes never change under a ruling.
- Only an amendment, a withdrawal or the instructor ends a ruling, except that a correction may end its own claim's rejection as unclear.
- Only its author writes, amends, corrects, withdraws or appeals a claim, and only the instructor dismisses an appeal.
- Only a rejection is appealed, and only once. While the rejection stands, its appeal isn't erased or reworded.
- A claim's revision goes up whenever it's amended, corrected, ruled on, reopened or withdrawn, or one that it builds on is amended or corrected, unless it has already been withdrawn.
- A claim that's filed, amended or corrected lists only terms that are in the tree, and each once. No claim is erased, and a withdrawn one is never reworded or brought back.
- A change to the terms, the inventions or the client's invention reopens just those rulings that the chart supported and no longer does, those that cite a deleted invention, and each rejection as undisclosed once there's no client's invention. That includes rulings on a removed student's claims.
- Only an exercise's instructor changes its settings, terms, inventions, client's invention and rivals, reveals the rivals, or removes a student. Nobody enrolls anyone but themselves.
- A closed exercise's terms, inventions, client's invention, rivals, claims and rulings don't change.
- A reveal isn't undone while the exercise has any rivals.
- The saved rivals are only given out by one function, which refuses anyone but the instructor until they're revealed.
- No entry in a claim's history is edited or removed.

About today's requests:
- A claim's screen and each row of the docket get their verdicts and their "against the chart" mark from all of the saved claim's features, inherited ones included. So do the screen's chart, and the mark that a ruling gets in the history.
- A ruling, an appeal or a review is only taken if the screen that it came from has the examined claim's present revision and wording, the wording of the claims it builds on, its chart, the client's invention and what that lacks, and its features' names. A withdrawal is only taken from a screen that has the present wording.
- The list of claims to allow together with one has just those that build on it, however far down, that are waiting, and that the chart supports allowing.
- A ruling is given to the examined claim and to each claim in the list that's sent with it, in the same name and with the same reasons, and changes no other claim. A list is only taken with an allowance, and only if it's the present one, with each claim's present revision and wording and its features' names.
- Allowing claims together never replaces a ruling or an appeal, and never touches a claim that doesn't build on the examined one. A claim is allowed along with another only if the chart supports allowing it.
- A student's "Rivals caught" is the number of rivals that fall within an allowed claim of theirs that's neither anticipated nor undisclosed. Their own list of the rivals gives just the claims that catch each one, and a claim's second chart says that it counts just when it's such a claim.
- Adding, editing, deleting or revealing rivals changes no claim, ruling or history.
- Until the reveal, having other rivals, or none, makes no difference to how a query that names the exercise answers or refuses a student.
- On a claim's screen, a ruling gives the instructor the address that its examiner is enrolled with, or says that they no longer are. No student's address makes any difference to the claim and the ruling that anyone but the instructor is sent there.
- Removing a student and reopening their rulings reopens all of those that stand, on anyone's claims, and changes no other claim. A closed exercise refuses it, and a plain removal changes no claim.
- Each query that names an exercise gives an outsider, even an admin, the same refusal, whatever is saved. Only the instructor gets the class's progress, with its addresses, and nobody else's view of an exercise's details depends on its code.
- Only an exercise's instructor and students can get the key that opens its saved claims and history.

### Where the proofs stop
- They're about what the server saves and returns, and not what the page draws. They take Stet's store and sign-in on trust.
- They'd hold for a server that refused everything. That a fair request is accepted, and saves what was asked, is only tested.
- The rules about claims and rulings are proved of `State.put_application`, and the reopening of `library.save`. The compiler lets no other file write those tables, or read the rivals' table, but a new function in src/state.stet or src/rules.stet could.
- The proofs about privacy cover the queries that src/privacy.stet lists, and say nothing of mutations' replies or of timing.
- They go by a term's id, so the features that never change under a ruling can still be renamed.

## What's checked as it runs
A change that breaks one of these saves nothing:
- The tree has no loops, and an invention, the client's invention or a rival has only terms that are in it.
- A claim builds only on an earlier claim by the same student.
- No term is deleted while a claim has it, and a deleted term's or invention's id isn't used again.
- A student adds at most 5 MB to an exercise's history.

src/rules.stet also checks most of the proved rules again on every change.

## What's only tested
- That each step adds an entry to the history, and what the entry says, apart from its mark. That includes calling a correction one.
- That a claim's older entries are counted, and can all be brought up.
- That the form says which rulings a change will reopen.
- That an examiner is sent the list of claims to allow together, in order, and that a refused ruling allows none of them.
- Editing the tree, the inventions and the rivals, that a copy's rivals are secret, the limits, and a rejection's need for reasons.
- That nothing builds on a withdrawn claim, and which of an invention's features a cell of the chart names.
- Which claims the docket lists, which comes next, the class's other figures, that a claim's screen has its second chart, and which buttons a screen offers.
- That an amendment, a correction, or an instructor's edit or deletion, is refused from an out-of-date screen, and a ruling from one whose chart has an old name in a cell.
- That no other reply tells a student the code, a classmate's address, a removed student's claims or anything of the secret rivals, and that no mutation's reply tells an outsider anything. These tests can't make up arguments for every mutation, and print the ones that they missed.
- Accounts and roles, and everything about the page.

The tests open the page as several people at once, race requests, lose replies and restart the server. src/model_check.tests compares the server with a plain model of the rules, over generated steps and long walks in which two students file, amend, correct, withdraw, rule, allow claims together and appeal, while the instructor reviews, edits the terms, the inventions, the client's invention and the rivals, reveals those, removes students with or without their rulings, and closes the exercise. test/large_class.py runs a class of 60 with the most terms, inventions and claims that are allowed, and test/large_rivals.py times one with a client and 20 rivals. test/old_data.py opens an exercise that was saved before there were either. test/large_ruling.py times one ruling on 40 of the largest claims.

## The code
- share/ compares claims with inventions, for both the server and the page. Start at terms.stet and chart.stet.
- src/ is the server. application.stet is a student's claims, narrower.stet is which of them can be allowed together, catches.stet is which rivals they catch, state.stet is what's saved, rules.stet is what every change obeys, access.stet says who may do what, and privacy.stet proves what the queries hide.
- site/ is the page, which starts in site/src/app.stet.

The page uses Stet's data table, tree view, diff view, combobox, dialogs, menus and toasts, with two exceptions. The claim charts are plain tables, since they need row headers, a footer and a column for each product, and nothing that extra/data_table adds. Terms are moved in a form, and not dragged with extra/tree_view/movable, since a slip would reopen students' rulings.

## Putting it online
Stet's pages are experimental, and `stet doc KNOWN.pages` lists their known bugs.

For a hosting service, run `stet release --verify --target x86_64-linux-gnu` and then `stet deploy docker`, which adds a Dockerfile and out/backup. Ship everything in out/, and give it these settings. `stet doc DEPLOY BACKUPS` has the rest.
- HOST=0.0.0.0 serves other machines, and PORT is 8080 by default. HOSTS lists the names that people call it by, separated by commas, such as notes.example.com or a router's nas.lan or nas.fritz.box. The server refuses any other, apart from an address or a local name such as localhost.
- STET_BEHIND_PROXY=https says that a proxy in front of it handles TLS. With no proxy, as on a local network, set it to `none`. Passwords and cookies then travel unencrypted.
- DATA is the folder that it saves in, which has to be on a disk that lasts. After the first start, set DATA_THERE=1, so that it won't start empty if that disk is missing. Back it up with `out/backup --from FOLDER --to NEW_FOLDER`, and never with cp.
- STET_MEMORY limits its memory, as in 2G. Everything that's saved is held there, and no history is ever removed. Once it's three quarters full, students can't save until you raise it.
- ADMIN_EMAIL and ADMIN_PASSWORD add an admin. Use an address that's yours, since its mail can reset the password. If no admin can sign in, a new address adds another.
- SMTP is the mail relay's HOST:PORT, and SMTP_LOGIN is user:password@HOST if it needs a login. MAIL_FROM is the sender's address, and SITE_URL is where a mail's links lead.
