# Novelty

A classroom patent office. An instructor sets up a tree of terms and describes earlier inventions with them. Students write claims that build on one another, see each one charted against those inventions, and allow or reject their classmates' claims. An examiner who allows a claim can allow those that build on it at the same time. An author can amend or correct a claim, or appeal its rejection, and every step stays in the claim's history.

The instructor can also describe a client's invention, which each claim has to describe, and some secret rivals. A student scores for each rival that falls within a sound, allowed claim of theirs, so piling on features doesn't pay.

SPEC.md is the brief, and NOTES.md has the rules and the questions that it left open.

## Starting it
    ADMIN_EMAIL=you@example.com ADMIN_PASSWORD=… stet run --watch

Open http://127.0.0.1:8081 and sign in. Create an exercise, press "Load the sample", and give the code to your students. They create their own accounts, with a code that's mailed to them, which `stet run` prints instead. The client's invention is on the overview, and you reveal the rivals from the Rivals screen. An admin makes other instructors under People, and can demote or disable any other admin.

**The program can't know that two addresses are one person.** Anyone who has the code can join, under any name, so a student could examine their own claims from a second account such as ann+2@example.com. Each account also gets its own 5 MB of history, so dozens could fill a small server. Check the addresses on the Class screen once the class has joined, and then replace the code, under Settings. On a claim's ruling you see its examiner's address, and when you remove an account you can reopen its rulings.

It needs Node 22.15 or later. `stet prove` checks the proofs, and `stet test --scripts` runs the tests, which need Chromium and Python 3 too.

## What's proved
These are proved of the server. "Where the proofs stop", below, has the gaps that they share.

### Comparing a claim with inventions
- A claim includes the features of every claim that it builds on, and no others but its own.
- An earlier feature covers a claimed one just when it's the same term or a kind of it, however far down. A general term never covers a more specific one.
- In a chart, an invention has a tick in a feature's row just when it covers that feature.
- A claim is *anticipated* just when one earlier invention covers all of its features. Adding features never turns a new claim into an anticipated one.
- A claim is *undisclosed* just when there's a client's invention, and that fails to cover one of the claim's features. The features that it's said to lack are just those.
- The chart *supports* allowing a claim just when it's neither anticipated nor undisclosed.
- The chart supports a rejection as anticipated or obvious just when the cited inventions exist and have every feature between them. It supports one as undisclosed just when the claim is, and one as unclear always.
- The chart never supports both allowing a claim and rejecting it as anticipated.

### Amending and correcting
- A change to a claim is a *correction* just when the claim includes the same features afterwards, counting inherited ones. It reopens that claim's own rejection as unclear, and leaves every other ruling and appeal as it was.
- Any other change is an *amendment*. It sends the claim and all that build on it back to wait for a ruling, unless they're withdrawn. Every other claim keeps its ruling and its features.

### What no change can break
These also hold for any request that's added to the server later.
- Only its author writes, changes, withdraws or appeals a claim.
- Only a student of the exercise rules on a claim, in their own name, and never on their own claim.
- The features that a claim includes never change under a ruling. No ruling outlasts an amendment of its claim, or of one that it builds on.
- Only an amendment, a withdrawal or the instructor ends a ruling, except that a correction may end its own claim's rejection as unclear.
- Only a rejection is appealed, and only once. While it stands, its appeal isn't erased or reworded, and only the instructor dismisses it.
- A claim that's filed or changed lists only terms that are in the tree, and each once.
- No claim is erased, and a withdrawn one is never reworded or brought back. No entry in a claim's history is edited or removed.
- Until it's withdrawn, a claim gets a higher revision number whenever it's reworded, ruled on, reopened or withdrawn, or one that it builds on is reworded. That's how the server can tell an old screen, even if the claim has changed back.
- Only an exercise's instructor changes its settings, terms, inventions, client's invention and rivals, reveals the rivals, or removes a student.
- Nobody enrolls anyone but themselves. That joining takes the right code is only tested.
- When the instructor changes the terms, the inventions or the client's invention, just these rulings reopen, even on a removed student's claims: those that the chart supported and no longer does, those that cite a deleted invention, and rejections as undisclosed once there's no client's invention.
- While an exercise is closed, its terms, inventions, client's invention, rivals, claims and rulings don't change.
- Until the reveal, the one function that gives out the saved rivals refuses anyone but the instructor. A reveal isn't undone while the exercise has any rivals.

### What today's requests do
Ruling:
- On a claim's screen and in the docket, the verdicts and the "against the chart" mark go by all of the claim's features, inherited ones included. So do the screen's chart, and a ruling's mark in the history.
- A ruling, an appeal or the instructor's review is refused from an out-of-date screen. That's one with an old revision of the claim, old words for it or a claim that it builds on, an old chart, an old client's invention, or an old name for one of its features.
- A withdrawal is refused from a screen that has the claim's old words.
- Removing a student and reopening their rulings reopens all of those that stand, and changes no other claim. A closed exercise refuses that. A plain removal changes no claim.

Allowing claims together:
- The list under the box has just the claims that build on the examined one, however far down, that are waiting, and that the chart supports allowing.
- With the box ticked, the examined claim and each listed one get the same ruling, examiner and reasons. With it unticked, only the examined claim does. No other claim changes.
- Only an allowance can be of several claims. It's refused if the list is out of date: a claim has joined it, left it or changed, or one of their features has been renamed.
- Allowing claims together never replaces a ruling or an appeal, and never touches a claim that doesn't build on the examined one. A claim is allowed along with another only if the chart supports allowing it.

Rivals:
- A claim *counts* while it's allowed, and is neither anticipated nor undisclosed. While it counts, it *catches* each rival that covers all of its features.
- On the Class screen, "Rivals caught" is the number of rivals that the student's claims catch. A student's own list gives just the claims that catch each rival, and a claim's chart of the rivals says rightly whether it counts.
- Adding, editing, deleting or revealing rivals changes no claim, ruling or history.

Who can read what:
- Only an exercise's instructor and students can read its claims and their history. Anyone else who asks to read any part of it, even an admin, gets the same refusal whether or not it exists.
- Until the reveal, a student who reads any part of an exercise gets the same answer whatever the rivals are, and whether or not there are any.
- Only its instructor gets the Class screen's figures and addresses, or the code that comes with an exercise's details.
- On a claim's screen, the instructor gets the address of the ruling's examiner, or is told that they've been removed. Nobody else gets a student's address there.

### Where the proofs stop
- They're about what the server saves and returns, and not what the page draws or sends. They take Stet's store and sign-in on trust.
- They'd hold for a server that refused everything. That a fair request is accepted, and saves what was asked, is only tested.
- They go by accounts, and not people. So they don't stop a student from examining their own claim from a second account, and a history shows each account's present name.
- They go by which term a feature is, and not by its name. So renaming a term changes how a claim reads, even under a ruling.
- "Who can read what" covers the requests that read one exercise, which src/privacy.stet lists. It leaves out the replies to changes, how long a reply takes, the list of your own exercises, and the People screen, where any instructor or admin sees every account's address.
- A new function in src/state.stet or src/rules.stet could get around the rules about claims, rulings, reopening and the rivals' secrecy. The compiler holds every other file to them.

## What's checked as it runs
A change that breaks one of these saves nothing:
- The tree has no loops, and an invention, the client's invention or a rival has only terms that are in it.
- A claim builds only on an earlier claim by the same student.
- No term is deleted while a claim has it, and a deleted term's or invention's id isn't used again.
- A student adds at most 5 MB to an exercise's history.

src/rules.stet also checks most of the proved rules again on every change.

## What's only tested
- That each step adds an entry to the history, and what the entry says, apart from its mark. That includes calling a correction one.
- That a claim's older entries are counted, and can all be brought up.
- That the form says which rulings a change will reopen.
- That an examiner is sent the list of claims to allow together, in order, and that a refused ruling allows none of them.
- Editing the tree, the inventions and the rivals, that a copy's rivals are secret, the limits, and a rejection's need for reasons.
- That nothing builds on a withdrawn claim, and which of an invention's features a cell of the chart names.
- Which claims the docket lists, which comes next, the class's other figures, that a claim's screen has its second chart, and which buttons a screen offers.
- That an amendment, a correction, or an instructor's edit or deletion, is refused from an out-of-date screen, and a ruling from one whose chart has an old name in a cell.
- That no other reply tells a student the code, a classmate's address, a removed student's claims or anything of the secret rivals, and that no mutation's reply tells an outsider anything. These tests can't make up arguments for every mutation, and print the ones that they missed.
- That a form isn't saved by Enter in Features, or while a term is only typed there, and that a term's whole name picks that term. src/picking.tests tries drawn keys in every form that has the field, and drawn trees of terms.
- That Escape or a click beside a dialog loses nothing without asking. src/dialogs.tests tries both in each dialog that can be typed in. The compiler only checks that Stet's `Dialog` is always drawn through `FormDialog`, which has to be told when to ask.
- That a reload keeps an examiner's decision, unless the claim or its chart has changed, and keeps the tick unless the list has.
- Accounts and roles, and everything else about the page.

The tests open the page as several people at once, race requests, lose replies and restart the server. src/model_check.tests compares the server with a plain model of the rules, over generated steps and long walks in which two students file, amend, correct, withdraw, rule, allow claims together and appeal, while the instructor reviews, edits the terms, the inventions, the client's invention and the rivals, reveals those, removes students with or without their rulings, and closes the exercise. test/large_class.py runs a class of 60 with the most terms, inventions and claims that are allowed, and test/large_rivals.py times one with a client and 20 rivals. test/old_data.py opens an exercise that was saved before there were either. test/large_ruling.py times one ruling on 40 of the largest claims.

## The code
- share/ compares claims with inventions, for both the server and the page. Start at terms.stet and chart.stet.
- src/ is the server. application.stet is a student's claims, narrower.stet is which of them can be allowed together, catches.stet is which rivals they catch, state.stet is what's saved, rules.stet is what every change obeys, access.stet says who may do what, and privacy.stet proves what the queries hide.
- site/ is the page, which starts in site/src/app.stet.

The page uses Stet's data table, tree view, diff view, combobox, dialogs, menus and toasts, with two exceptions. The claim charts are plain tables, since they need row headers, a footer and a column for each product, and nothing that extra/data_table adds. Terms are moved in a form, and not dragged with extra/tree_view/movable, since a slip would reopen students' rulings.

## Putting it online
Stet's pages are experimental, and `stet doc KNOWN.pages` lists their known bugs.

For a hosting service, run `stet release --verify --target x86_64-linux-gnu` and then `stet deploy docker`, which adds a Dockerfile and out/backup. Ship everything in out/, and give it these settings. `stet doc DEPLOY BACKUPS` has the rest.
- HOST=0.0.0.0 serves other machines, and PORT is 8080 by default. HOSTS lists the names that people call it by, separated by commas, such as notes.example.com or a router's nas.lan or nas.fritz.box. The server refuses any other, apart from an address or a local name such as localhost.
- STET_BEHIND_PROXY=https says that a proxy in front of it handles TLS. With no proxy, as on a local network, set it to `none`. Passwords and cookies then travel unencrypted.
- DATA is the folder that it saves in, which has to be on a disk that lasts. After the first start, set DATA_THERE=1, so that it won't start empty if that disk is missing. Back it up with `out/backup --from FOLDER --to NEW_FOLDER`, and never with cp.
- STET_MEMORY limits its memory, as in 2G. Everything that's saved is held there, and no history is ever removed. Once it's three quarters full, students can't save until you raise it.
- ADMIN_EMAIL and ADMIN_PASSWORD add an admin. Use an address that's yours, since its mail can reset the password. If no admin can sign in, a new address adds another.
- SMTP is the mail relay's HOST:PORT, and SMTP_LOGIN is user:password@HOST if it needs a login. MAIL_FROM is the sender's address, and SITE_URL is where a mail's links lead.
