# Novelty

A classroom patent office. An instructor sets up a tree of terms and describes earlier inventions with them. Students write claims that build on one another, see each one charted against those inventions, and allow or reject their classmates' claims. An author can amend a claim or appeal its rejection, and every step stays in the claim's history.

SPEC.md is the brief, and NOTES.md has the rules and the questions that it left open.

## Starting it
    ADMIN_EMAIL=you@example.com ADMIN_PASSWORD=… stet run --watch

Open http://127.0.0.1:8081 and sign in. Create an exercise, press "Load the sample", and give the code to your students. They create their own accounts, with a code that's mailed to them, which `stet run` prints instead. An admin makes other instructors under People, and can demote or disable any other admin.

It needs Node 22.15 or later. `stet prove` checks the proofs, and `stet test --scripts` runs the tests, which need Chromium and Python 3 too.

## What's proved
About the comparison, for any tree, inventions and claims:
- An earlier feature covers a claimed one just when it's the same term or a kind of it, however far down. The reverse never holds. That the tree has no loops is checked on every change.
- A claim includes the features of every claim that it builds on, and no others but its own.
- A claim is found to be anticipated just when one invention covers all of those. Adding features never turns a new claim into an anticipated one.
- An amendment sends the claim and all that build on it back to wait for a ruling, unless they're withdrawn. Every other claim keeps its ruling and its features.

About every mutation, including any that's added later:
- No account rules on its own claim, or in another's name.
- No ruling outlasts an amendment of its claim, or of one that it builds on.
- Only its author writes, amends or withdraws a claim.
- Only an exercise's instructor changes its settings, terms and inventions, or removes a student. Nobody enrolls anyone but themselves.
- A closed exercise's terms, inventions, claims and rulings don't change.
- No entry in a claim's history is edited or removed. That each step adds one is only tested.

Only an exercise's instructor and students can get the key that opens its saved claims and history. That each request asks as its real caller, and that no reply shows them to anyone else, is only tested.

## What's only tested
- The rest of src/rules.stet, which the server also checks on every change.
- That a fair request is accepted, and that one from an out-of-date screen is refused.
- Whether the chart supports a ruling, and which rulings an instructor's change reopens.
- Editing the tree, appeals, the docket and the class's figures.
- That each screen gives the comparison the right claim's features and shows its answer, and everything else about the page.

The tests open the page as several people at once, lose replies, restart the server, and compare it with a plain model. test/large_class.py runs a class of 60 with the most terms, inventions and claims that are allowed.

## The code
- share/ compares claims with inventions, for both the server and the page. Start at terms.stet and chart.stet.
- src/ is the server. application.stet is a student's claims, state.stet is what's saved, rules.stet is what every change obeys, and access.stet says who may do what.
- site/ is the page, which starts in site/src/app.stet.

The page uses Stet's data table, tree view, diff view, combobox, dialogs, menus and toasts, with two exceptions. The claim chart is a plain table, since it needs row headers, a footer and a column for each invention, and nothing that extra/data_table adds. Terms are moved in a form, and not dragged with extra/tree_view/movable, since a slip would reopen students' rulings.

## Putting it online
Stet's pages are experimental, and `stet doc KNOWN.pages` lists their known bugs.

For a hosting service, run `stet release --verify --target x86_64-linux-gnu` and then `stet deploy docker`, which adds a Dockerfile and out/backup. Ship everything in out/, and give it these settings. `stet doc DEPLOY BACKUPS` has the rest.
- HOST=0.0.0.0 serves other machines, and PORT is 8080 by default. HOSTS lists the names that people call it by, separated by commas, such as notes.example.com or a router's nas.lan or nas.fritz.box. The server refuses any other, apart from an address or a local name such as localhost.
- STET_BEHIND_PROXY=https says that a proxy in front of it handles TLS. With no proxy, as on a local network, set it to `none`. Passwords and cookies then travel unencrypted.
- DATA is the folder that it saves in, which has to be on a disk that lasts. After the first start, set DATA_THERE=1, so that it won't start empty if that disk is missing. Back it up with `out/backup --from FOLDER --to NEW_FOLDER`, and never with cp.
- ADMIN_EMAIL and ADMIN_PASSWORD add an admin. Use an address that's yours, since its mail can reset the password. If no admin can sign in, a new address adds another.
- SMTP is the mail relay's HOST:PORT, and SMTP_LOGIN is user:password@HOST if it needs a login. MAIL_FROM is the sender's address, and SITE_URL is where a mail's links lead.
