# Novelty

Novelty is a web app in which a class learns how patents are examined. Students write claims, see each one compared with earlier inventions, and allow or reject their classmates' claims.

## How an exercise works
The instructor sets up a tree of *terms*, in which a screw is a kind of fastener, and describes some earlier inventions with them. Each *feature* of an invention is one term. A specific feature *covers* a general one, so a stool that has a screw has a fastener. The reverse never holds.

A *claim* is a list of features that a student wants a patent on, such as "seat, folding leg and cup holder". It can build on one of their earlier claims, and then it includes that claim's features too. A product *falls within* a claim if it covers every feature that the claim includes.

Each claim's *chart* shows which of its features each earlier invention has. The claim is *anticipated* if one of them falls within it. The instructor can also describe a client's invention, and a claim is *undisclosed* if that doesn't fall within it.

A classmate then examines the claim. They allow it, or reject it as anticipated, as obvious from two inventions, as unclear or as undisclosed. The chart *supports* allowing a claim that's neither anticipated nor undisclosed. It supports a rejection as anticipated or obvious if the cited inventions have every feature between them, one as undisclosed if the claim is, and one as unclear always. An examiner may rule against the chart, but the ruling is marked.

The author can appeal each rejection once, to the instructor, or change the claim. A change to the features that it includes is an *amendment*, which sends it and the claims that build on it back to be examined. Any other change is a *correction*. Every step stays in the claim's history.

The instructor can keep some rival products secret until the end. A student scores for each rival that falls within an allowed claim of theirs, if the chart supports allowing it. So piling on features doesn't pay.

## Trying it
You need Stet, and Node 22.15 or later. Start the server from this folder:

    ADMIN_EMAIL=ida@example.com ADMIN_PASSWORD=stools-for-class stet run

When it prints `ready 8080`, open http://127.0.0.1:8080. You'll play three people, so use three browsers or browser profiles. The server saves in data/, and prints its mail in the terminal in place of sending it.

1. As the instructor, sign in as ida@example.com with the password stools-for-class. Press **New exercise**, give it the title "Stools", and press **Create**. Press **Load the sample**, and note the code that students join with.
2. As Ann, press **Create an account**. Enter ann@example.com, the name Ann and the same password, and press **Join**. Enter the code that the terminal prints under "Your code to join", and press **Join** again. Then enter the exercise's code, and press **Join**. Do the same as Bo, with bo@example.com.
3. As Ann, press **Write a claim**, and give it the title "Folding stool". In Features, pick "seat" and "folding leg". The form warns that the Camp stool and the Angler's stool each already have every feature. Press **File the claim** anyway.
4. As Bo, press **Examine the next claim**. Choose **Reject as anticipated**, cite the Camp stool, give the reason "A canvas sling is a seat.", and press **Issue the ruling**.
5. Ann's screen now says "Rejected as anticipated by Camp stool". Press **Amend**, and pick "cup holder", which no earlier invention has. Press **File the amendment**.
6. Bo's screen offers the claim again. Choose **Allow**, and press **Issue the ruling**. The claim is allowed, and its history has all four steps.
7. As the instructor, open **Rivals**, press **Reveal the rivals**, and confirm. Ann's Rivals screen then says "You've caught 2 of 5 rivals."

That first account is an admin. An admin makes other instructors under People, and can demote or disable any other admin.

## What an instructor should know
**The program can't know that two addresses are one person.** Anyone who has the code can join at once, under any name, so a student could examine their own claims from a second account such as ann+2@example.com. Each account also gets its own 5 MB of history, so dozens could fill a small server. Check the addresses on the Class screen once the class has joined, and then replace the code, under Settings. On a claim's ruling you see its examiner's address, and when you remove an account you can reopen its rulings.

**Claims written after the reveal still score,** though their authors have seen the rivals. To prevent that, close the exercise first, under Settings.

**An examiner who has been overruled can make the same ruling again.** When you reopen a ruling, any classmate may take the claim, including the one who ruled before.

**A student whose account has the instructor's role sees every address,** under People, and can disable students' accounts. So give a teaching assistant a separate account if they also take the class.

**An exercise stays open when its instructor's account is disabled.** People can still join it and file claims, and not even an admin can close it. So have the instructor close it first.

## What's proved
`stet prove` checks these rules of the server, for every input.

- **The charts are right.** A claim includes its own features and those of the claims that it builds on, and no others. Its chart has a tick just where a product covers a feature. Its screen and the docket say rightly whether it's anticipated or undisclosed, and whether the chart supports its ruling.
- **No ruling outlasts a change to the features that it was about.** An amendment reopens the rulings on that claim and on those that build on it, and every other claim keeps its ruling and its features. A correction reopens nothing but its own claim's rejection as unclear.
- **The instructor's changes reopen just the right rulings.** A change to the terms or the inventions reopens those that the chart has stopped supporting, those that cite a deleted invention, and rejections as undisclosed once there's no client's invention. Removing an examiner reopens their rulings if that's asked for, and no others. A change to the rivals reopens none.
- **People act only in their own role.** Only its author changes or appeals a claim, and only a classmate rules on it, in their own name. Only the instructor changes the exercise's settings, terms, inventions and rivals, removes a student or dismisses an appeal.
- **Nobody decides from an out-of-date screen.** A ruling, an appeal or a review is refused if the claim, its chart or the name of one of its features isn't as the screen showed it.
- **Allowing claims together does no harm.** An examiner who allows a claim is offered just the waiting claims that build on it and that the chart supports allowing. If they accept, those get the same ruling, and no other claim changes.
- **The scores are right.** The Class screen's "Rivals caught", and a student's own list, count just the rivals that their claims catch.
- **The record lasts.** No claim is erased, no entry in a history is edited or removed, and a withdrawn claim never comes back. While a rejection stands, its one appeal isn't erased or reworded. A closed exercise's terms, inventions, rivals, claims and rulings don't change.
- **Reading an exercise gives no secret away.** An outsider, even an admin, gets the same refusal whether or not it exists. Until the reveal, a student gets the same answers whatever the rivals are. Only the instructor gets the Class screen, the code in the exercise's details, and an examiner's address on a claim's screen.

The proofs have limits. They're about what the server saves and returns, and not about what the page draws or sends, and they take Stet's store and sign-in on trust. They'd also hold for a server that refused everything. They go by accounts and not people, and by which term a feature is and not its name, so renaming an account or a term changes how an old ruling reads. Those about secrets cover only the requests that read one exercise, which src/privacy.stet lists, and not how long a reply takes. And a new function in src/state.stet or src/rules.stet could get around the rules that the compiler holds every other file to.

A few more rules are checked on every change, which saves nothing if it breaks one. The tree has no loops, no invention, rival or claim has a term that isn't in it, and a deleted term's or invention's id isn't used again. A claim builds only on an earlier one by the same student, and a student adds at most 5 MB to an exercise's history.

## What's only tested
Everything else is only tested. That includes:
- A fair request is accepted, and saves what was asked.
- Each step adds the right entry to the history, the docket lists the right claims, and the class's other figures are right.
- The limits hold, joining takes the right code, a rejection needs reasons, and an amendment or an instructor's edit is refused from an out-of-date screen.
- No other reply tells a student the code, a classmate's address or anything of the secret rivals. These tests can't make up arguments for every request, and print the ones that they missed.
- Accounts work, and so does all of the page, with its drafts, its dialogs and the example above.

`stet test --scripts` runs the tests, which need Chromium and Python 3. They open the page as several people at once, race requests, lose replies and restart the server. src/model_check.tests compares the server with a plain model of the rules, over generated steps. The scripts in test/ run the largest exercise that the limits allow, and open data that an earlier version saved.

## The code
SPEC.md is the brief, NOTES.md has the rules in more detail, and AGENTS.md says what to keep in mind when you change the code.

- share/ compares claims with inventions, for both the server and the page. Start at terms.stet and chart.stet.
- src/ is the server. Start at application.stet, which is one student's claims, and state.stet, which is what's saved. rules.stet has what every change obeys, and access.stet says who may do what.
- site/ is the page, which starts in site/src/app.stet.

The page uses Stet's data table, tree view, diff view, combobox, dialogs, menus and toasts, with two exceptions. The claim charts are plain tables, since they need row headers, a footer and a column for each product, and nothing that extra/data_table adds. Terms are moved in a form, and not dragged with extra/tree_view/movable, since a slip would reopen students' rulings.

## Putting it online
Stet's pages are experimental, and `stet doc KNOWN.pages` lists their known bugs.

For a hosting service, run `stet release --verify --target x86_64-linux-gnu` and then `stet deploy docker`, which adds a Dockerfile and out/backup. Ship everything in out/, and give it these settings. `stet doc DEPLOY BACKUPS` has the rest.
- HOST=0.0.0.0 serves other machines, and PORT is 8080 by default. HOSTS lists the names that people call it by, separated by commas, such as notes.example.com or a router's nas.lan or nas.fritz.box. The server refuses any other, apart from an address or a local name such as localhost.
- STET_BEHIND_PROXY=https says that a proxy in front of it handles TLS. With no proxy, as on a local network, set it to `none`. Passwords and cookies then travel unencrypted.
- DATA is the folder that it saves in, which has to be on a disk that lasts. After the first start, set DATA_THERE=1, so that it won't start empty if that disk is missing. Back it up with `out/backup --from FOLDER --to NEW_FOLDER`, and never with cp.
- STET_MEMORY limits its memory, as in 2G. Everything that's saved is held there, and no history is ever removed. Once it's three quarters full, students can't save until you raise it.
- ADMIN_EMAIL and ADMIN_PASSWORD add an admin. Use an address that's yours, since its mail can reset the password. If no admin can sign in, a new address adds another.
- SMTP is the mail relay's HOST:PORT, and SMTP_LOGIN is user:password@HOST if it needs a login. MAIL_FROM is the sender's address, and SITE_URL is where a mail's links lead.
