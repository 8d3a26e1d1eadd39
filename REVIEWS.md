# Reviews

## 2027-01-09, at 0367dcb

I read the server, the shared code and the exercise's screens, and tried the built server by HTTP and in Chromium, with some scenes besides. I tried strangers and authors ruling, four requests to allow the same claims at once, a restart, out-of-date screens, reloads, drafts, one claim edited in two places, removal and rejoining, the invitation's link, odd names in the CSV, the 5 MB limit, and a claim with 500 features against 40 inventions and 20 rivals. I found no wrong chart, ruling or score, and no panic. Both bugs are in the page.

The examples begin with the sample loaded, and these claims of Ann's: 1 lists carrier and storage, 2 adds cup holder to 1, and 3 adds thumbscrew to 2.

### Bugs

**1. Enter on a search that matches no term saves the form without that feature, which can reopen rulings.**
- Input: Bo allows claims 1, 2 and 3. The instructor edits the client's invention, removes cup holder by mistake, and goes to put it back. She types "cupholder" in Features, and presses Enter.
- Right answer: nothing is saved, and she can mend the spelling. Enter is how a term is picked in that field, and with "cup holder" it only adds the term. She was still choosing a feature, and a ruling that's reopened can't be put back.
- What it did: it saved the invention without cup holder, and dropped what she had typed. All three allowances were reopened, and Ann's rivals caught went from 3 to 0.
- Students' forms do the same. Amending the allowed claim 1, Ann removes storage, types "cupholder" and presses Enter, while the field says "No term matches that." That files an amendment that lists only carrier, and reopens claims 1, 2 and 3. In a new claim with a title and saddle, the same keys file a claim of saddle alone, which can never be erased. So does typing "saddle" a second time.

**2. A reload loses the tick and the decision, once any classmate has filed a claim.** This one is small.
- Input: Bo opens claim 1, chooses Allow and ticks "Also allow the claims that build on it". Cy files a claim of her own, which lists saddle. Bo reloads.
- Right answer: Allow is chosen and the box is ticked. NOTES.md says that "a reload keeps a tick", and neither Ann's claims nor the list has changed. In a working class, someone will usually have filed a claim.
- What it did: nothing was chosen, there was no box, and there was no notice. If Bo had typed reasons, that field was emptied too, and a notice quoted them. Without Cy's claim, all three come back.

### For the owner to decide
I saw each of these. Most are as README.md or NOTES.md describes, but could hurt someone.
- **An examiner can allow a feature that they were never shown.** If claim 2 has a ruling, the list under claim 1 offers claim 3, and "cup holder" is nowhere on the screen. The list doesn't say that claim 2 was rejected, either.
- **An author can clear a rejection that the instructor has upheld.** Adding a space to the title clears one as unclear, and isn't counted as an amendment. Amending and amending back clears any other.
- **Renaming a term changes what an allowed claim says.** After "cup holder" is renamed "rocket", claim 2 reads "rocket" and is still allowed, and its history doesn't mention it.
- **Renaming an account changes who the history says acted.** Bo rejects a claim and renames himself Cy, and its history then says that Cy rejected it. The instructor only sees an examiner's address while the ruling stands.
- **Claims written after the reveal score like any other.** Ann reads the rivals, files folding leg and cup holder, has it allowed, and catches 2. Closing the exercise before the reveal prevents that.
- **Rivals typed into an emptied exercise are public at once, if it once had a reveal.** Only those that come from the sample or a copy are secret again.
- **A student whose account has the instructor's role,** as a teaching assistant's might, sees every classmate's address under People, and can disable their accounts. NOTES.md says that no student is shown a classmate's address.
- **A ruling can be refused for a change from before the list was shown.** Bo opens claim 1, and Ann files a claim on claim 3. Only then does he choose Allow, read the new list and tick the box. His first press is refused as out of date, and he has to press again.

## 2027-01-09, second review, at 0f9780e

The code is the same as at the review above, so I looked where that one didn't. In Chromium, against the built server, I tried the dialogs, the picker's search, double clicks, competing drafts, the docket's sorting and filters, a phone's width, filing while offline, a session that ends, an exercise that closes under an open form, and joining and resetting a password over plain HTTP. I also watched a student's network traffic while secret rivals were added. By HTTP, I tried invitations and roles, pasted outlines, invisible titles and reasons, killing the server during writes, a data file cut short, and 60 students following a docket of 2,340 claims. I found no wrong chart, ruling or score, no panic, and nothing saved that was then lost. Both bugs are in the page.

The examples begin with the sample loaded, and Ann's claim 1, which lists carrier and storage.

### Bugs

**1. One click beside a dialog erases an appeal, an outline of terms or a brief, with no warning.**
- Input: Bo rejects claim 1 as unclear. Ann presses Appeal, and writes 1,800 characters. She then clicks once on the chart, which shows beside the dialog.
- Right answer: she still has her text, or is asked first. She didn't press Cancel. After the same click a half-written invention is kept, and after a reload this same appeal is quoted back to her.
- What it did: the dialog closed, with no question and no notice. Pressing Appeal again gave an empty field, and a reload brought nothing back.
- The instructor's dialogs do the same. I lost a 50-line outline in "Add terms", a brief in "New exercise" and in "Edit the title and brief", and the reasons in "Reopen the ruling".

**2. The picker says that no term matches, if a space comes before or after the term's name.** This one is small.
- Input: in Features, Ann types "cup holder" and then a space. A phone's keyboard usually adds one when a suggested word is tapped.
- Right answer: cup holder is offered, as it is without the space. It's in the tree, and she can't see the difference.
- What it did: it offered nothing, and said "No term matches that." So a correct spelling can set off the first review's bug 1. With a title and saddle already in the form, Enter then filed a claim of saddle alone.

### For the owner to decide
I saw each of these. None breaks a rule in README.md or NOTES.md, but each could hurt someone.
- **An examiner who has been overruled can make the same ruling again at once.** Bo rejects claim 1 as unclear, Ann appeals, and the instructor reopens it. "Examine the next claim" leads Bo back to it, and he rejects it again. The chart always supports "unclear", so neither ruling is marked, and the instructor's "To review" doesn't list it unless Ann appeals each time.
- **Typing a term's whole name and pressing Enter can pick another term.** The instructor adds the terms "strap", "table" and "adjustable arm". Typing "strap" then picks shoulder strap, and "table" picks adjustable arm. Enter takes the first in the list, which the exact match may not be, and only the list and the new chip show it.
- **A half-written secret rival stays on a shared computer.** The instructor begins one, closes the dialog with Escape, and signs out. Ann signs in on that browser. The page doesn't show it to her, but its name and its features' ids are in the browser's local storage, unencrypted.
- **An exercise goes on with nobody in charge once its instructor's account is disabled.** The code still lets people join and file claims. An admin can't close it or get its figures.
