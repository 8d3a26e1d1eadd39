# Reviews

## 2027-01-09, at 0367dcb

I read the server, the shared code and the exercise's screens, and tried the built server by HTTP and in Chromium, with some scenes besides. I tried strangers and authors ruling, four requests to allow the same claims at once, a restart, out-of-date screens, reloads, drafts, one claim edited in two places, removal and rejoining, the invitation's link, odd names in the CSV, the 5 MB limit, and a claim with 500 features against 40 inventions and 20 rivals. I found no wrong chart, ruling or score, and no panic. Both bugs are in the page.

The examples begin with the sample loaded, and these claims of Ann's: 1 lists carrier and storage, 2 adds cup holder to 1, and 3 adds thumbscrew to 2.

### Bugs

**1. Enter on a search that matches no term saves the form without that feature, which can reopen rulings.**
- Input: Bo allows claims 1, 2 and 3. The instructor edits the client's invention, removes cup holder by mistake, and goes to put it back. She types "cupholder" in Features, and presses Enter.
- Right answer: nothing is saved, and she can mend the spelling. Enter is how a term is picked in that field, and with "cup holder" it only adds the term. She was still choosing a feature, and a ruling that's reopened can't be put back.
- What it did: it saved the invention without cup holder, and dropped what she had typed. All three allowances were reopened, and Ann's rivals caught went from 3 to 0.
- Students' forms do the same. Amending the allowed claim 1, Ann removes storage, types "cupholder" and presses Enter, while the field says "No term matches that." That files an amendment that lists only carrier, and reopens claims 1, 2 and 3. In a new claim with a title and saddle, the same keys file a claim of saddle alone, which can never be erased. So does typing "saddle" a second time.

**2. A reload loses the tick and the decision, once any classmate has filed a claim.** This one is small.
- Input: Bo opens claim 1, chooses Allow and ticks "Also allow the claims that build on it". Cy files a claim of her own, which lists saddle. Bo reloads.
- Right answer: Allow is chosen and the box is ticked. NOTES.md says that "a reload keeps a tick", and neither Ann's claims nor the list has changed. In a working class, someone will usually have filed a claim.
- What it did: nothing was chosen, there was no box, and there was no notice. If Bo had typed reasons, that field was emptied too, and a notice quoted them. Without Cy's claim, all three come back.

### For the owner to decide
I saw each of these. Most are as README.md or NOTES.md describes, but could hurt someone.
- **An examiner can allow a feature that they were never shown.** If claim 2 has a ruling, the list under claim 1 offers claim 3, and "cup holder" is nowhere on the screen. The list doesn't say that claim 2 was rejected, either.
- **An author can clear a rejection that the instructor has upheld.** Adding a space to the title clears one as unclear, and isn't counted as an amendment. Amending and amending back clears any other.
- **Renaming a term changes what an allowed claim says.** After "cup holder" is renamed "rocket", claim 2 reads "rocket" and is still allowed, and its history doesn't mention it.
- **Renaming an account changes who the history says acted.** Bo rejects a claim and renames himself Cy, and its history then says that Cy rejected it. The instructor only sees an examiner's address while the ruling stands.
- **Claims written after the reveal score like any other.** Ann reads the rivals, files folding leg and cup holder, has it allowed, and catches 2. Closing the exercise before the reveal prevents that.
- **Rivals typed into an emptied exercise are public at once, if it once had a reveal.** Only those that come from the sample or a copy are secret again.
- **A student whose account has the instructor's role,** as a teaching assistant's might, sees every classmate's address under People, and can disable their accounts. NOTES.md says that no student is shown a classmate's address.
- **A ruling can be refused for a change from before the list was shown.** Bo opens claim 1, and Ann files a claim on claim 3. Only then does he choose Allow, read the new list and tick the box. His first press is refused as out of date, and he has to press again.
