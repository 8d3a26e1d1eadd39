# Notes

## Open questions about the spec
- **Is an examiner bound by the chart?** The spec has the app show the chart and a classmate decide. So an examiner may rule against the chart. They're warned first, and the ruling is marked for everyone to see.
- **May one earlier feature cover two claimed ones?** Here it may. An invention with a screw covers a claim that lists both "fastener" and "screw", which is how a claim narrows the one that it builds on.
- **What if the instructor changes the terms or the inventions after a ruling?** The spec only speaks of amendments. Here such a change reopens each ruling that the chart supported until then and no longer does, and each rejection that cites a deleted invention.
- **Who examines which claim?** Nobody is assigned. Any classmate may take a waiting claim, and the first ruling stands.

## Rules that must always hold
From the spec:
- A claim includes every feature of the claims that it builds on, however far back, and no others but its own.
- A claim builds only on an earlier claim by the same student.
- A specific earlier feature covers a general claimed one. A general one never covers a specific one.
- A claim is called anticipated only if one invention, by itself, has every feature.
- Nobody rules on their own claim.
- An amendment reopens the ruling on that claim and on every claim that builds on it, and no other.

Who may see and do what:
- **A visitor** can sign in or create an account, and sees nothing else.
- **A student** joins an exercise with its code. There they see the terms, the inventions and everyone's claims, rulings and history. They write, amend and withdraw their own claims, rule on their classmates', and appeal a rejection of their own.
- **An instructor** creates exercises. In their own, they alone change the terms and the inventions, see the code and the class's progress, remove students, decide appeals, reopen rulings and close the exercise. They don't write claims or rule there. They can also list, invite and disable students' accounts.
- **An admin** is an instructor who also gives out roles.
- Nobody outside an exercise sees anything in it, not even an admin.
- Only its author changes what a claim says.
- Nobody rules on a claim that has changed since they read it.
- A claim's history is never edited or removed.
- Once an exercise is closed, its terms, inventions, claims and rulings don't change.
- No term is a kind of itself, and no claim or invention uses a term that isn't in the tree.
