# Reviews

## 2027-01-08, at 4242ebc

### What was tried
- **On the built server:** a stranger and each role asking for someone else's path, a repeated call, odd text, routes, page numbers and joining addresses, 150 paths raced by two advisers and their owner, 230 overlapping saves, and `kill -9`. With the largest guide in 300 editions, the ranking took 85 ms, and each screen tried opened in Chromium within half a second.
- **In scenes:** a path 12 questions deep across a restart, stale screens, a lost reply, reloading while typing, a shared browser, odd links, a 400-day-old invitation, and the adviser's search. A click that lands just as "Stop sharing" turns into "Share it", or "Set it aside" into "Bring it back", is dropped.

None of that gave a wrong count, a panic, lost saved data or a look at someone else's path. These four bugs are small.

### Bugs, worst first
Each starts from the example guide, published.

**1. A search or a filter throws away the situations picked for a trial.**
- *Input:* "A hotel" (Expenses), "B lamp" (Facilities) and "C mouse" (Purchasing) are shared. Under Start a trial, tick the first two. Search for "mouse", or filter Needed by Purchasing. Tick "C mouse", and press Start the trial.
- *Right:* a trial of all three, as there is if the table is sorted instead. Searching is how an editor finds situations in a long list, and none can be added once a trial has started.
- *Seen:* Trial 1 opens with "C mouse" alone. The only sign beforehand is "1 of 1 selected". Clearing the search first unticks that one too.

**2. The review before publishing shows nothing when two branches have been swapped.**
- *Input:* in the editor, at "Is it personal?", move "Yes" below "No", retype the two as "Yes" and "No", and save. Press Review and publish.
- *Right:* it says that Employee Relations and HR Services move, as it does for other moves. Editors share the draft, so whoever publishes relies on this list.
- *Seen:* the draft now has Yes → HR Services and No → Employee Relations, but the dialog has only "Publish edition 2?", Cancel and Publish.

**3. A direction mark that doesn't show restarts a count.**
- *Input:* someone saves Payroll, and Expenses is recorded. An editor pastes the same words over "Is it about getting paid?", with U+200E after them, or between U+202A and U+202C, and publishes.
- *Right:* the count goes on. NOTES.md says that a change which doesn't show isn't rewording, and these don't show in English text. They're already ignored in a service's name.
- *Seen:* the question loses first place, and reads "Wording 2" and "No outcomes yet". The dialog does warn of a fresh count, and the old one is kept.

**4. Ties in the ranking aren't in alphabetical order.**
- *Input:* record the missing services Zoo, École, Archive and Fleet for one person. Also publish the first question with "eLearning, equipment or access" as its first answer, and record Facilities for a path to Purchasing and for one to Payroll.
- *Right:* Archive, École, Fleet, Zoo, and the wrong turn at "eLearning…" before the one at "Money". NOTES.md says that these ties are alphabetical.
- *Seen:* Archive, Fleet, Zoo, École. "Money" comes first, so it's the one turn that the ranked list shows.

### For the owner to decide
README.md or NOTES.md names each of these gaps. Each was tried, and could hurt someone.
- **An editor can tell that a path was set aside,** though rule 20 says that they aren't told. Two people share situations under the missing service Legal, and one of the paths is set aside. The ranking then reads "Needed by 1 person" above both situations.
- **A wrong result can't be set aside,** though the ticket has no such exception. So an outcome that was invented to clear a path still skews the ranking. The refusal doesn't protect an old count either: correcting the result to right and then setting it aside took an old wording from 1 of 1 to 0 of 0.
- **An editor can learn one person's answer.** When only that person uses an old edition, as by a link sent to them alone, its wording reports 1 person who answered "Yes" to "Is it personal?" but needed "No". The form warns only of small counts.
- **An admin can read everyone's paths,** by inviting a second address of their own as an adviser. That account opened an employee's path at once.
