# Reviews

## 2027-01-08, at 4242ebc

### What was tried
- **On the built server:** a stranger and each role asking for someone else's path, a repeated call, odd text, routes, page numbers and joining addresses, 150 paths raced by two advisers and their owner, 230 overlapping saves, and `kill -9`. With the largest guide in 300 editions, the ranking took 85 ms, and each screen tried opened in Chromium within half a second.
- **In scenes:** a path 12 questions deep across a restart, stale screens, a lost reply, reloading while typing, a shared browser, odd links, a 400-day-old invitation, and the adviser's search. A click that lands just as "Stop sharing" turns into "Share it", or "Set it aside" into "Bring it back", is dropped.

None of that gave a wrong count, a panic, lost saved data or a look at someone else's path. These four bugs are small.

### Bugs, worst first
Each starts from the example guide, published.

**1. A search or a filter throws away the situations picked for a trial.**
- *Input:* "A hotel" (Expenses), "B lamp" (Facilities) and "C mouse" (Purchasing) are shared. Under Start a trial, tick the first two. Search for "mouse", or filter Needed by Purchasing. Tick "C mouse", and press Start the trial.
- *Right:* a trial of all three, as there is if the table is sorted instead. Searching is how an editor finds situations in a long list, and none can be added once a trial has started.
- *Seen:* Trial 1 opens with "C mouse" alone. The only sign beforehand is "1 of 1 selected". Clearing the search first unticks that one too.

**2. The review before publishing shows nothing when two branches have been swapped.**
- *Input:* in the editor, at "Is it personal?", move "Yes" below "No", retype the two as "Yes" and "No", and save. Press Review and publish.
- *Right:* it says that Employee Relations and HR Services move, as it does for other moves. Editors share the draft, so whoever publishes relies on this list.
- *Seen:* the draft now has Yes → HR Services and No → Employee Relations, but the dialog has only "Publish edition 2?", Cancel and Publish.

**3. A direction mark that doesn't show restarts a count.**
- *Input:* someone saves Payroll, and Expenses is recorded. An editor pastes the same words over "Is it about getting paid?", with U+200E after them, or between U+202A and U+202C, and publishes.
- *Right:* the count goes on. NOTES.md says that a change which doesn't show isn't rewording, and these don't show in English text. They're already ignored in a service's name.
- *Seen:* the question loses first place, and reads "Wording 2" and "No outcomes yet". The dialog does warn of a fresh count, and the old one is kept.

**4. Ties in the ranking aren't in alphabetical order.**
- *Input:* record the missing services Zoo, École, Archive and Fleet for one person. Also publish the first question with "eLearning, equipment or access" as its first answer, and record Facilities for a path to Purchasing and for one to Payroll.
- *Right:* Archive, École, Fleet, Zoo, and the wrong turn at "eLearning…" before the one at "Money". NOTES.md says that these ties are alphabetical.
- *Seen:* Archive, Fleet, Zoo, École. "Money" comes first, so it's the one turn that the ranked list shows.

### For the owner to decide
README.md or NOTES.md names each of these gaps. Each was tried, and could hurt someone.
- **An editor can tell that a path was set aside,** though rule 20 says that they aren't told. Two people share situations under the missing service Legal, and one of the paths is set aside. The ranking then reads "Needed by 1 person" above both situations.
- **A wrong result can't be set aside,** though the ticket has no such exception. So an outcome that was invented to clear a path still skews the ranking. The refusal doesn't protect an old count either: correcting the result to right and then setting it aside took an old wording from 1 of 1 to 0 of 0.
- **An editor can learn one person's answer.** When only that person uses an old edition, as by a link sent to them alone, its wording reports 1 person who answered "Yes" to "Is it personal?" but needed "No". The form warns only of small counts.
- **An admin can read everyone's paths,** by inviting a second address of their own as an adviser. That account opened an employee's path at once.

## 2027-01-08, a second look, at b352e3b

### What was tried
All of this was on the built server, and is what the review above left out.
- **Running it:** data saved by the builds at 4ef378b and df7a437, going back to those builds, two servers on one folder, DATA_THERE, ADMIN_EMAIL set to a disabled, invited or existing account, and each store file cut short, altered or removed. A journal that's cut short loses its end, and the log says so. Backups and `stet deploy` weren't tried.
- **Mail:** a relay that refuses, defers or hangs on some addresses among good ones, several forms of SITE_URL, addresses that aren't ASCII, and joining with an address that has been invited.
- **Chromium, by mouse and keyboard:** double clicks, dragging answers, the service picker, picking a trial's situations across pages, and a withdrawal, a colleague's change or a lost role while a form is open.
- **A long history:** with 30,000 outcomes and 6,000 shared situations, the ranking took 0.1 s, the slowest search 0.4 s, and a restart 0.5 s.

None of that gave a wrong count, a panic or a look at someone else's path. The code hasn't changed since bugs 1 to 4 were found, so these are numbered after them.

### Bugs, worst first
**5. An adviser who agrees with a colleague's outcome deletes its situation, and its tries.**
- *Input:* with the example guide published, Ann saves Payroll, and the adviser Ada leaves that path open. Al records Expenses, with a reply and the situation "I paid for a hotel." Ann shares it, Bo tries it in a trial, and the trial is closed. Ada chooses Expenses too, types nothing else, and presses Record outcome. She's told to check it and try again, and presses again.
- *Right:* the situation stays, or she's told that it will be removed. The form says that changing its words or the needed service ends the sharing, and she has touched neither. It does warn before a right result removes one.
- *Seen:* Al's situation is shown above her form, and his reply has been filled into it, but its Situation field stays empty. The second press keeps his reply and deletes the situation. The closed trial goes from 1 situation and 1 try to none, for good.

**6. An account at a domain such as müller.de can't sign in from Chromium.**
- *Input:* start with ADMIN_EMAIL=boss@müller.de, and type that address and its password into the sign-in form. Then try "Forgot your password?".
- *Right:* they're signed in. NOTES.md says that müller.de and xn--mller-kva.de, which is what Chromium sends, are the same domain.
- *Seen:* "Those details don't match an account", and no reset link is mailed, so the only admin is locked out. Restarting with ADMIN_EMAIL=boss@xn--mller-kva.de gets round it. The two spellings are separate accounts elsewhere too: with müller.de in JOIN_DOMAINS, and by direct calls, a disabled jo@müller.de joined again as jo@xn--mller-kva.de.

### For the owner to decide
README.md or NOTES.md allows each of the first three. Each was tried, and could hurt someone.
- **Disabling doesn't keep out someone who still has their mailbox,** if it takes addresses with a plus. A disabled ann@example.com joined again as ann+2@example.com, and was offered her own situations in the open trial.
- **Renaming a service shuts its situations out of new trials.** After Expenses became "Travel and Expenses", starting one was refused with "No answer in the draft leads to Expenses". The review before publishing doesn't warn of that.
- **A removed admin can come back by an old invitation.** One who invited their home address as an admin, on the build at 4ef378b, was disabled after the upgrade. No invitation was reported as withdrawn, and the link still made an admin. This only affects invitations from before the app saved their senders.
- **A long answer hides where it leads in the editor's tree.** With answers of about 60 characters, on a screen 1280 wide, rows from the sixth level down show no question or service. Selecting the row still shows it.
