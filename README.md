# Where the Questions Misled

A branching guide to the right office service, which learns which of its questions sends people the wrong way. Editors build a tree of questions and publish it. Employees answer their way to a service and save the result. Advisers record which service each person really needed. The app blames each wrong result on the question where the two paths parted, and ranks the questions by how many people they misled.

An adviser can *set aside* a path that shouldn't count, such as a duplicate, and bring it back later.

An adviser can also write the *situation* that someone came about, which editors read if that person shares it. Under Trials, editors have employees try a copy of the draft on shared situations, to see which of its questions mislead before they publish it.

    ADMIN_EMAIL=you@example.com ADMIN_PASSWORD=… stet run --watch

Open http://127.0.0.1:8081 and sign in. Under Editor, write a guide or start from the example, and publish it. Under People, invite an adviser, since an admin can't record outcomes. `stet run` prints the mail that it would send. That and the tests need Node 22.15 or later.

NOTES.md has the rules. To check them, run `stet prove` and `stet test --scripts`.

## What's proved, and what's only tested
| Rule | Proved | Only tested |
|-|-|-|
| Each wrong result is blamed on exactly one question | In any tree, two different paths to services give one question, which both reach by the same answers and leave by different ones. No result counts against two questions, and a right one or a missing service counts against none | |
| The figures are right | Every outcome is read, unless its path is set aside. A wording's count has just the people who read those words and were misled there, each once, and likewise for those who reached it and for each wrong turn. The server sends those counts, and the totals of right, wrong and missing results | The list of missing services, the order of wrong turns, and each wording's date |
| Rewording starts a fresh count and keeps the old one | A count starts just when an edition has a question that's new or has new words, and a question's report has all of its counts. Each edit keeps the id and words of every question that it isn't meant to reword or remove, and new words go under the old id. No mutation changes an edition, or removes an outcome or its path | That an edit lands on the place that the editor chose and loses no service, that a change which doesn't show is dropped, and that a new question doesn't get a removed one's id |
| Questions are ranked by people misled | Each question that was ever published is listed once, as current or as removed. Higher counts come first, and then higher rates. A rank is one more than the number of questions in that list that misled more people | That the remaining ties go in the guide's order |
| Each branch ends at a different service | For every mutation. In an edition, no answer leads nowhere, and no two routes end at the same name or reach questions with the same id. Editions are numbered from 1 with no hole, and only editors and admins change the guide | Which spellings count as the same name, the limit of 200 questions, and that a good draft is accepted |
| Only advisers record outcomes | For every mutation. The need that's saved is the one that they gave. It's a service in the edition that the person saw, or else a name that no branch of that edition ends at | That an adviser's outcome is accepted |
| Nobody forges or edits a path | For every mutation. A path is accepted just when it leads to a service and its owner has under 200 waiting, and its route, edition and note are saved as given. It's sent back with the guide of that edition. Its owner can withdraw it until it has an outcome, and neither saving nor withdrawing touches another path | Counting those that are waiting, which leaves out any that are set aside |
| Only advisers set a path aside or bring it back | For every mutation, as is that no wrong result is set aside, and that recording an outcome or withdrawing the path ends the setting aside. An adviser who has the path's latest revision can set it aside unless it's already aside or has a wrong result, and can bring it back if it's aside. With any other revision, both are refused. The reason is saved as given. Both raise the revision, and change no path, outcome or situation. Anyone else's refusal doesn't depend on the path | That the page is sent that revision, which tab lists a path, in what order, and Review's count. That no other reply tells an outsider that a path was set aside, or why |
| Employees see only their own paths | A path opens for just its owner and the advisers, and my list has only mine. For anyone else, the reply to opening or withdrawing a path doesn't depend on that path, its outcome or its being set aside, or on whether it exists. The ranking refuses employees. Only advisers can list everyone's paths. The compiler checks that there's no other way inside a path, but for recording an outcome, setting a path aside or bringing it back, an owner's own situations, the ranking, the shared situations and the store's rules | That my list misses none of mine, and that no other reply tells an employee anything. That editors can't tell who was misled, who advised, what was written or corrected and isn't shared, or what's waiting or was withdrawn |
| A situation is only shown to others while its owner shares those words | For every mutation, only advisers write or remove one, only its owner shares or declines it, and a change to its words or its needed service asks again. An answer is about the words that its owner saw. Each situation in the ranking, in a trial or on offer for one is being shared, in those exact words. Trying to answer for someone else tells nothing of their path | That no reply says whose a situation is, or who made a try. That a shared one is shown, under the right heading and in order, and the count of those that await an answer |
| Trials and sharing change no real figure | Sharing, declining, starting a trial, closing one and making a try each leave the editions, paths, outcomes and what's set aside as they were. The counts, ranks and totals come from those alone | |
| Each wrong try is blamed on exactly one question | A trial counts each of its tries once, in its own copy and by the ranking's rules for blame, people and ranks. Each situation's correct path leads to the service of that name in the copy, and its score is its right tries out of all its tries | That every situation still in it is listed, the order of ties and wrong turns, and the totals in the list of trials |
| Employees see just the open trial's copy | For every mutation, only editors and admins start or close a trial. It only opens as it starts, when no other is open, and its copy is fit to publish and never changes. That copy is the draft as it was, and is only sent for practice while the trial is open. Nobody is offered their own situation, or one that they've tried. A try is an employee's own, reaches a service and is never changed | That no other reply shows an employee the draft, a needed service or a verdict. The limit of 10 situations, and that a good trial or try is accepted |
| A situation that stops being shared leaves every trial | For every mutation, changing or removing a situation leaves no trial and no try with its id | That sharing it again doesn't bring it back |
| Only admins manage people | Only an admin is given leave to invite someone, withdraw an invitation, give a role, or disable or enable an account. The compiler checks that staff get that leave nowhere else | That admins can't disable themselves |
| A removed admin's invitations are withdrawn | Sending an invitation records it as its sender's. Disabling or demoting an admin leaves none on record as theirs, and changes nobody else's | That the links then stop working, and that the admin is told the right addresses. That older invitations stay was tried by hand |
| An admin has at most 10,000 invitations open | Sending one never takes them past that, or further past it | That they can still resend their own, and that a refusal mails nothing |
| Strangers can't join | A code to join is only mailed or accepted for an address that has passed the test of its domain. The compiler checks that the app has no other way to sign up or invite someone | That test itself, and reading JOIN_DOMAINS |
| Employees and editors get nobody else's address | A path comes with its owner's address for an adviser, and with none for anyone else. My list has none | That Review shows and finds the right address, and that no other reply has one |

These rules of the store are checked at each change, and not proved for every mutation:
- Only admins give roles, or set someone else's name.
- Nobody goes over the limit on waiting paths or on open invitations.
- An invitation stays on record until it's accepted or withdrawn, and its sender is an admin who isn't disabled.
- A situation goes with its owner's wrong or missing result.
- A situation only joins a trial as that starts, and stays, with its tries, for as long as it's shared. Nobody tries their own.

The proofs stop at these points:
- They trust Stet's store and its accounts, and that sign-in found the right person.
- They're about calls that return, so they don't rule out a panic, and say nothing of how long a reply takes.
- "For every mutation" covers this build's changes. Of the rows that another build saved, a start only tests the editions' numbers and their questions' ids.
- Of the page, it's only proved that an adviser's search puts a service that's named in full first. Tests read its figures, percentages, lists and drawings back.

src/counting.tests plays random offices against the real server, and compares Review, the ranking, its situations and the trials with a plain model. src/access.tests plays scenes twice, with different secrets, and compares what outsiders are sent. Other tests cover races, stale screens, lost replies, crashes and the largest guide.

## Whom you have to trust
- An admin can make any other account an adviser, including a second one of their own, and can demote or disable other admins. Their open invitations are withdrawn when they're disabled or demoted. But invitations from before the app saved who sent them belong to nobody, and stay, so withdraw those under People.
- An editor may guess who is behind a small count, above all by watching when it changes. In an office of any size, they can make sure by sending one person a link to an edition that nobody else has used. The form that saves a result warns of small counts.
- No reply to an editor says that a path was set aside. But if it had an outcome, one who watches the totals fall can guess that some path was, and so can one who finds its shared situation under Trials and not in the ranking.
- A situation's words may point to its owner, who is told so before they share it. Nothing checks that an adviser named nobody. Colleagues who compare screens can see who wasn't offered a situation, and an editor who watches a trial's counts may guess who has just made a try.
- Whoever runs the server can read all of its data, including who made each try.
- Anyone with a mailbox at a domain in JOIN_DOMAINS can join as an employee, with a code that's mailed to them, and under any name, even a colleague's. Advisers tell them apart by their addresses. Accounts keep working whatever that setting says, so look under People for any strangers who joined before it.
- Names, replies and missing services are shown as they were typed, even if someone puts an address in one.

## Reading the code
Start with share/tree.stet and share/blame.stet. On the server, src/state.stet has the data and its rules, src/access.stet says who may see what, src/tally.stet counts one edition, and src/counting.stet says what makes the counts right. No count is saved: each is worked out from the editions and the outcomes, or from a trial's copy and its tries. src/outcomes.stet has recording and setting aside. src/situations.stet has writing and sharing, and src/shared_situations.stet lists what's shared. A trial is run in src/trials.stet, and taken in src/practice.stet. The page starts in site/src/app.stet. After changing a saved type, run `stet accept`.

The page uses Stet's look, data_table, tree_view, sortable, diff_view, icons, dialog, toasts, tabs, menus and combobox. It leaves out these parts that might have fitted:
- **zoomable,** for the map, which scrolls so that its words stay readable.
- **panes,** for the editor, whose two halves have to stack on a phone.
- **data_table,** for the rankings and the situations under them, which are lists with one meaningful order.
- **combobox's MultiSelect,** for picking a trial's situations, which are too long for chips. A table with checkboxes shows them whole.
- **toasts,** for the withdrawn invitations, since a long one covers the form that invites people again.

## Putting it online
Stet's pages are experimental, and `stet doc KNOWN.pages` lists their known bugs.

For a hosting service, run `stet release --verify --target x86_64-linux-gnu` and then `stet deploy docker`, which adds a Dockerfile and out/backup. Ship everything in out/, and give it these settings. `stet doc DEPLOY BACKUPS` has the rest.
- HOST=0.0.0.0 serves other machines, and PORT is 8080 by default. HOSTS lists the names that people call it by, separated by commas, such as notes.example.com or a router's nas.lan or nas.fritz.box. The server refuses any other, apart from an address or a local name such as localhost.
- STET_BEHIND_PROXY=https says that a proxy in front of it handles TLS. With no proxy, as on a local network, set it to `none`. Passwords and cookies then travel unencrypted.
- DATA is the folder that it saves in, which has to be on a disk that lasts. After the first start, set DATA_THERE=1, so that it won't start empty if that disk is missing. Back it up with `out/backup --from FOLDER --to NEW_FOLDER`, and never with cp.
- ADMIN_EMAIL and ADMIN_PASSWORD add an admin. Use an address that's yours, since its mail can reset the password. If no admin can sign in, a new address adds another.
- JOIN_DOMAINS lists the office's mail domains, separated by commas, such as `example.com, branch.example`. People whose whole domain is listed, in any case, can join with no invitation. A subdomain needs its own entry. If it's absent or blank, everyone needs an invitation, which an admin can send to any address. An entry that isn't a domain stops the server from starting.
- SMTP is the mail relay's HOST:PORT, and SMTP_LOGIN is user:password@HOST if it needs a login. MAIL_FROM is the sender's address, and SITE_URL is where a mail's links lead.
