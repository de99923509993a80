# Where the Questions Misled

A branching guide to the right office service, which learns which of its questions sends people the wrong way. Editors build a tree of questions and publish it. Employees answer their way to a service and save the result. Advisers record which service each person really needed. The app blames each wrong result on the question where the two paths parted, and ranks the questions by how many people they misled.

An adviser can *set aside* a path that shouldn't count, such as a duplicate, and bring it back later.

An adviser can also write the *situation* that someone came about, which editors read if that person shares it. Under Trials, editors have employees try a copy of the draft on shared situations, to see which of its questions mislead before they publish it.

    ADMIN_EMAIL=you@example.com ADMIN_PASSWORD=… stet run --watch

Open http://127.0.0.1:8081 and sign in. Under Editor, write a guide or start from the example, and publish it. Under People, invite an adviser, since an admin can't record outcomes. `stet run` prints the mail that it would send. That and the tests need Node 22.15 or later.

NOTES.md has the rules. To check them, run `stet prove` and `stet test --scripts`.

## What's proved, and what's only tested
The proofs are about the server. Where a row says who may change something, or that it never changes, that's proved of every change that the app can make.

| Rule | Proved | Only tested |
|-|-|-|
| Each wrong result is blamed on exactly one question | It's the question that both paths reach by the same answers, and leave by different ones. A right result or a missing service is blamed on none | |
| The figures are right | Every outcome is counted, unless its path is set aside. A wording's count has just the people who read those words and were misled there, each once. The counts of who reached it and who took each wrong turn are as exact, and so are the totals of right, wrong and missing results | The list of missing services with its counts, and each wording's date |
| Rewording starts a fresh count and keeps the old one | A count starts just when a question is published new or with new words, and all of its earlier counts are still reported. An edit changes no question that it isn't meant to, and a reworded question is still the same question. No edition changes, and no outcome or its path is removed | That an edit saves what was typed, in the place that was chosen, and loses no service. That a change which doesn't show, such as a stray space, is dropped. That a new question doesn't inherit a removed one's counts |
| Questions are ranked by people misled | Each question that was ever published is listed once, as current or as removed. Higher counts come first, and then higher rates. A rank is one more than the number of questions in that list that misled more people | |
| Each branch ends at a different service | In a published guide, every answer leads somewhere, no two branches end at the same name, and no question is in two places. Editions are numbered from 1 with no gap. Only editors and admins change the guide | The limit of 200 questions, and that a good draft is accepted |
| Only advisers record outcomes | Nobody else can, and the service that's saved is the one that the adviser gave. It's in the edition that the person saw, or else is recorded as missing and really wasn't there | That a good outcome is accepted, and one from a stale screen is refused. That the path's page and the lists show the outcome that was saved |
| Nobody forges or edits a path | A path is accepted just when it leads to a service and its owner has under 200 waiting. Its answers and note are saved as given, never change, and are shown with the edition that the person saw. Its owner can withdraw it until it has an outcome. Saving or withdrawing touches no other path | Counting the paths that are waiting |
| Only advisers set a path aside or bring it back | Nobody else can, and their refusal tells them nothing of the path. An adviser can set aside any path without a wrong result, and bring any back. Each raises the path's revision number, and is refused if the screen sends an old one. The reason is saved as given, and no path, outcome or situation changes. A wrong result is never set aside, and recording an outcome or withdrawing the path ends the setting aside | That the screen gets the right number, and that recording an outcome raises it too. That the owner is shown the reason. Which tab lists a path, and Review's count |
| Employees see only their own paths | A path opens for just its owner and the advisers. Anyone else who tries to open or withdraw it learns nothing, not even whether it exists. My paths lists only mine, only advisers can list everyone's, and employees can't read the ranking | That My paths misses none of mine |
| A situation is only shown to others while its owner shares those words | Only advisers write or remove one. Only its owner shares or declines it, and their answer is about the words that they saw. Changing the words or the needed service asks them again. Every situation in the ranking, in a trial or on offer for one is being shared, in those exact words. Trying to answer for someone else tells nothing of their path | That a shared one is shown, under the right heading and with the right needed service. The count of those that await an answer |
| Recording an outcome doesn't lose a colleague's situation | An outcome that's recorded with the situation's own words keeps those words. With the same service too, its sharing, its trials and its tries stay as they were | That the form sends those words, as they now are, unless the adviser edited the field or chose a right result |
| A trial starts with just the situations that were ticked | It has every situation that the screen sent, each of which is being shared, and no other is added to it | That the screen sends, and counts, just the ticked ones that are still shared |
| Trials and sharing change no real figure | Sharing, declining, starting or closing a trial, and making a try all leave the ranking's counts, ranks and totals as they were | |
| Each wrong try is blamed on exactly one question | A trial counts each try once, in its own copy of the draft, by the ranking's rules. A situation's score is its right tries out of all its tries. A try is right if it reaches the service that the trial takes to be needed | That this service is the one that the adviser recorded. That every situation still in the trial is listed, and the totals in the list of trials |
| Employees see just the open trial's copy | Only editors and admins start or close a trial. One is open at a time, and none reopens. Its copy is the draft as it was, is fit to publish, never changes, and is only sent for practice while the trial is open. Nobody is offered their own situation, or one that they've tried. A try is an employee's own, reaches a service and is never edited | The limit of 10 situations, and that a good trial or try is accepted |
| A situation that stops being shared leaves every trial | Any change to a situation, or its removal, takes it and its tries out of every trial | That sharing it again doesn't bring it back |
| Only admins manage people | Only an admin can invite someone, withdraw an invitation, give a role, or disable or enable an account | That admins can't disable themselves |
| A removed admin's invitations are withdrawn | An invitation is recorded as its sender's. Disabling or demoting an admin leaves none on record as theirs, and changes nobody else's | That the links then stop working, and that whoever removed them is told the right addresses |
| An admin has at most 10,000 invitations open | Sending one never takes them past that, or further past it | That they can still resend their own, and that a refusal mails nothing |
| Strangers can't join | A code to join is only mailed or accepted for an address that passes the check against JOIN_DOMAINS. The app has no other way to join, apart from an invitation or ADMIN_EMAIL | That the check lets in just the listed domains |
| Employees and editors get nobody else's address | An opened path has its owner's address for an adviser, and for nobody else. My paths has none | That Review shows and finds the right address |

These are only tested, whichever rule they belong to:
- **That no other reply gives a secret away.** The compiler limits which code can look inside a path, but not what that code passes on. So only tests show that:
  - employees and editors learn nothing else of other people's paths or addresses, or of what's set aside and why;
  - only advisers learn whose a shared situation is, and nobody learns who made another's try;
  - employees see no more of the draft, and no try's needed service or verdict.
- **Which spellings count as the same name or domain,** and that each spelling of an address reaches its account.
- **The order of lists,** apart from the ranking's order by count and rate.
- **The page,** with its figures, percentages, lists and drawings, and the review before publishing. All that's proved there is that an adviser's search puts a service that's named in full first.

These rules aren't proved, but are checked on every change, which is refused if it breaks one:
- Only admins give roles, or set someone else's name.
- No new account has the same address as another, under any spelling of its domain.
- No path is saved, and no invitation is sent, past its limit. Bringing a path back may take its owner past 200.
- An invitation stays on record until it's accepted or withdrawn, and its sender is an admin who isn't disabled.
- A situation goes with its owner's wrong or missing result.
- A situation only joins a trial as that starts, and stays, with its tries, for as long as it's shared. Nobody tries their own.

The proofs stop at these points:
- They trust Stet's store and its accounts, and that sign-in found the right person.
- They don't rule out a call that crashes, and say nothing of how long a reply takes.
- They cover the changes that this build makes. In data that another build saved, the server only checks, as it starts, that the editions are numbered with no gap and that none repeats a question.

src/counting.tests plays random offices against the real server, and compares Review, the ranking, its situations and the trials with a plain model. src/access.tests plays scenes twice, with different secrets, and compares what outsiders are sent. Other tests cover races, stale screens, lost replies, crashes and the largest guide.

## Whom you have to trust
- An admin can make any other account an adviser, including a second one of their own, and so read everyone's paths. They can also demote or disable other admins. Their open invitations are withdrawn when they're disabled or demoted. But invitations from before the app saved who sent them belong to nobody, and stay, so withdraw those under People.
- An editor may guess who is behind a small count, above all by watching when it changes. In an office of any size, they can make sure by sending one person a link to an edition that nobody else has used. The form that saves a result warns of small counts.
- No reply to an editor says that a path was set aside. But if it had an outcome, one who watches the totals fall can guess that some path was, and so can one who finds its shared situation under Trials and not in the ranking, or finds more situations under a missing service than its count explains.
- A wrong result can't be set aside, so one that an adviser invented to clear a path counts until it's corrected. An adviser who corrects it to a right result can then set it aside, which takes it out of an old wording's count too.
- A situation's words may point to its owner, who is told so before they share it. Nothing checks that an adviser named nobody. Colleagues who compare screens can see who wasn't offered a situation, and an editor who watches a trial's counts may guess who has just made a try.
- Whoever runs the server can read all of its data, including who made each try.
- Anyone with a mailbox at a domain in JOIN_DOMAINS can join as an employee, with a code that's mailed to them, and under any name, even a colleague's. Advisers tell them apart by their addresses. Someone who is disabled but still has their mailbox can join again as name+2@, if it takes such addresses, and would be offered their own situations in a trial. Accounts keep working whatever that setting says, so look under People for any strangers who joined before it.
- Names, replies and missing services are shown as they were typed, even if someone puts an address in one.

## Known gaps
- Renaming a service shuts the situations that need it out of new trials, and the review before publishing doesn't warn of that.
- Chromium sends müller.de as xn--mller-kva.de. So where an earlier build gave an address an account under each, the one saved as müller.de needs a browser that sends what's typed.
- Chromium sends straße.de as strasse.de, which is another domain. People there have to type its ASCII spelling, xn--strae-oqa.de.
- Deep in the editor's tree, a long answer can hide where it leads. Selecting its row shows that.

## Reading the code
Start with share/tree.stet and share/blame.stet. On the server, src/state.stet has the data and its rules, src/access.stet says who may see what, src/tally.stet counts one edition, and src/counting.stet says what makes the counts right. No count is saved: each is worked out from the editions and the outcomes, or from a trial's copy and its tries. src/outcomes.stet has recording and setting aside. src/situations.stet has writing and sharing, and src/shared_situations.stet lists what's shared. src/addresses.stet finds an address's account, however its domain is spelled. A trial is run in src/trials.stet, and taken in src/practice.stet. The page starts in site/src/app.stet. After changing a saved type, run `stet accept`.

The page uses Stet's look, data_table, tree_view, sortable, diff_view, icons, dialog, toasts, tabs, menus and combobox. It leaves out these parts that might have fitted:
- **zoomable,** for the map, which scrolls so that its words stay readable.
- **panes,** for the editor, whose two halves have to stack on a phone.
- **data_table,** for the rankings and the situations under them, which are lists with one meaningful order.
- **combobox's MultiSelect,** for picking a trial's situations, which are too long for chips. A table with checkboxes shows them whole.
- **toasts,** for the withdrawn invitations, since a long one covers the form that invites people again.

## Putting it online
Stet's pages are experimental, and `stet doc KNOWN.pages` lists their known bugs.

For a hosting service, run `stet release --verify --target x86_64-linux-gnu` and then `stet deploy docker`, which adds a Dockerfile and out/backup. Ship everything in out/, and give it these settings. `stet doc DEPLOY BACKUPS` has the rest.
- HOST=0.0.0.0 serves other machines, and PORT is 8080 by default. HOSTS lists the names that people call it by, separated by commas, such as notes.example.com or a router's nas.lan or nas.fritz.box. The server refuses any other, apart from an address or a local name such as localhost.
- STET_BEHIND_PROXY=https says that a proxy in front of it handles TLS. With no proxy, as on a local network, set it to `none`. Passwords and cookies then travel unencrypted.
- DATA is the folder that it saves in, which has to be on a disk that lasts. After the first start, set DATA_THERE=1, so that it won't start empty if that disk is missing. Back it up with `out/backup --from FOLDER --to NEW_FOLDER`, and never with cp.
- ADMIN_EMAIL and ADMIN_PASSWORD add an admin. Use an address that's yours, since its mail can reset the password. If no admin can sign in, a new address adds another, though another spelling of the same one doesn't.
- JOIN_DOMAINS lists the office's mail domains, separated by commas, such as `example.com, branch.example`. People whose whole domain is listed, in any case, can join with no invitation. A subdomain needs its own entry. If it's absent or blank, everyone needs an invitation, which an admin can send to any address. An entry that isn't a domain stops the server from starting.
- SMTP is the mail relay's HOST:PORT, and SMTP_LOGIN is user:password@HOST if it needs a login. MAIL_FROM is the sender's address, and SITE_URL is where a mail's links lead.
