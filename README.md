# Where the Questions Misled

This web app guides people to the right office service, and learns which of its questions sends them the wrong way.

Editors share a draft of a tree of questions, and publish it as a numbered *edition*. An employee answers their way to a service, and saves that *path*. Later an adviser records the *outcome*, which is the service that they really needed. The app blames each wrong result on the question where the two paths parted, and ranks the questions by how many people they misled, so that editors know what to reword. If the guide didn't offer the service at all, editors get it in a list of *missing services*.

An adviser can *set aside* a path that shouldn't count, such as a duplicate. With a wrong or missing result, they can also write the *situation* that the person came about, which editors read if that person shares it. In a *trial*, employees *try* a copy of the draft on shared situations, which shows whether new words mislead before they're published.

## Try it
You need Stet, and Node 22.15 or later. Start the server from this folder. It saves in data/, so remove that folder to start again.

    ADMIN_EMAIL=admin@example.com ADMIN_PASSWORD=a-long-demo-password stet run

1. Open http://127.0.0.1:8080, and sign in with that address and password.
2. Under **Editor**, press **Start from an example**, then **Review and publish**, then **Publish**.
3. Suppose that you paid for a hotel, and want the money back. Under **Guide**, answer **Money**, and then **Yes** to "Is it about getting paid?". That sends you to Payroll. Press **Save this result**.
4. An admin can't record outcomes, so you need an adviser. Under **People**, invite Ada at ada@example.com, with the role **adviser**.
5. The server prints her invitation in the terminal instead of mailing it. Open its link, which has `/reset#` in it, and set the same password. Press **Sign in with it**, and sign in as ada@example.com.
6. Under **Review**, open the path by pressing **Admin**. Choose **Another service in the guide**, pick **Expenses**, and press **Record outcome**.
7. Open **Ranking**. "Is it about getting paid?" is first, having misled 100% of 1 person.

## What's proved, and what's only tested
`stet prove` checks the proofs, which are about the server, and `stet test --scripts` runs the tests. In the next two sections, each paragraph is proved apart from what it calls only tested. NOTES.md has the rules in detail.

### The rules in SPEC.md
**Each branch ends at a different service.** In a published guide every answer leads somewhere, and no two branches end at the same name. Only editors and admins change the guide, and an edition never changes. The limit of 200 questions, and that a good draft is accepted, are only tested.

**Employees see only their own paths.** A path opens for just its owner and the advisers, and anyone else who tries to open or withdraw it can't even tell whether it exists. My paths lists only mine, only advisers can list everyone's, and employees can't read the ranking. That My paths misses none of mine is only tested.

**Only advisers record outcomes.** The service that's saved is the one that the adviser gave. It's in the edition that the person saw, or else is recorded as missing and really wasn't there. It's only tested that a good outcome is accepted, that one from a stale screen is refused, and that the screens show it.

**Each wrong result is blamed on exactly one question.** That's the question which both paths reach by the same answers, and leave by different ones. A right result or a missing service is blamed on none.

**Questions are ranked by the people they misled.** Every outcome is counted unless its path is set aside. A wording's count has just the people who read those words and were misled there, each once, and its rate, its wrong turns and the totals are as exact. Every question that was ever published is listed once, as current or removed, in the order of those counts. The list of missing services and each wording's date are only tested.

**Rewording starts a fresh count and keeps the old one.** A count starts just when a question is published new or with new words, and its earlier counts are still reported. An edit changes no question that it isn't meant to. It's only tested that an edit saves what was typed and loses no service, that a stray space is dropped, and that a new question doesn't inherit a removed one's counts.

### The other rules
**A path is saved as it was given.** It's accepted just when it leads to a service and its owner has under 200 waiting, and it never changes. Its owner can withdraw it until it has an outcome. Counting the waiting paths is only tested.

**Only advisers set a path aside or bring it back.** They can set aside any path but a wrong result, and doing so changes no path, outcome or situation. It's only tested that a stale screen is refused, and that the lists show what's set aside.

**A situation is its owner's to share.** Only advisers write one, and changing its words or the needed service asks the owner again. Every situation in the ranking or in a trial is being shared, in those exact words. Recording an outcome with the same words keeps them, and with the same service it keeps the sharing and the tries too. It's only tested that the form sends those words, and that a shared situation is shown in the right place.

**Trials and sharing change no real figure.** Only editors and admins start or close a trial. One is open at a time, and none reopens. Its copy is the draft as it was, is fit to publish and never changes. It gets just the situations that were sent, and one that changes leaves every trial, with its tries. It's only tested that the screen sends the ticked situations, that a trial takes 1 to 10, and that sharing one again doesn't bring it back.

**Each wrong try is blamed by the ranking's rules.** A try is an employee's own, reaches a service and is never edited. Nobody is offered their own situation, one that they've tried, or a closed trial's copy. That a try is judged against the service which the adviser recorded is only tested.

**Only admins invite people, give roles and disable accounts.** An invitation never takes an admin past 10,000 open ones, and disabling or demoting them leaves none on record as theirs. Without an invitation or ADMIN_EMAIL, an address has to pass the check against JOIN_DOMAINS. It's only tested that this lets in just the listed domains, that withdrawn links stop working, and that admins can't disable themselves.

### Checked on every change
These rules aren't proved, but the server refuses any change that breaks one.
- Only admins set someone else's name.
- No new account has the same address as another, under any spelling of its domain.
- No path is saved, and no invitation is sent, past its limit. Bringing a path back may take its owner past 200.
- An invitation stays on record until it's accepted or withdrawn, and its sender is an admin who isn't disabled.
- A situation goes with its owner's wrong or missing result. It only joins a trial as that starts, and stays, with its tries, for as long as it's shared. Nobody tries their own.

### Only tested
- Only tests show that no other reply gives a secret away, such as someone's address, who owns a shared situation or which service a try needed. The compiler limits which code can look inside a path, but not what that code passes on.
- Only tests show which spellings count as the same name or domain, and that each spelling of an address reaches its account.
- The order of every list is only tested, apart from the ranking's order by count and rate.
- The page is only tested, including its figures and the review before publishing. The one thing proved there is that an adviser's search puts a service that's named in full first.

The proofs trust Stet's store and its accounts, and that sign-in found the right person. They don't rule out a call that crashes or is slow. They cover the changes that this build makes, so in another build's data the server only checks, as it starts, that the editions have no gap and that none repeats a question.

## Whom you have to trust
- An admin can make any other account an adviser, including a second one of their own, and so read everyone's paths. They can also demote or disable other admins. Their open invitations are withdrawn when they're disabled or demoted. But invitations from before the app saved who sent them belong to nobody, and stay, so withdraw those under People.
- Every count is shown, so an editor may guess who is behind a small one, above all by watching when it changes. In an office of any size, they can make sure by sending one person a link to an old edition that nobody else has used. The form that saves a result warns of small counts.
- No reply to an editor says that a path was set aside. But if it had an outcome, one who watches the totals fall can guess that some path was, and so can one who finds its shared situation under Trials and not in the ranking, or finds more situations under a missing service than its count explains.
- A wrong result can't be set aside, so one that an adviser invented to clear a path counts until it's corrected. An adviser who corrects it to a right result can then set it aside, which takes it out of an old wording's count too.
- A situation's words may point to its owner, who is told so before they share it. Nothing checks that an adviser named nobody. Colleagues who compare screens can see who wasn't offered a situation, and an editor who watches a trial's counts may guess who has just made a try.
- Whoever runs the server can read all of its data, including who made each try.
- Anyone with a mailbox at a domain in JOIN_DOMAINS can join as an employee, with a code that's mailed to them, and under any name, even a colleague's. Advisers tell them apart by their addresses. Someone who is disabled but still has their mailbox can join again as name+2@, if it takes such addresses, and would be offered their own situations in a trial. Accounts keep working whatever that setting says, so look under People for any strangers who joined before it.
- Names, replies and missing services are shown as they were typed, even if someone puts an address in one.

## Known gaps
- Renaming a service shuts the situations that need it out of new trials, and the review before publishing doesn't warn of that.
- Chromium sends müller.de as xn--mller-kva.de. So where an earlier build gave an address an account under each, the one saved as müller.de needs a browser that sends what's typed.
- Chromium sends straße.de as strasse.de, which is another domain. People there have to type its ASCII spelling, xn--strae-oqa.de.
- Deep in the editor's tree, a long answer can hide where it leads. Selecting its row shows that.

## Reading the code
The server is in src/, the page is in site/, and what both use is in share/. Read it in this order.
1. share/tree.stet defines the guide, and share/blame.stet finds the question to blame.
2. src/state.stet has what's saved, and src/state/rules.stet has the rules that every change has to pass. The rest of src/state/ has lookups, and the proofs about editions.
3. src/access.stet says who may see what, and the claims in src/main.stet limit which code may look inside a private row.
4. src/routes.stet lists the modules that the page calls. src/drafting.stet edits the guide, and src/paths.stet saves paths. src/outcomes/ has Review, recording and setting aside. src/situations.stet has writing and sharing. A trial is run in src/trials.stet, and taken in src/practice.stet. src/people.stet and src/account.stet have the accounts.
5. No count is saved, so each is worked out when it's read. src/tally.stet counts one edition, src/counting.stet says what makes the counts right, and src/ranking.stet puts them in order.
6. The page starts in site/src/app.stet.

Each .tests file is beside the code that it tests. Most of their tests are *scenes*, which run the real server and page, and the steps that they share are in src/scenes/. src/counting.tests compares random offices with a plain model, and src/access.tests plays scenes twice, with different secrets, to compare what outsiders are sent. The scripts in test/ run the built server on the largest inputs, and on an earlier build's data.

## Putting it online
Stet's pages are experimental, and `stet doc KNOWN.pages` lists their known bugs.

For a hosting service, run `stet release --verify --target x86_64-linux-gnu` and then `stet deploy docker`, which adds a Dockerfile and out/backup. Ship everything in out/, and give it these settings. `stet doc DEPLOY BACKUPS` has the rest.
- HOST=0.0.0.0 serves other machines, and PORT is 8080 by default. HOSTS lists the names that people call it by, separated by commas, such as notes.example.com or a router's nas.lan or nas.fritz.box. The server refuses any other, apart from an address or a local name such as localhost.
- STET_BEHIND_PROXY=https says that a proxy in front of it handles TLS. With no proxy, as on a local network, set it to `none`. Passwords and cookies then travel unencrypted.
- DATA is the folder that it saves in, which has to be on a disk that lasts. After the first start, set DATA_THERE=1, so that it won't start empty if that disk is missing. Back it up with `out/backup --from FOLDER --to NEW_FOLDER`, and never with cp.
- ADMIN_EMAIL and ADMIN_PASSWORD add an admin. Use an address that's yours, since its mail can reset the password. If no admin can sign in, a new address adds another, though another spelling of the same one doesn't.
- JOIN_DOMAINS lists the office's mail domains, separated by commas, such as `example.com, branch.example`. People whose whole domain is listed, in any case, can join with no invitation. A subdomain needs its own entry. If it's absent or blank, everyone needs an invitation, which an admin can send to any address. An entry that isn't a domain stops the server from starting.
- SMTP is the mail relay's HOST:PORT, and SMTP_LOGIN is user:password@HOST if it needs a login. MAIL_FROM is the sender's address, and SITE_URL is where a mail's links lead.
