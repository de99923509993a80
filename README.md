# Where the Questions Misled

A branching guide to the right office service, which learns which of its questions sends people the wrong way. Editors build a tree of questions and publish it. Employees answer their way to a service and save the result. Advisers record which service each person really needed. The app blames each wrong result on the question where the two paths parted, and ranks the questions by how many people they misled.

    ADMIN_EMAIL=you@example.com ADMIN_PASSWORD=… stet run --watch

Open http://127.0.0.1:8081 and sign in. Under Editor, write a guide or start from the example, and publish it. Under People, invite an adviser, since an admin can't record outcomes. `stet run` prints the mail that it would send. That and the tests need Node 22.15 or later.

NOTES.md has the rules. To check them, run `stet prove` and `stet test --scripts`.

## What's proved, and what's only tested
| Rule | Proved | Only tested |
|-|-|-|
| Each wrong result is blamed on exactly one question | In any tree, two different paths to services give one question, which both reach by the same answers and leave by different ones. A right result gives none. Counting the person as misled there changes no other question's count | That each outcome is counted, and the figures that result |
| Rewording starts a fresh count and keeps the old one | Given new words, a question's history keeps every count and adds an empty one. Given the same words, it's unchanged. No mutation changes an edition, or removes an outcome or its path | Finding a question's words in each edition, and matching each outcome to the words that were read |
| Only advisers record outcomes | For every mutation. An outcome's correct path leads to a service in the edition that the person saw | That an adviser's is saved, and that an offered service can't be called missing |
| Employees see only their own paths | A path opens for just its owner and the advisers. The compiler checks that only the ranking and the store's rules have another way in, and it's proved that the ranking refuses employees | That the ranking doesn't show editors whose a path is, or its note |
| Nobody forges or edits a path | For every mutation. A saved path leads to a service | |
| Each branch ends at a different service | Only editors and admins change the guide, and nothing is published that fails the check of its tree. That check's search for a repeated name misses none | The rest of that check: listing the services, finding open ends, and comparing spellings |
| Questions are ranked by people misled | The sort puts higher counts first | That each question is listed once, and ties and rates |

The proofs trust Stet's store. Nothing about the page is proved, but tests read its figures, lists and drawings back. Others cover races, stale screens, lost replies, crashes and the largest guide.

## Whom you have to trust
- An admin can make any other account an adviser, including a second one of their own, and can demote or disable other admins.
- In a very small office, an editor may guess who is behind a count.
- Anyone who can reach the server can join as an employee, with a code that's mailed to them. To allow only invited people, change share/joining.stet.

## Reading the code
Start with share/tree.stet and share/blame.stet. On the server, src/state.stet has the data and its rules, src/access.stet says who may see what, and src/tally.stet does the counting. No count is saved: each is worked out from the editions and the outcomes. The page starts in site/src/app.stet. After changing a saved type, run `stet accept`.

The page uses Stet's look, data_table, tree_view, sortable, diff_view, icons, dialog, toasts, tabs, menus and combobox. It leaves out three parts that might have fitted:
- **zoomable,** for the map, which scrolls so that its words stay readable.
- **panes,** for the editor, whose two halves have to stack on a phone.
- **data_table,** for the ranking, which is a list with one meaningful order.

## Putting it online
Stet's pages are experimental, and `stet doc KNOWN.pages` lists their known bugs.

For a hosting service, run `stet release --verify --target x86_64-linux-gnu` and then `stet deploy docker`, which adds a Dockerfile and out/backup. Ship everything in out/, and give it these settings. `stet doc DEPLOY BACKUPS` has the rest.
- HOST=0.0.0.0 serves other machines, and PORT is 8080 by default. HOSTS lists the names that people call it by, separated by commas, such as notes.example.com or a router's nas.lan or nas.fritz.box. The server refuses any other, apart from an address or a local name such as localhost.
- STET_BEHIND_PROXY=https says that a proxy in front of it handles TLS. With no proxy, as on a local network, set it to `none`. Passwords and cookies then travel unencrypted.
- DATA is the folder that it saves in, which has to be on a disk that lasts. After the first start, set DATA_THERE=1, so that it won't start empty if that disk is missing. Back it up with `out/backup --from FOLDER --to NEW_FOLDER`, and never with cp.
- ADMIN_EMAIL and ADMIN_PASSWORD add an admin. Use an address that's yours, since its mail can reset the password. If no admin can sign in, a new address adds another.
- SMTP is the mail relay's HOST:PORT, and SMTP_LOGIN is user:password@HOST if it needs a login. MAIL_FROM is the sender's address, and SITE_URL is where a mail's links lead.
