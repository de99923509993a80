# Notes

## Rules that always hold
| Who | May see | May do |
|-|-|-|
| Everyone | The published guide, and their own saved paths with their outcomes and situations | Answer the guide, save the result, withdraw it until it has an outcome, and share or decline its situation |
| Employee | Also the open trial's copy, and the words of the situations that they have left to try | Also try those situations |
| Adviser | Also everyone's saved paths with their situations and their owners' addresses, the ranking and the trials | Also record and correct outcomes, write situations, and set paths aside or bring them back, even for their own paths |
| Editor | Also the draft, and the ranking and the trials, which have the shared situations and name nobody | Also edit and publish the guide, and start and close trials |
| Admin | What an editor sees, and the list of accounts | What an editor does, and invite people, give roles and disable accounts |

1. Nobody may see or do more than the table gives them. So not even an admin can record an outcome or set a path aside.
2. Only its owner and the advisers are told of a saved path: its note, its reply, its situation, and whether or why it was set aside. Others are sent a situation only while its owner shares those exact words, and never whose it is. Nobody is told who made another's try, and employees and editors are never sent anyone else's address.
3. An open trial's copy is all that employees ever see of a draft, and they're never sent a try's needed service or verdict.
4. Every branch of a published guide ends at a service, and no two end at the same one.
5. A question keeps its id through every edit, and no two in an edition share one. Editions are numbered from 1, with no hole.
6. A published guide is never changed or removed, and neither an outcome nor its path is ever removed.
7. Nobody can save a path under someone else's account. A saved path leads to a service in the guide as its owner saw it, and keeps its answers, note and date, even when it's set aside or brought back.
8. Each wrong result or wrong try is blamed on exactly one question: the last that it shares with the correct path, in the edition or the trial's copy that was answered. A right one is blamed on none.
9. Rewording a question starts a fresh count, and the old count is kept. A wrong result counts against the words that the person read, however late its outcome is recorded or corrected.
10. Recording an outcome never removes or rewords a situation, unless the adviser edited its field or recorded a right result.
11. A trial starts with exactly the situations that were ticked and are still shared, or is refused. When one stops being shared, it and its tries leave every trial, open or closed, for good.
12. Trials and sharing never change a real count, rank, total or edition.
13. Apart from an admin added by the server's settings, nobody gets an account without an invitation or a confirmed address at a listed domain. The spelling of a domain never gives an address a second account.
14. No invitation can be accepted once the admin it belongs to has been disabled or has stopped being an admin.

## Other rules

### Accounts
- An invitation belongs to the admin who last sent it. Changing the invitee's role doesn't pass it on, and nor does their asking for a new link.
- Expired invitations count toward an admin's 10,000. At that limit they can resend their own, but can't take over anyone else's.
- The change that disables or demotes an admin withdraws their expired invitations too, and restoring the admin restores none. Whoever made it is shown the addresses, until they dismiss the notice or reload.
- Someone whose domain isn't in JOIN_DOMAINS is told that they need an invitation, and is mailed nothing. A code that they were mailed while it was listed is refused. With no domain listed, the sign-in page doesn't offer joining.
- An empty entry in JOIN_DOMAINS, as after a last comma, is ignored. A name with no dot, an IP address and a wildcard aren't domains.
- müller.de and xn--mller-kva.de are the same domain, in the settings and in every form. One that only looks alike, such as muller.de or one in full-width letters, is another.
- An account is shown and mailed under the spelling that it was made with. Where an earlier build gave an address an account under each, each spelling reaches its own.

### The guide
- A question has 2 to 8 answers, and a path has at most 12 questions. An answer can only be removed once it leads nowhere.
- A service is known by its name. Two services, two missing services or two answers to one question are the same if their names differ only in case, spacing or invisible characters.
- Rewording is any change to what a person reads at that question: its text, its hint, or its answers' words, number or order. That includes going back to an earlier wording, and adding or removing a direction mark or a joiner, even where it doesn't show.
- Moving a question, or changing where an answer leads, isn't rewording. Nor is any other change that doesn't show, such as a stray space, which is dropped when the question is saved. No count restarts until the draft is published.
- The review before publishing lists a move whenever an answer with the same words leads somewhere else than in the live guide, even if its question is reworded too. It names what those words now lead to, or, if that's new, what they used to lead to. Only reordering answers, or giving one words that the question didn't have, moves nothing.
- Any old edition can still be answered and saved. Someone who is partway through when a new one is published is told so.

### Paths and outcomes
- An unsaved note follows its writer to whichever result they reach next, for as long as they stay in the guide.
- A path that has an outcome or is set aside isn't one of its owner's 200 waiting. Someone who is past that limit can't save another until they're under it.
- Whether a service is missing goes by the edition that the person saw, even if it was added later.
- An adviser may correct any outcome, which moves its blame.
- Advisers see the owner's address with their name, in Review and on the path, and Review's search finds it.
- A search of saved paths uses the first 200 bytes of what's typed.
- On a path's page, the service that was needed comes before the note and the situation, at every width.

### Setting a path aside
- The reason is Duplicate, Saved by mistake or Outcome unknown. To change it, an adviser brings the path back first.
- The path is then in Review's "Set aside" tab alone, newest saved first, and not in Review's count or any figure of the ranking. A search there doesn't look at the reason.
- Its owner has it marked "Set aside", reads the reason on its page, and may withdraw it if it has no outcome.
- A shared situation on it stays in trials, and is in the ranking for as long as another path keeps its missing service listed.
- Any adviser may bring it back to the tab that it came from. Recording or correcting its outcome ends the setting aside too, even from a screen that didn't show it as set aside.
- Setting aside and bringing back are refused if the path has been set aside, brought back or given an outcome since the adviser saw it, even if it has ended up as it was.

### The ranking
- A question's rate is out of the people with an outcome who were still on the correct path when they reached it. A bar's length is the rate under it.
- Questions that misled equally many people share a rank. The one with the higher rate is listed first, and after that they go in the guide's order.
- Wrong turns, and missing services, go by how many people they affected. Ties are in alphabetical order, ignoring case and accents, in trials too, and never show whose path was saved first. Wrong turns go by the answer taken, and then by the one needed.
- A missing service is shown in whichever of its spellings sorts first, with capitals before small letters.

### Situations
- A situation has up to 300 characters. Spaces at its ends are dropped, and one with nothing visible in it is none. Correcting its outcome to a right result removes it.
- Until an adviser edits the Situation field, it shows the situation as it now is, even if a colleague has changed that since the form opened. What they've typed or cleared stays so, until they cancel.
- Its owner may change their mind about sharing it. Their answer is refused if it has changed since they saw it. Advisers see the answer, and it stands if the owner's account is disabled.
- The My paths link counts the situations that await an answer, and that screen lists them.
- A correction to the words or the needed service ends the sharing and asks again, even after a decline. Another spelling of the same missing service doesn't.
- The ranking's readers see each shared situation, with the service needed, under the blamed wording or the missing service. The editor's form for a question has its live wording's.
- Situations are always listed in alphabetical order, ignoring case and accents.

### Trials
- A trial's copy may equal the live guide, and must have each needed service by name. Starting is refused if the draft has changed since the editor saw it.
- An editor's ticks last through any search, filter, sorting or change of page, and the screen counts them all, including those out of sight. One whose situation stops being shared drops out, and doesn't come back if it's shared again. The header's checkbox only affects the rows in sight.
- A trial stays open even if all its situations have left. One that's shared again may be picked for a new trial.
- The guide's first page invites the employees who have a situation left to try, and they choose which. Each person has one try at each situation in each trial.
- Taking part goes by the role at the time of the try. So a demoted editor may take part, and an employee's tries stay when they're promoted.
- Trials are listed newest first. Each shows how many of a situation's tries were right, and ranks its copy's questions, while it's open too.
