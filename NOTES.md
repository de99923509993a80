# Notes

## Open questions
- **Should the address fields send just what's typed?** We left them as email fields, which Chromium rewrites. That causes the two gaps about Chromium in README.md. Plain text fields would close both, but someone with an account under each spelling, who types müller.de in Chromium, would then reach the other one than today.

## Rules that always hold
| Who | May see | May do |
|-|-|-|
| Everyone | The published guide, and their own saved paths with their outcomes and situations | Answer the guide, save the result, withdraw it until it has an outcome, and share or decline its situation |
| Employee | Also the open trial's copy, and the words of the situations that they have left to try | Also try those situations |
| Adviser | Also everyone's saved paths with their situations and their owners' addresses, the ranking and the trials | Also record and correct outcomes, write situations, and set paths aside or bring them back |
| Editor | Also the draft, and the ranking and the trials, which have the shared situations and name nobody | Also edit and publish the guide, and start and close trials |
| Admin | What an editor sees, and the list of accounts | What an editor does, and invite people, give roles and disable accounts |

1. Every branch of a published guide ends at a service, and no two end at the same one.
2. Nobody but me and the advisers can see my saved paths.
3. Nobody can save a path under my account, or change one that I've saved.
4. A saved path really leads to a service, in the guide as I saw it.
5. Only advisers record outcomes. Editors and admins can't.
6. Each wrong result is blamed on exactly one question: the last one that the path taken shares with the correct path. A right result is blamed on none.
7. Rewording a question starts a fresh count, and the old count is kept. A wrong result counts against the words that the person read, however late its outcome is recorded.
8. A published guide is never changed or removed, and neither an outcome nor its path is ever removed.
9. A question keeps its id through every edit, and no two in an edition share one. Editions are numbered from 1, with no hole.
10. Only admins invite people, give roles or disable accounts.
11. No invitation can be accepted once the admin it belongs to has been disabled or has stopped being an admin.
12. Apart from an admin added by the server's settings, nobody gets an account without an invitation or a confirmed address at a listed domain.
13. Employees and editors are never sent anyone else's address.
14. Nobody but its owner and the advisers is sent a situation, unless the owner is sharing those exact words. Nobody else is ever told whose it is, and nobody is told who made another's try.
15. Trials and sharing never change a real count, rank, total or edition.
16. Each wrong try is blamed on exactly one question: the last that it shares with the correct path in that trial's copy.
17. An open trial's copy is all that employees ever see of a draft, and they're never sent a try's needed service or verdict.
18. When a situation stops being shared, it and its tries leave every trial, open or closed, for good.
19. Only advisers set a path aside or bring it back.
20. Nobody but its owner and the advisers is told that a path was set aside, or why.
21. A path that's set aside or brought back keeps the answers, note and date that it was saved with.
22. Recording an outcome never removes or rewords a situation, unless the adviser edited its field or recorded a right result.
23. The spelling of a domain never gives an address a second account.
24. A trial starts with exactly the situations that I ticked and that are still shared, or is refused.

## Other rules
- An invitation belongs to the admin who last sent it. Changing the invitee's role doesn't pass it on, and nor does their asking for a new link.
- An admin may have 10,000 open invitations, counting expired ones. At that limit they can resend their own, but can't take over anyone else's.
- The change that disables or demotes an admin withdraws all their unaccepted invitations, including expired ones, and restoring the admin doesn't restore those. Whoever made it is shown the addresses, until they dismiss the notice or reload.
- Someone whose domain isn't in JOIN_DOMAINS is told that they need an invitation, and is mailed nothing. A code that they were mailed while it was listed is refused. With no domain listed, the sign-in page doesn't offer joining.
- An empty entry in JOIN_DOMAINS, as after a last comma, is ignored. A name with no dot, an IP address and a wildcard aren't domains.
- müller.de and xn--mller-kva.de are the same domain: in JOIN_DOMAINS and ADMIN_EMAIL, and for signing in, a forgotten password, joining and inviting. One that only looks alike, such as muller.de or one in full-width letters, is another.
- An account keeps the spelling that it was made with, and is shown and mailed under that. Where an earlier build gave an address an account under each, both stay, and each spelling reaches its own.
- Every count is shown, however small, and any old edition can still be answered.
- If the person needed a service that the guide didn't offer them, even one that was added later, the adviser records it as a *missing service*. It blames no question, and editors get a list of these.
- Rewording is any change to what a person reads at that question: its text, its hint, or its answers' words, number or order. Changing where an answer leads isn't rewording. Nor is a change that doesn't show, such as a stray space, which is dropped when the question is saved. But adding or removing a direction mark or a joiner is rewording, even where it doesn't show.
- The ranking counts people, so someone whom one wording misleads three times counts once.
- An adviser may record the outcome of their own path.
- Each person may have up to 200 paths waiting. Paths that have outcomes or are set aside don't count. Bringing one back may take them past 200, and they can't save another until they're under it.
- Editors share one draft. Outside a trial, employees see none of it until it's published as a new *edition*, and no count restarts until then.
- The review before publishing lists a move whenever an answer with the same words leads somewhere else than in the live guide, even if its question is reworded too. It names what those words now lead to, or, if that's new, what they used to lead to. Only reordering answers, or giving one words that the question didn't have, moves nothing.
- Someone who is partway through when an edition is published is told so, and may finish and save on the one that they began.
- Going back to an earlier wording starts a fresh count too. Moving a question keeps its count, and a removed question's counts can still be read.
- An adviser may correct any outcome, which moves its blame, even under an old wording.
- A question's rate is out of the people with an outcome who were still on the correct path when they reached it, on a path that isn't set aside.
- A bar's length is the rate under it.
- Questions that misled equally many people share a rank. The one with the higher rate is listed first, and after that they go in the guide's order.
- Wrong turns, and missing services, go by how many people they affected. Ties are in alphabetical order, ignoring case and accents, in trials too, and never show whose path was saved first. Wrong turns go by the answer taken, and then by the one needed.
- Two services, or two answers to one question, are the same if their names differ only in case, spacing or invisible characters.
- A question has 2 to 8 answers, a path has at most 12 questions, and a guide has at most 200.
- An answer can only be removed once it leads nowhere.
- A service is known by its name. The names of missing services are grouped in the same way, and shown in whichever of their spellings sorts first, with capitals before small letters.
- Editors read a missing service's name as the adviser typed it. They never see an employee's note or an adviser's reply.
- Advisers see the owner's address with their name, in Review and on the path, and Review's search finds it.
- A search of saved paths uses the first 200 bytes of what's typed.
- An unsaved note follows its writer to whichever result they reach next, for as long as they stay in the guide.

## Setting a path aside
- An adviser may *set aside* any path, even their own, unless it has a wrong result. The reason is Duplicate, Saved by mistake or Outcome unknown. To change the reason, they bring it back first.
- It's then in Review's "Set aside" tab alone, newest saved first, and not in Review's count or any figure of the ranking. That tab's search looks at what the others' does, and so not at the reason.
- Its owner has it marked "Set aside", reads the reason on its page, and may withdraw it if it has no outcome.
- It keeps any outcome and situation. A shared situation stays in trials, and is in the ranking for as long as another path keeps its missing service listed.
- Any adviser may bring it back to the tab that it came from. Recording or correcting its outcome ends the setting aside too, even from a screen that didn't show it as set aside.
- Setting aside and bringing back are refused if the path has been set aside, brought back or given an outcome since the adviser saw it, even if it has ended up as it was.

## Situations
- With a wrong or missing-service outcome, an adviser may write a *situation* of up to 300 characters. Spaces at its ends are dropped, and one with nothing visible in it is none. A right result can't have one, so correcting to that removes it.
- Until an adviser edits the Situation field, it shows the situation as it now is, even if a colleague has changed that since the form opened. What they've typed or cleared stays so, until they cancel.
- Only the path's owner shares or declines it, whatever their role, and they may change their mind. Their answer is refused if the situation has changed since they saw it. Advisers see the answer.
- Disabling an account leaves its situations shared.
- On a path's page, the service that was needed comes before the note and the situation, at every width.
- The My paths link counts the situations that await an answer, and that screen lists them.
- A correction to the words or the needed service ends the sharing and asks again, even after a decline. Another spelling of the same missing service doesn't.
- The ranking's readers see each shared situation, with the service needed, under the blamed wording or the missing service. The editor's form for a question has its live wording's.
- Situations are always listed in alphabetical order, ignoring case and accents.

## Trials
- A *trial* has 1 to 10 shared situations, and a fixed copy of the draft. That must be fit to publish, may equal the live guide, and must have each needed service by name. Starting is refused if the draft has changed since the editor saw it.
- An editor's ticks last through any search, filter, sorting or change of page, and the screen counts them all, including those out of sight. One whose situation stops being shared drops out, and doesn't come back if it's shared again. The header's checkbox only affects the rows in sight.
- One trial is open at a time, until an editor or admin closes it for good. It stays open even if all its situations have left.
- The guide's first page invites the employees who have a situation left to try. They choose which, and are never offered their own.
- Taking part goes by the role at the time of the try. So a demoted editor may take part, and an employee's tries stay when they're promoted.
- A *try* is one per person and situation in each trial, has to reach a service, and can't be changed.
- Trials are listed newest first. Each shows how many of a situation's tries were right, and ranks its copy's questions by the ranking's rules, while it's open too.
- Sharing a situation again doesn't bring it back into a trial, but a new trial may pick it.
