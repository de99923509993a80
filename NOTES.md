# Notes

## Open questions
- **Should there be a limit on one admin's open invitations?** We set none, since the ticket gives none and admins are trusted. But one change has to withdraw them all, so an admin with enough of them can't be disabled or demoted until some are withdrawn one by one. With the longest addresses, 60,000 took 2 seconds, and 99,000, which a script sent in a minute, went over a request's memory limit. A limit of 10,000 would rule that out.

## Rules that always hold
| Who | May see | May do |
|-|-|-|
| Employee | The published guide, and their own saved paths with their outcomes | Answer the guide, save the result, and withdraw it until it has an outcome |
| Adviser | Also everyone's saved paths with their owners' addresses, and the ranking | Also record and correct outcomes |
| Editor | What an employee sees, the draft, and the ranking, which names nobody | What an employee does, and edit and publish the guide |
| Admin | What an editor sees, and the list of accounts | What an editor does, and invite people, give roles and disable accounts |

1. Every branch of a published guide ends at a service, and no two end at the same one.
2. Nobody but me and the advisers can see my saved paths.
3. Nobody can save a path under my account, or change one that I've saved.
4. A saved path really leads to a service, in the guide as I saw it.
5. Only advisers record outcomes. Editors and admins can't.
6. Each wrong result is blamed on exactly one question: the last one that the path taken shares with the correct path. A right result is blamed on none.
7. Rewording a question starts a fresh count, and the old count is kept. A wrong result counts against the words that the person read, however late its outcome is recorded.
8. A published guide is never changed or removed, and neither an outcome nor its path is ever removed.
9. A question keeps its id through every edit, and no two in an edition share one. Editions are numbered from 1, with no hole.
10. Only admins invite people, give roles or disable accounts.
11. No invitation can be accepted once the admin it belongs to has been disabled or has stopped being an admin.
12. Apart from an admin added by the server's settings, nobody gets an account without an invitation or a confirmed address at a listed domain.
13. Employees and editors are never sent anyone else's address.

## Other rules
- An invitation belongs to the admin who last sent it. Changing the invitee's role doesn't pass it on, and nor does their asking for a new link.
- The change that disables or demotes an admin withdraws all their unaccepted invitations, including expired ones, and restoring the admin doesn't restore those. Whoever made it is shown the addresses, until they dismiss the notice or reload.
- Someone whose domain isn't in JOIN_DOMAINS is told that they need an invitation, and is mailed nothing. A code that they were mailed while it was listed is refused. With no domain listed, the sign-in page doesn't offer joining.
- An empty entry in JOIN_DOMAINS, as after a last comma, is ignored. A name with no dot, an IP address and a wildcard aren't domains. müller.de and xn--mller-kva.de are the same one.
- Every count is shown, however small, and any old edition can still be answered.
- If the person needed a service that the guide didn't offer them, even one that was added later, the adviser records it as a *missing service*. It blames no question, and editors get a list of these.
- Rewording is any change to what a person reads at that question: its text, its hint, or its answers' words, number or order. Changing where an answer leads isn't rewording. Nor is a change that doesn't show, such as a stray space, which is dropped when the question is saved.
- The ranking counts people, so someone whom one wording misleads three times counts once.
- An adviser may record the outcome of their own path.
- Each person may have up to 200 paths waiting. Paths that have outcomes don't count.
- Editors share one draft. Employees see none of it, and no count restarts, until it's published as a new *edition*.
- Someone who is partway through when an edition is published is told so, and may finish and save on the one that they began.
- Going back to an earlier wording starts a fresh count too. Moving a question keeps its count, and a removed question's counts can still be read.
- An adviser may correct any outcome, which moves its blame, even under an old wording.
- A question's rate is out of the people with an outcome who were still on the correct path when they reached it.
- Questions that misled equally many people share a rank. The one with the higher rate is listed first, and after that they go in the guide's order.
- Wrong turns, and missing services, go by how many people they affected. Ties are in alphabetical order, so that they don't show whose path was saved first.
- Two services, or two answers to one question, are the same if their names differ only in case, spacing or invisible characters.
- A question has 2 to 8 answers, a path has at most 12 questions, and a guide has at most 200.
- An answer can only be removed once it leads nowhere.
- A service is known by its name. The names of missing services are grouped in the same way, and shown in whichever of their spellings sorts first, with capitals before small letters.
- Editors read a missing service's name as the adviser typed it. They never see an employee's note or an adviser's reply.
- Advisers see the owner's address with their name, in Review and on the path, and Review's search finds it.
- A search of saved paths uses the first 200 bytes of what's typed.
- An unsaved note follows its writer to whichever result they reach next, for as long as they stay in the guide.
