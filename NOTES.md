# Notes

## Open questions
Please answer the first four before a release, since each permits a harm that we've reproduced.
- **May an editor be able to work out one person's path?** Every count is shown, even a count of 1, and any old edition can still be answered. So an editor can publish a wording, replace it at once, and send its link to one person, whose answers are then that wording's whole count. Hiding small counts would make this harder, but leave a small office with no ranking. Closing old editions after a day would narrow it, and stop bookmarks adding to old counts.
- **May anyone join, under any name?** A stranger can join under a colleague's name, and advisers see only names, so they can't tell whose path it is. The alternatives are to need an invitation (share/joining.stet), or to show advisers email addresses.
- **Is an admin trusted with everyone's paths?** They can invite a second account of their own as an adviser. Stopping that would need a second admin to approve each adviser.
- **Should an admin's invitations end when they're disabled?** They work for the rest of their week, so a removed admin can come back by one. Ending them would also turn away the colleagues whom they invited.
- **What if the person needed a service that the guide didn't offer them?** Then there's no correct path to compare with, and no answer would have been right. The adviser records it as a *missing service*. It blames no question, and editors get a list of these. That also goes for a service that was added after the person answered.
- **What counts as rewording?** We took it to be any change to what a person reads at that question: its text, its hint, or its answers' words, number or order. Changing where an answer leads isn't rewording. Nor is a change that doesn't show, such as a stray space, which is dropped when the question is saved.
- **Is the ranking by people or by results?** The brief says people, so someone whom one wording misleads three times counts once.
- **May an adviser record the outcome of their own path?** We allow it, since an office may have only one. It adds at most one person to any count.
- **Is 200 the right limit on one person's waiting paths?** The brief has none, but without one a single account can break the Review screen for good. Paths that have outcomes don't count. Some hundreds of accounts could still do it, unless joining needs an invitation.

## Rules that always hold
| Who | May see | May do |
|-|-|-|
| Employee | The published guide, and their own saved paths with their outcomes | Answer the guide, save the result, and withdraw it until it has an outcome |
| Adviser | Also everyone's saved paths, and the ranking | Also record and correct outcomes |
| Editor | What an employee sees, the draft, and the ranking, which names nobody | What an employee does, and edit and publish the guide |
| Admin | What an editor sees, and the list of accounts | What an editor does, and invite people, give roles and disable accounts |

1. Every branch of a published guide ends at a service, and no two end at the same one.
2. Nobody but me and the advisers can see my saved paths.
3. Nobody can save a path under my account, or change one that I've saved.
4. A saved path really leads to a service, in the guide as I saw it.
5. Only advisers record outcomes. Editors and admins can't.
6. Each wrong result is blamed on exactly one question: the last one that the path taken shares with the correct path. A right result is blamed on none.
7. Rewording a question starts a fresh count, and the old count is kept. A wrong result counts against the words that the person read, however late its outcome is recorded.
8. A published guide is never changed or removed, and neither an outcome nor its path is ever removed.
9. A question keeps its id through every edit, and no two in an edition share one. Editions are numbered from 1, with no hole.
10. Only admins invite people, give roles or disable accounts.

## Other rules
- Editors share one draft. Employees see none of it, and no count restarts, until it's published as a new *edition*.
- Someone who is partway through when an edition is published is told so, and may finish and save on the one that they began.
- Going back to an earlier wording starts a fresh count too. Moving a question keeps its count, and a removed question's counts can still be read.
- An adviser may correct any outcome, which moves its blame, even under an old wording.
- A question's rate is out of the people with an outcome who were still on the correct path when they reached it.
- Questions that misled equally many people share a rank. The one with the higher rate is listed first, and after that they go in the guide's order.
- Wrong turns, and missing services, go by how many people they affected. Ties are in alphabetical order, so that they don't show whose path was saved first.
- Two services, or two answers to one question, are the same if their names differ only in case, spacing or invisible characters.
- A question has 2 to 8 answers, a path has at most 12 questions, and a guide has at most 200.
- An answer can only be removed once it leads nowhere.
- A service is known by its name. The names of missing services are grouped in the same way, and shown in whichever of their spellings sorts first, with capitals before small letters.
- Editors read a missing service's name as the adviser typed it. They never see an employee's note or an adviser's reply.
- A search of saved paths uses the first 200 bytes of what's typed.
- An unsaved note follows its writer to whichever result they reach next, for as long as they stay in the guide.
