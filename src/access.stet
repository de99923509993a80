// Who may see and do what. Queries and mutations ask these functions, and don't test the user
// themselves.
import calls
import ./roles { Duty }
import ./state { SavedDraft, State }

// A query passes `user.role`. A mutation passes `tx.role`, which is what the rules look at.
pub fn permit(rank: Int, duty: Duty) {
  if not roles.may(rank, duty) { fail calls.forbidden(refusal(duty)) }
}

table refusal(duty: Duty) -> Str {
  :advise        => "Only advisers can review saved paths and record outcomes."
  :see_ranking   => "Only editors and advisers can see the ranking."
  :edit_guide    => "Only editors can work on the guide."
  :manage_people => "Only admins can manage accounts."
}

pub fn draft(db: State, rank: Int) -> SavedDraft {
  permit(rank, :edit_guide)
  db.draft()
}
