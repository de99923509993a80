// Each account has one role, which is saved as its rank (`user.role`). A higher rank doesn't
// include a lower one, so ask `may` and don't compare ranks.

pub type Role = employee | adviser | editor | admin

// The gap is for roles that are added later, since a saved rank can't change its meaning.
pub table Role.rank(self) -> Int {
  :employee => 0
  :adviser  => 1
  :editor   => 2
  :admin    => 5
}

pub table with_rank(rank: Int) -> Role {
  1    => :adviser
  2    => :editor
  5    => :admin
  else => :employee
}

claim every role: Role { with_rank(role.rank()) == role }

// Anyone may answer the guide and save their own paths. These are the duties beyond that.
pub type Duty = advise | see_ranking | edit_guide | manage_people | try_situations

table has_duty(role: Role, duty: Duty) -> Bool {
  :employee | :try_situations             => true
  :adviser  | :advise or :see_ranking     => true
  :editor   | :edit_guide or :see_ranking => true
  :admin    | :edit_guide or :see_ranking or :manage_people => true
  _         | _                           => false
}

pub fn may(rank: Int, duty: Duty) -> Bool {
  // The rules and the code both call this, so only these claims would notice a mistake in it.
  claim if duty is :advise { result == (rank == Role.adviser.rank()) }
  claim if duty is :edit_guide {
    result == (rank == Role.editor.rank() or rank == Role.admin.rank())
  }

  claim if duty is :manage_people { result == (rank == Role.admin.rank()) }
  claim if duty is :see_ranking {
    result
      == (rank == Role.adviser.rank() or rank == Role.editor.rank() or rank == Role.admin.rank())
  }

  // Whoever can read a trial's answers can't take part.
  claim if duty is :try_situations {
    result
      == (rank != Role.adviser.rank() and rank != Role.editor.rank() and rank != Role.admin.rank())
  }

  has_duty(with_rank(rank), duty)
}
