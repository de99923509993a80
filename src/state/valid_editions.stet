// What the counts' proofs take for granted about the editions, and how `State.invariants` shows it.
part of state

pub spec fn State.has_valid_editions(self) -> Bool {
  @has_numbered_editions() and @has_distinct_questions()
}

spec fn State.has_distinct_questions(self) -> Bool {
  every number: Int {
    if @editions.row(number) is some(edition) { flaws.has_distinct_questions(edition.root) }
  }
}

spec fn State.has_numbered_editions(self) -> Bool {
  every number: Int {
    (@editions.row(number) is not none) == (1 <= number <= @latest_edition())
  }
}

fn State.check_every_edition(self, edit checks: saved_state.Checks) {
  claim if checks.have_passed() { @has_valid_editions() }

  proof fills_every_number(self)
  is_numbered = @editions.all().keys().all(number => 1 <= number <= @latest_edition())
  checks.guard_rule("the stored editions have no hole", is_numbered)
  checks.guard_rule("no stored edition repeats a question", @repeats_no_question())
}

fn State.repeats_no_question(self) -> Bool {
  claim if result and @has_numbered_editions() { @has_distinct_questions() }

  for number in 1..@latest_edition() + 1 {
    if @editions.get(number) is some(edition) and flaws.repeats_a_question(edition.root) {
      return false
    }
  }

  true
}

pub proof fn new_state_is_valid() { claim State {}.has_valid_editions() }

// If N editions have numbers from 1 to N, none of those numbers can be left over.
proof fn fills_every_number(db: State) {
  claim if every number: Int {
    db.editions.row(number) is none or 1 <= number <= db.latest_edition()
  } {
    db.has_numbered_editions()
  }

  if every entry in db.editions.entries() { 1 <= entry.0 <= db.latest_edition() } {
    pigeonhole_in_range(db.editions.entries(), entry => entry.0, 1, db.latest_edition() + 1)
  }
}
