// The rules that every change to the store has to pass.
part of state

pub State is saved_state.Stored {
  keeps_members = true
  keeps_jobs = true
  staff_role = Role.admin.rank()  // The lowest rank for an export that takes `Staff`.

  // This runs after every change, whichever mutation, job or sign-up made it. If a rule is broken,
  // nothing is saved. state.tests breaks each one on purpose.
  fn rules(before: State, after: State, edit tx: saved_state.Tx) {
    // A new table won't compile until it's listed here. Give it rules in one of the groups below.
    State {
      names: _,
      drafts: _,
      editions: _,
      paths: _,
      outcomes: _,
      situations: _,
      asides: _,
      aside_changes: _,
      trials: _,
      open_trial: _,
      picks: _,
      tries: _,
      invitations: _,
    } = after

    account_rules(before, after, edit tx)
    invitation_rules(before, after, edit tx)
    guide_rules(before, after, edit tx)

    // These four look inside private rows, so main.stet sees to it that no query can call them.
    path_rules(before, after, edit tx)
    outcome_rules(before, after, edit tx)
    situation_rules(before, after, edit tx)
    aside_rules(before, after, edit tx)

    trial_rules(before, after, edit tx)
    try_rules(before, after, edit tx)

    // A function only passes its helpers' `proved require` lines on to its callers if it has one of
    // its own. So this has the groups' rules proved of each mutation, and not of any two States.
    proved require true
  }

  // These run after every change too, and on all the rows when a new build starts.
  fn invariants(before: State, after: State, edit checks: saved_state.Checks) {
    are_distinct = after.editions.all_new_values(
      before.editions,
      edition => edition.root,
      root => not flaws.repeats_a_question(root),
    )
    kept_ids = checks.keeps_rule("no two questions in an edition have the same id", are_distinct)
    proved require kept_ids

    is_numbered = after.editions.all_changes(
      before.editions,
      (number, _, edition) => edition is not none and 1 <= number <= after.latest_edition(),
    )
    kept_numbers = checks.keeps_rule("editions are numbered from 1, with no hole", is_numbered)
    proved require kept_numbers

    // Those two rules cover this, but a proof can't follow them at a start, when `before` is empty.
    if before.latest_edition() == 0 { after.check_every_edition(edit checks) }

    proof fills_every_number(after)
    proved require if before.has_numbered_editions() and checks.have_passed() {
      after.has_numbered_editions()
    }

    proved require if before.has_valid_editions() and checks.have_passed() {
      after.has_distinct_questions()
    }
  }
}

fn account_rules(before: State, after: State, edit tx: saved_state.Tx) {
  State { names, .. } = after

  only_own_name = names.all_changes(before.names, (member_id, _, _) => member_id == tx.user_id)
  tx.guard_rule(
    "only an admin can set someone else's name",
    only_own_name or tx.role >= Role.admin.rank(),
  )

  // Every new account is given a name. An earlier build may have given an address two accounts.
  is_first_account = names.all_changes(before.names, (member_id, was, _) => {
    member = tx.members.get(member_id) else return true
    was is not none or not addresses.has_two_accounts(tx.members, member.name)
  })

  // Two people's joining at once can break this, so it has a message.
  tx.guard_rule(
    "no spelling of a domain gives an address a second account",
    is_first_account,
    message: "That email address already has an account.",
  )

  // Whoever can give a role can make an adviser, who reads everyone's paths.
  tx.guard_rule(
    "only admins give roles",
    tx.members.new_roles().is_empty() or roles.may(tx.role, :manage_people),
  )
}

fn invitation_rules(before: State, after: State, edit tx: saved_state.Tx) {
  is_tracked = after.invitations.all_changes(before.invitations, (id, _, sent) => {
    is_open = tx.members.get(id)?.invited == true
    if sent is some(it) { is_open and it.sender_id == tx.user_id } else { not is_open }
  })

  tx.guard_rule("an invitation is its last sender's until it's accepted or withdrawn", is_tracked)

  is_within_limit = after.invitations.all_new_values(
    before.invitations,
    sent => sent.sender_id,
    id => after.open_invitations(id) <= max_open_invitations,
  )
  tx.guard_rule("no admin sends more open invitations than the limit", is_within_limit)

  // Disabling or demoting someone changes no table of ours, so this looks at every sender.
  are_admins = after.invitation_senders().all(id => {
    tx.members.get(id) is some(sender) and not sender.disabled and sender.role == Role.admin.rank()
  })

  tx.guard_rule("only a serving admin has invitations open", are_admins)
}

fn guide_rules(before: State, after: State, edit tx: saved_state.Tx) {
  State { drafts, editions, .. } = after

  is_guide_untouched = drafts.all_changes(before.drafts, (_, _, _) => false)
    and editions.all_changes(before.editions, (_, _, _) => false)
  kept_editors = tx.keeps_rule(
    "only editors and admins change the guide",
    is_guide_untouched or roles.may(tx.role, :edit_guide),
  )
  proved require kept_editors

  editions_are_fixed = editions.all_old_rows(before.editions, _ => false)
  kept_editions = tx.keeps_rule("a published guide is never changed", editions_are_fixed)
  proved require kept_editions

  // This isn't an invariant, since lowering one of its limits would then refuse the old editions.
  is_sound = editions.all_new_values(
    before.editions,
    edition => edition.root,
    root => flaws.in_edition(root) is none,
  )
  kept_sound = tx.keeps_rule("each published branch ends at a different service", is_sound)
  proved require kept_sound
}

fn path_rules(before: State, after: State, edit tx: saved_state.Tx) {
  State { paths, .. } = after

  only_own_paths = paths.all_changes(
    before.paths,
    (_, old_path, new_path) => match (old_path, new_path) {
      (none, some(path)) | (some(path), none) => path.owner == tx.user_id
      else => false
    },
  )
  kept_owners =
    tx.keeps_rule("only its owner saves or withdraws a path, and nobody edits one", only_own_paths)
  proved require kept_owners

  is_within_limit = paths.all_new_values(
    before.paths,
    path => path.owner,
    owner => after.waiting_paths(owner) <= max_waiting_paths,
  )
  tx.guard_rule("nobody saves more waiting paths than the limit", is_within_limit)

  paths_are_real = paths.all_changes(before.paths, (_, _, stored) => {
    row = stored else return true
    row.read(private_rows.read_as(row.owner)) is some(path)
      and after.leads_to_service(path.edition, path.route)
  })

  kept_paths = tx.keeps_rule("a saved path leads to a service", paths_are_real)
  proved require kept_paths
}

fn outcome_rules(before: State, after: State, edit tx: saved_state.Tx) {
  State { paths, outcomes, .. } = after

  only_advisers = outcomes.all_changes(before.outcomes, (_, _, _) => tx.role == Role.adviser.rank())
  kept_advisers = tx.keeps_rule("only advisers record outcomes", only_advisers)
  proved require kept_advisers

  counts_stay = outcomes.all_changes(before.outcomes, (_, _, outcome) => outcome is not none)
    and paths.all_changes(before.paths, (id, _, path) => path is not none or not outcomes.has(id))
  kept_counts = tx.keeps_rule("neither an outcome nor its path is removed", counts_stay)
  proved require kept_counts

  outcomes_are_real = outcomes.all_changes(before.outcomes, (id, _, stored) => {
    row = stored else return true
    path_row = paths.get(id) else return false
    reader = private_rows.read_as(row.owner)
    path_row.read(reader) is some(path)
      and row.read(reader) is some(outcome)
      and after.is_possible_need(path.edition, outcome.need)
  })

  kept_outcomes = tx.keeps_rule("an outcome fits the guide that its person saw", outcomes_are_real)
  proved require kept_outcomes
}

fn situation_rules(before: State, after: State, edit tx: saved_state.Tx) {
  State { outcomes, situations, .. } = after

  is_by_right_hand = situations.all_changes(before.situations, (_, was, now) => {
    if inside(now) is some(answered) and answered.consent is not :awaited {
      was?.owner == tx.user_id and now?.owner == tx.user_id and inside(was)?.words == answered.words
    } else {
      tx.role == Role.adviser.rank()
    }
  })

  kept_hands =
    tx.keeps_rule("only advisers write a situation, and only its owner answers", is_by_right_hand)
  proved require kept_hands

  asks_again = outcomes.all_changes(before.outcomes, (id, was, now) => {
    situation = inside(situations.get(id)) else return true
    situation.consent is :awaited
      or (inside(was) is some(a) and inside(now) is some(b) and is_same_service(a.need, b.need))
  })

  kept_asking = tx.keeps_rule("a correction to the needed service asks again", asks_again)
  proved require kept_asking

  leave_trials = situations.all_changes(before.situations, (_, was, _) => {
    ended = inside(was) else return true
    after.picks.count_under(ended.id) == 0 and after.tries.count_under(ended.id) == 0
  })

  kept_leaving =
    tx.keeps_rule("a situation that changes leaves every trial, with its tries", leave_trials)
  proved require kept_leaving

  have_causes = situations.all_changes(before.situations, (id, _, _) => situation_fits(after, id))
    and outcomes.all_changes(before.outcomes, (id, _, _) => situation_fits(after, id))
  tx.guard_rule("a situation goes with its owner's wrong or missing result", have_causes)
}

fn situation_fits(db: State, path_id: Str) -> Bool {
  situation = db.situations.get(path_id) else return true
  db.paths.get(path_id)?.owner == situation.owner
    and verdict_of(db, path_id) is some(:wrong | :missing)
}

fn aside_rules(before: State, after: State, edit tx: saved_state.Tx) {
  State { paths, outcomes, asides, aside_changes, .. } = after

  is_adviser = tx.role == Role.adviser.rank()
  is_by_adviser = asides.all_changes(before.asides, (id, _, _) => is_adviser or not paths.has(id))
    and aside_changes.all_changes(
      before.aside_changes,
      (id, _, _) => is_adviser or not paths.has(id),
    )
  kept_advisers = tx.keeps_rule("only advisers set a path aside or bring it back", is_by_adviser)
  proved require kept_advisers

  follow_paths = asides.all_changes(
    before.asides,
    (id, _, now) => now is none or now?.owner == paths.get(id)?.owner,
  ) and paths.all_changes(before.paths, (id, _, now) => now is not none or not asides.has(id))
  kept_paths = tx.keeps_rule("a reason has its path's owner, and goes when that does", follow_paths)
  proved require kept_paths

  // The ranking leaves out what's set aside, and every wrong result has to be blamed there.
  blame_stays = asides.all_changes(
    before.asides,
    (id, _, now) => now is none or verdict_of(after, id) != Verdict.wrong,
  )
  kept_blame = tx.keeps_rule("a wrong result is never set aside", blame_stays)
  proved require kept_blame

  ends_on_record = outcomes.all_changes(before.outcomes, (id, _, _) => not asides.has(id))
  kept_ending = tx.keeps_rule("recording an outcome ends the setting aside", ends_on_record)
  proved require kept_ending
}

fn trial_rules(before: State, after: State, edit tx: saved_state.Tx) {
  State { trials, open_trial, picks, .. } = after

  are_untouched =
    trials.all_changes(before.trials, (_, _, _) => false) and open_trial == before.open_trial
  kept_editors = tx.keeps_rule(
    "only editors and admins start or close a trial",
    are_untouched or roles.may(tx.role, :edit_guide),
  )
  proved require kept_editors

  copies_are_fixed = trials.all_changes(before.trials, (_, was, now) => {
    was is none and now is some(trial) and flaws.in_edition(trial.root) is none
  })

  kept_copies =
    tx.keeps_rule("a trial's copy is fit to publish, and is never changed", copies_are_fixed)
  proved require kept_copies

  only_new_opens = open_trial is none
    or open_trial == before.open_trial
    or (before.open_trial is none and open_trial is some(number) and not before.trials.has(number))
  kept_closed =
    tx.keeps_rule("a trial only opens as it starts, when no other is open", only_new_opens)
  proved require kept_closed

  picks_are_fixed = picks.all_changes(before.picks, ((situation_id, trial), was, now) => {
    pick = now else return not after.is_shared(situation_id)
    was is none
      and not before.trials.has(trial)
      and after.is_shared(situation_id)
      and after.copy_has_service_at(trial, pick.correct)
  })

  tx.guard_rule("a situation is in a trial from its start, until it isn't shared", picks_are_fixed)
}

fn try_rules(before: State, after: State, edit tx: saved_state.Tx) {
  are_own = after.tries.all_changes(before.tries, ((_, trial, person), was, now) => {
    made = now else return true
    was is none
      and person == tx.user_id
      and roles.may(tx.role, :try_situations)
      and before.open_trial == trial
      and after.copy_has_service_at(trial, made.route)
  })

  kept_tries = tx.keeps_rule(
    "a try is an employee's own way to a service in the open trial, and isn't changed",
    are_own,
  )
  proved require kept_tries

  follow_picks = after.tries.all_changes(before.tries, ((situation_id, trial, person), _, now) => {
    is_picked = after.picks.has((situation_id, trial))
    if now is none { not is_picked } else { is_picked and after.sharer_of(situation_id) != person }
  })

  tx.guard_rule(
    "a try is at someone else's situation, and stays for as long as that does",
    follow_picks,
  )
}

fn inside<T: Copy>(stored: Private<T>?) -> T? {
  row = try stored
  copy row.read(private_rows.read_as(row.owner))
}

fn verdict_of(db: State, path_id: Str) -> Verdict? {
  path = try inside(db.paths.get(path_id))
  verdict_on(path.route, inside(db.outcomes.get(path_id))?.need)
}
