// Finds and counts what's saved. Nothing here looks inside a private row.
part of state

// The number of the newest edition, or 0 if there's none.
pub fn State.latest_edition(self) -> Int { @editions.size() }

pub fn State.published_root(self) -> Node { @editions.get(@latest_edition())?.root else :open }

// For an edition that's known to exist, as a saved path's does.
pub fn State.root_of(self, edition: Int) -> Node {
  @editions.get(edition)?.root else panic("editions are never removed")
}

// This doesn't copy the edition, so a list can call it for each of its rows.
pub fn State.service_name(self, edition: Int, route: [Int]) -> Text {
  @editions.read(edition, it => Text(it.root.service_at(route).name))
    else panic("editions are never removed")
}

pub fn State.name_of_need(self, edition: Int, need: Need) -> Text {
  match need {
    :offered(route) => @service_name(edition, route)
    :missing(name) => name
  }
}

pub fn State.leads_to_service(self, edition: Int, route: [Int]) -> Bool {
  @editions.get(edition) is some(published) and published.root.has_service_at(route)
}

// Calling a service missing when the guide offered it would let a question escape its blame.
pub fn State.is_possible_need(self, edition: Int, need: Need) -> Bool {
  match need {
    :offered(route) => @leads_to_service(edition, route)
    :missing(name) =>
      @editions.get(edition) is some(published) and not service_names.offers(published.root, name)
  }
}

// Of two needs for the same path.
pub fn is_same_service(a: Need, b: Need) -> Bool {
  match (a, b) {
    (:missing(one), :missing(other)) => name_key(one) == name_key(other)
    else => a == b
  }
}

fn State.sharer_of(self, situation_id: Str) -> Text? {
  (_, stored) = try @situations.find(it => it.shared, situation_id)
  stored.owner
}

fn State.is_shared(self, situation_id: Str) -> Bool { @sharer_of(situation_id) is not none }

// The ids of the situations that are still in a trial.
pub fn State.picked_for(self, trial: Int) -> List<Text> {
  claim every id: Text { result.has(id) == (@picks.row((id, trial)) is not none) }

  @picks.all_with_key(it => it.trial, trial).keys().map(key => key.0)
}

pub fn State.tries_in(self, trial: Int) -> List<(TryKey, Try)> {
  claim every entry in result { entry.0.1 == trial and @tries.row(entry.0) == entry.1 }
  claim every key: TryKey {
    if key.1 == trial and @tries.row(key) is not none {
      any entry in result { entry.0 == key }
    }
  }

  claim every j in 0..result.size {
    every i in 0..j { result[i].0 != result[j].0 }
  }

  @tries.all_with_key(it => it.trial, trial).to_list()
}

// The outcomes that the ranking counts, by their paths' ids.
pub fn State.counted_outcomes(self) -> List<(Text, Private<Outcome>)> {
  claim identical(result[..], @outcomes.entries().filter(it => @asides.row(it.0) is none)[..])

  var rows = @outcomes.all().to_list()
  rows.retain(it => not @asides.has(it.0))
  rows
}

// The real counts, ranks and totals are worked out from these four alone.
pub spec fn State.has_real_data_of(self, other: State) -> Bool {
  identical(@editions, other.editions)
    and identical(@paths, other.paths)
    and identical(@outcomes, other.outcomes)
    and identical(@asides, other.asides)
}

pub fn State.copy_has_service_at(self, trial: Int, route: [Int]) -> Bool {
  @trials.get(trial) is some(started) and started.root.has_service_at(route)
}

// Only its owner can remove a path, so with no limit one account could fill the server for good.
pub const max_waiting_paths = 200

pub fn State.waiting_paths(self, owner: Str) -> Int {
  @paths
    .all_with_key(it => it.owner, owner)
    .keys()
    .count(id => not @outcomes.has(id) and not @asides.has(id))
}

// One change has to withdraw them all, so with no limit an admin could avoid being removed.
pub const max_open_invitations = 10_000

pub fn State.open_invitations(self, sender_id: Str) -> Int {
  @invitations.count_by(it => it.sender, sender_id)
}

// Every change calls this, so it reads just one invitation for each sender.
fn State.invitation_senders(self) -> List<Text> {
  var senders = List<Text>()
  loop {
    [next] = @invitations.all_by(it => it.sender).after(senders.last()).limit(1).values()
      else return senders
    senders.push(next.sender_id)
  }
}
