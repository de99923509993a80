// The situations that their owners share, as the ranking's readers get them.
import fields
import text_search
import ../share/blame { find_fork }
import ../share/names { name_key }
import ./access { SharedCase, is_being_shared }
import ./roles
import ./state { State }
import ./tally { History }

pub data SharedSituation { key id: Text, words: Text, needed: Text }

pub SharedSituation is fields.Fields

pub spec fn are_shared(db: State, situations: [SharedSituation]) -> Bool {
  every it in situations { is_being_shared(db, it.id, it.words) }
}

pub fn all(db: State, rank: Int) -> List<SharedSituation> {
  claim if succeeds { are_shared(db, result) }

  in_order(access.shared_cases(db, rank)).map(it => shown(db, it))
}

pub fn find(db: State, rank: Int, id: Str) -> SharedSituation? {
  claim if succeeds and result is some(it) { it.id == id and is_being_shared(db, id, it.words) }

  access.shared_case(db, rank, id).map(it => shown(db, it))
}

// What a situation is listed under. A wording goes by the edition in which its count began.
pub type Heading = wording(question_id: Text, first_edition: Int) | missing(name_key: Text)

pub type Listing = Map<Heading, List<SharedSituation>>

pub spec fn is_from(listing: Listing, situations: [SharedSituation]) -> Bool {
  situations.is_empty() or any _, listed in listing { identical(listed[..], situations) }
}

pub fn by_heading(db: State, rank: Int, histories: Map<Text, History>) -> Listing {
  claim succeeds == roles.may(rank, :see_ranking)
  claim if succeeds {
    every _, listed in result { are_shared(db, listed) }
  }

  var found = Listing()
  for shared in in_order(access.shared_cases(db, rank)) {
    found.get_or_insert(heading_for(db, shared, histories), []).push(shown(db, shared))
  }

  found
}

// No order may show whose path was saved or shared first, and an id's digits are random.
pub fn sort_key(words: Str, id: Str) -> (Text, Text, Text) { (text_search.fold(words), words, id) }

fn in_order(cases: [SharedCase]) -> List<SharedCase> {
  cases.sorted_by(it => sort_key(it.words, it.id))
}

fn shown(db: State, shared: SharedCase) -> SharedSituation {
  SharedSituation {
    id: shared.id,
    words: shared.words,
    needed: db.name_of_need(shared.edition, shared.need),
  }
}

fn heading_for(db: State, shared: SharedCase, histories: Map<Text, History>) -> Heading {
  match shared.need {
    :missing(name) => :missing(name_key(name))
    :offered(correct) => {
      some(some(fork)) = db.editions.read(
        shared.edition,
        it => find_fork(it.root, shared.taken, correct),
      ) else panic("a right result has no situation")
      :wording(fork.question_id, histories[fork.question_id].first_edition_for(shared.edition))
    }
  }
}
