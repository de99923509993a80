// What the server saves. Rows are held in memory, and each change is synced to a log on disk before
// the reply is sent. Every change has to pass the rules in state/rules.stet.
import server/members
import server/private_rows { Private }
import server/saved_state
import server/store
import ../share/aside { Reason }
import ../share/names { name_key }
import ../share/situation { Consent, SituationText }
import ../share/tree { Node, Route }
import ../share/verdict { Need, Verdict, verdict_on }
import ./addresses
import ./flaws
import ./revisions { OutcomeRevision }
import ./roles { Role }
import ./service_names

part state/lookups, state/rules, state/valid_editions

// A form shows the message that follows each `where`.
pub type UserName = Text
  where not it.is_blank() and it.char_count() <= 100, "Enter a name of up to 100 characters."

// The guide as it was published. Editions are numbered from 1.
pub data Edition { root: Node, published_at: Moment }

// `revision` goes up with each edit.
pub data SavedDraft { root: Node = :open, revision: Int = 0 }

pub type Note = Text where it.char_count() <= 1_000, "Keep this to 1,000 characters."

// A route only has a meaning in the edition that it was taken through.
pub data SavedPath { edition: Int, route: Route, note: Note, saved_at: Moment }

pub data PathIndexes { owner: store.Index<Text> }

pub PathIndexes is store.Indexes<Text, Private<SavedPath>> {
  fn add_keys(edit self, _id: Text, stored: Private<SavedPath>) { @owner.add(stored.owner) }
}

// No blame or count is saved. They're worked out from the path, its edition and this.
pub data Outcome {
  need: Need,
  reply: Note,
  adviser_id: Text,
  recorded_at: Moment,
  revision: OutcomeRevision,
}

// Every change gives a situation a new id. So an id stands for one spell of sharing one set of
// words, and once that's over, it's never heard of again.
pub data Situation { id: Text, words: SituationText, consent: Consent }

// `awaited` is by owner, and `shared` is by the situation's id.
pub data SituationIndexes { awaited: store.Index<Text>, shared: store.Index<Text> }

pub SituationIndexes is store.Indexes<Text, Private<Situation>> {
  fn add_keys(edit self, _path_id: Text, stored: Private<Situation>) {
    situation = stored.read_for_index(@shared)
    if situation.consent is :awaited { @awaited.add(stored.owner) }
    if situation.consent is :given { @shared.add_unique(situation.id) }
  }
}

// `root` is a copy of the draft. Trials are numbered from 1.
pub data Trial { root: Node, started_at: Moment }

// One of a trial's situations. `correct` leads to the needed service in that trial's copy.
pub data Pick { correct: Route }

pub data PickIndexes { trial: store.Index<Int> }

pub PickIndexes is store.Indexes<(Text, Int), Pick> {
  fn add_keys(edit self, key: (Text, Int), _pick: Pick) { @trial.add(key.1) }
}

// As with an outcome, no verdict or blame is saved.
pub data Try { route: Route }

// The situation's id, the trial's number and the id of the person who tried it.
pub type TryKey = (Text, Int, Text)

pub data TryIndexes { trial: store.Index<Int> }

pub TryIndexes is store.Indexes<TryKey, Try> {
  fn add_keys(edit self, key: TryKey, _try: Try) { @trial.add(key.1) }
}

// An invitation that hasn't been accepted. It belongs to the admin who last sent it.
pub data SentInvitation { sender_id: Text }

pub data InvitationIndexes { sender: store.Index<Text> }

pub InvitationIndexes is store.Indexes<Text, SentInvitation> {
  fn add_keys(edit self, _id: Text, sent: SentInvitation) { @sender.add(sent.sender_id) }
}

pub type State {
  // By user id. Email addresses are kept with the accounts, and only admins and advisers see those.
  pub names: store.Table<Text, UserName> = store.Table(),
  drafts: store.Table<Text, SavedDraft> = store.Table(),    // Its one row is under `draft_key`.
  pub editions: store.Table<Int, Edition> = store.Table(),  // by number
  pub paths: store.Table<Text, Private<SavedPath>, store.InMemory, PathIndexes> = store.Table(),

  // An outcome has the same id and the same owner as its path.
  pub outcomes: store.Table<Text, Private<Outcome>> = store.Table(),

  // A situation is under its path's id too, and has the same owner.
  pub situations: store.Table<Text, Private<Situation>, store.InMemory, SituationIndexes> =
    store.Table(),

  // So is the reason that a path is set aside, for as long as it is.
  pub asides: store.Table<Text, Private<Reason>> = store.Table(),

  // How often a path has been set aside or brought back, by its id. With no row, it never has.
  pub aside_changes: store.Table<Text, Int> = store.Table(),

  pub trials: store.Table<Int, Trial> = store.Table(),  // by number
  pub open_trial: Int? = none,

  // By the situation's id and the trial's number.
  pub picks: store.Table<(Text, Int), Pick, store.InMemory, PickIndexes> = store.Table(),
  pub tries: store.Table<TryKey, Try, store.InMemory, TryIndexes> = store.Table(),

  // By the invitee's user id. An invitation from before this table has no row, and is nobody's.
  pub invitations: store.Table<Text, SentInvitation, store.InMemory, InvitationIndexes> =
    store.Table(),
}

// The table was first called `moves`, and keeps that name on disk so that earlier data opens.
pub State is store.Tables { aside_changes as "moves" }

const draft_key = "guide"

pub fn State.draft(self) -> SavedDraft { @drafts.get(draft_key) else SavedDraft {} }
pub fn State.save_draft(edit self, take draft: SavedDraft) { @drafts.put(draft_key, draft) }

pub const database = saved_state.Database<State>.new()

// Users sign in with an email address that they've shown is theirs. Their session is in a cookie.
pub const store_options: saved_state.Options = saved_state.Options {
  members: members.Options {
    token_transport: :cookie,
    names: :confirmed_emails,
    // Any admin can demote or disable the rest, so that one who leaves can be removed.
    top_role: Role.admin.rank(),
  },
}
