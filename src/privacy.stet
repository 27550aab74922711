// Proves that no query about the library shows how anyone else voted, or whether they did, apart
// from the totals. Nothing calls this code.
import calls { CallError }
import error
import extra/data_table { Query }
import server/backend { Now, User }
import server/private_rows { Private }
import ./account
import ./catalog
import ./cores
import ./formations
import ./history
import ./imports
import ./proposal
import ./remarks
import ./rounds
import ./state { State, Vote }

// Someone's vote, which may be their first on that core or may replace one.
pub data Secret { core_id: Text, voter_id: Text, vote: Private<Vote> }

// A refusal could give a vote away too, so it's caught and compared.
type Outcome<T> = replied(T) | refused(CallError) | failed(error.Error)

fn outcome<T>(ask: fn() -> T fails CallError | error.Error) -> Outcome<T> {
  reply = ask() catch failure {
    return match failure {
      CallError(refusal) => :refused(refusal)
      error.Error(fault) => :failed(fault)
    }
  }

  :replied(reply)
}

// ## One proof for each query that takes the State

pub fn in_my_name(edit db: State, user: User, secret: Secret) -> ProofOnly<Bool> {
  require secret.voter_id != user.id
  claim succeeds and result

  before = outcome(() => account.my_name(user, db))
  db.votes.put((secret.core_id, secret.voter_id), secret.vote)
  after = outcome(() => account.my_name(user, db))
  proof_only(identical(before, after))
}

pub fn in_formation_names(edit db: State, user: User, secret: Secret) -> ProofOnly<Bool> {
  require secret.voter_id != user.id
  claim succeeds and result

  before = outcome(() => catalog.formation_names(user, db))
  db.votes.put((secret.core_id, secret.voter_id), secret.vote)
  after = outcome(() => catalog.formation_names(user, db))
  proof_only(identical(before, after))
}

pub fn in_core_list(edit db: State, user: User, secret: Secret, query: Query) -> ProofOnly<Bool> {
  require secret.voter_id != user.id
  claim succeeds and result

  before = outcome(() => cores.list(user, db, query))
  db.votes.put((secret.core_id, secret.voter_id), secret.vote)
  after = outcome(() => cores.list(user, db, query))
  proof_only(identical(before, after))
}

pub fn in_summary(edit db: State, user: User, secret: Secret) -> ProofOnly<Bool> {
  require secret.voter_id != user.id
  claim succeeds and result

  before = outcome(() => cores.summary(user, db))
  db.votes.put((secret.core_id, secret.voter_id), secret.vote)
  after = outcome(() => cores.summary(user, db))
  proof_only(identical(before, after))
}

pub fn in_core(edit db: State, user: User, secret: Secret, id: Text) -> ProofOnly<Bool> {
  require secret.voter_id != user.id
  claim succeeds and result

  before = outcome(() => cores.one(user, db, id))
  db.votes.put((secret.core_id, secret.voter_id), secret.vote)
  after = outcome(() => cores.one(user, db, id))
  proof_only(identical(before, after))
}

pub fn in_formations(edit db: State, user: User, secret: Secret) -> ProofOnly<Bool> {
  require secret.voter_id != user.id
  claim succeeds and result

  before = outcome(() => formations.list(user, db))
  db.votes.put((secret.core_id, secret.voter_id), secret.vote)
  after = outcome(() => formations.list(user, db))
  proof_only(identical(before, after))
}

pub fn in_formation_records(edit db: State, user: User, secret: Secret) -> ProofOnly<Bool> {
  require secret.voter_id != user.id
  claim succeeds and result

  before = outcome(() => formations.records(user, db))
  db.votes.put((secret.core_id, secret.voter_id), secret.vote)
  after = outcome(() => formations.records(user, db))
  proof_only(identical(before, after))
}

pub fn in_proposal(edit db: State, user: User, secret: Secret) -> ProofOnly<Bool> {
  require secret.voter_id != user.id
  claim succeeds and result

  before = outcome(() => proposal.current(user, db))
  db.votes.put((secret.core_id, secret.voter_id), secret.vote)
  after = outcome(() => proposal.current(user, db))
  proof_only(identical(before, after))
}

pub fn in_history(edit db: State, user: User, secret: Secret) -> ProofOnly<Bool> {
  require secret.voter_id != user.id
  claim succeeds and result

  before = outcome(() => history.list(user, db))
  db.votes.put((secret.core_id, secret.voter_id), secret.vote)
  after = outcome(() => history.list(user, db))
  proof_only(identical(before, after))
}

pub fn in_record(edit db: State, user: User, secret: Secret, number: Int) -> ProofOnly<Bool> {
  require secret.voter_id != user.id
  claim succeeds and result

  before = outcome(() => history.one(user, db, number))
  db.votes.put((secret.core_id, secret.voter_id), secret.vote)
  after = outcome(() => history.one(user, db, number))
  proof_only(identical(before, after))
}

pub fn in_remarks(edit db: State, user: User, secret: Secret, id: Text) -> ProofOnly<Bool> {
  require secret.voter_id != user.id
  claim succeeds and result

  before = outcome(() => remarks.on_core(user, db, id))
  db.votes.put((secret.core_id, secret.voter_id), secret.vote)
  after = outcome(() => remarks.on_core(user, db, id))
  proof_only(identical(before, after))
}

pub fn in_phase(edit db: State, user: User, secret: Secret, now: Now) -> ProofOnly<Bool> {
  require secret.voter_id != user.id
  claim succeeds and result

  before = outcome(() => rounds.phase(user, db, now))
  db.votes.put((secret.core_id, secret.voter_id), secret.vote)
  after = outcome(() => rounds.phase(user, db, now))
  proof_only(identical(before, after))
}

pub fn in_round_records(edit db: State, user: User, secret: Secret) -> ProofOnly<Bool> {
  require secret.voter_id != user.id
  claim succeeds and result

  before = outcome(() => rounds.records(user, db))
  db.votes.put((secret.core_id, secret.voter_id), secret.vote)
  after = outcome(() => rounds.records(user, db))
  proof_only(identical(before, after))
}

pub fn in_matching_ids(
  edit db: State,
  user: User,
  secret: Secret,
  query: Query,
) -> ProofOnly<Bool> {
  require secret.voter_id != user.id
  claim succeeds and result

  before = outcome(() => rounds.matching_ids(user, db, query))
  db.votes.put((secret.core_id, secret.voter_id), secret.vote)
  after = outcome(() => rounds.matching_ids(user, db, query))
  proof_only(identical(before, after))
}

pub fn in_pick_count(
  edit db: State,
  user: User,
  secret: Secret,
  ids: List<Text>,
) -> ProofOnly<Bool> {
  require secret.voter_id != user.id
  claim succeeds and result

  before = outcome(() => rounds.count_picks(user, db, ids))
  db.votes.put((secret.core_id, secret.voter_id), secret.vote)
  after = outcome(() => rounds.count_picks(user, db, ids))
  proof_only(identical(before, after))
}

pub fn in_latest_import(edit db: State, user: User, secret: Secret) -> ProofOnly<Bool> {
  require secret.voter_id != user.id
  claim succeeds and result

  before = outcome(() => imports.latest(user, db))
  db.votes.put((secret.core_id, secret.voter_id), secret.vote)
  after = outcome(() => imports.latest(user, db))
  proof_only(identical(before, after))
}

pub fn in_undo_preview(edit db: State, user: User, secret: Secret, number: Int) -> ProofOnly<Bool> {
  require secret.voter_id != user.id
  claim succeeds and result

  before = outcome(() => imports.preview_undo(user, db, number))
  db.votes.put((secret.core_id, secret.voter_id), secret.vote)
  after = outcome(() => imports.preview_undo(user, db, number))
  proof_only(identical(before, after))
}
