// Who may see and do what. Queries and mutations ask here, and don't test the user themselves.
// Everyone who is signed in may read the catalog.
import calls
import server/backend { User }
import server/private_rows
import ../share/votes { Choice }
import ./roles
import ./roles { Role }
import ./state { Core, Remark, State }

pub type Action = vote | edit_catalog | set_target | approve | run_rounds | manage_people

// Says why a role may not do something, or none if it may. The first row that matches wins.
table refusal(role: Role, action: Action) -> Str? {
  :geologist | :vote          => none
  :curator   | :vote          => "Only geologists vote."
  :curator   | _              => none
  :geologist | :edit_catalog  => "Only the curator can change the catalog."
  :geologist | :set_target    => "Only the curator can set how many boxes must go."
  :geologist | :approve       => "Only the curator can approve a disposal."
  :geologist | :run_rounds    => "Only the curator can run a round."
  :geologist | :manage_people => "Only the curator can manage people."
}

// The page asks this, so that it offers only what the server would allow.
pub fn allowed(rank: Int) -> List<Action> {
  Action.all.filter(action => refusal(roles.with_rank(rank), action) is none)
}

pub fn permit(rank: Int, action: Action) {
  if refusal(roles.with_rank(rank), action) is some(reason) { fail calls.forbidden(reason) }
}

pub fn core(db: State, id: Str) -> Core {
  db.cores.get(id) else fail calls.not_found("That core isn't in the catalog.")
}

pub fn shelved_core(db: State, id: Str) -> Core {
  found = core(db, id)
  if found.disposal is not none {
    fail calls.invalid("{found.name} has been disposed of, so it can't be changed or voted on.")
  }

  found
}

// This is the only way for a query or a mutation to look inside a vote, as main.stet claims.
pub fn own_vote(db: State, user: User, core_id: Str) -> Choice? {
  claim if result is not none { db.votes.row((core_id, user.id))?.owner == user.id }

  stored = try db.votes.get((core_id, user.id))
  stored.read(private_rows.read_as(user.id))?.choice
}

pub fn is_author(user_id: Str, remark: Remark) -> Bool { remark.author_id == user_id }

pub fn permit_author(user_id: Str, remark: Remark) {
  if not is_author(user_id, remark) { fail calls.forbidden("That isn't your remark.") }
}
