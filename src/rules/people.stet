// The rules about people's names.
part of state

fn only_curators_name_others(before: State, after: State, edit tx: saved_state.Tx) {
  only_own_name = after.names.all_changes(before.names, (id, _, _) => id == tx.user_id)

  is_kept =
    tx.keeps_rule("only a curator sets someone else's name", is_by_curator(tx) or only_own_name)
  proved require is_kept
}

fn nobody_takes_anothers_name(before: State, after: State, edit tx: saved_state.Tx) {
  takes_no_name = after.names.all_changes(before.names, (id, earlier, later) => {
    name = later else return true
    id != tx.user_id or earlier is none or earlier == later or after.count_called(name) == 1
  })

  tx.guard_rule("nobody changes their name to match someone else's", takes_no_name)
}

fn State.count_called(self, name: Str) -> Int {
  @names.all().values().count(other => name_key(other) == name_key(name))
}
