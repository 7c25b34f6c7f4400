// The rules that run after every change, whichever mutation made it. If one is broken, nothing is
// saved. Each `proved require` has `stet prove` show that no mutation ever breaks its rule.
part of state

pub State is saved_state.Stored {
  keeps_members = true
  keeps_jobs = true
  staff_role = Role.pricing.rank  // The lowest rank for an export that takes `Staff`.

  fn rules(before: State, after: State, edit tx: saved_state.Tx) {
    State { names, stores } = after  // A new table won't compile until it's listed here.
    is_team = tx.role >= Role.pricing.rank

    only_own_name = names.all_changes(before.names, (member_id, _, _) => member_id == tx.user_id)
    tx.guard_rule("only the pricing team can set someone else's name", only_own_name or is_team)

    team_keeps_stores =
      stores.all_changes(before.stores, (_, _, row) => is_team and row is not none)
    kept_stores = tx.keeps_rule("only the pricing team adds or changes a store", team_keeps_stores)
    proved require kept_stores
  }
}
