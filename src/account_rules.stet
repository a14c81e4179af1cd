// The part of `State.rules` that's about accounts. An account has a row in `names` for as long as
// it exists.
part of state

fn check_admissions(before: State, after: State, edit tx: saved_state.Tx) {
  is_admin = tx.role >= Role.admin.rank()

  starts_out_waiting = after.names.all_changes(before.names, (id, was, _) => {
    was is not none or not after.is_admitted(id)
  })

  kept_waiting =
    tx.keeps_rule("a new account waits, unless an admin made it", is_admin or starts_out_waiting)
  proved require kept_waiting

  admits_nobody = after.unadmitted.all_changes(before.unadmitted, (id, _, row) => {
    row is not none or not after.names.has(id)
  })

  kept_by_admin = tx.keeps_rule("only an admin admits an account", is_admin or admits_nobody)
  proved require kept_by_admin

  is_same_trips = after.trips.all_changes(before.trips, (_, _, _) => false)
  kept_no_trips = tx.keeps_rule(
    "an account that isn't admitted logs no trip",
    before.is_admitted(tx.user_id) or is_same_trips,
  )
  proved require kept_no_trips
}

fn check_names(before: State, after: State, edit tx: saved_state.Tx) {
  user_id = copy tx.user_id
  (is_coordinator, is_admin) = (tx.role >= Role.coordinator.rank(), tx.role >= Role.admin.rank())

  only_own_name = after.names.all_changes(before.names, (id, _, _) => id == user_id)
  kept_names =
    tx.keeps_rule("only a coordinator sets someone else's name", only_own_name or is_coordinator)
  proved require kept_names

  only_while_waiting = after.names.all_changes(before.names, (id, was, name) => {
    was is none or name is none or (id == user_id and not before.is_admitted(id))
  })

  kept_renaming = tx.keeps_rule(
    "only an admin renames someone else, or an account that's admitted",
    is_admin or only_while_waiting,
  )
  proved require kept_renaming
}
