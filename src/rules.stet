// The rules that every change has to obey, whichever mutation made it. If one is broken, nothing is
// saved.
part of state

pub State is saved_state.Stored {
  keeps_members = true
  keeps_jobs = true
  staff_role = Role.lead.rank()

  fn rules(before: State, after: State, edit tx: saved_state.Tx) {
    State { names, projects, crew, beams } = after
    is_lead = roles.is_lead(tx.role)

    only_own_name = names.all_changes(before.names, (id, _, _) => id == tx.user_id)
    tx.guard_rule("only a lead sets someone else's name", is_lead or only_own_name)

    is_setup_unchanged = projects.all_changes(before.projects, (_, _, _) => false)
      and crew.all_changes(before.crew, (_, _, _) => false)
      and beams.all_changes(before.beams, (_, _, _) => false)
    kept_setup = tx.keeps_rule("only a lead sets up a project", is_lead or is_setup_unchanged)
    proved require kept_setup
  }
}
