// Who may see and do what. State's tables are private, so queries and mutations get their rows from
// these functions.
part of state

// The projects that this user may open, newest first.
pub fn State.projects_for(self, user: User) -> List<(Text, Project)> {
  if roles.is_lead(user.role) { @projects.all().reversed().to_list() } else { [] }
}
