// The proof that what's read about one project doesn't depend on the rows of any other.
part of state

// Two states have the same names, and the same rows for this project. The rest may differ freely.
pub spec fn State.agrees_with(self, other: State, project_id: Str) -> Bool {
  identical(@names, other.names)
    and identical(@projects.row(project_id), other.projects.row(project_id))
    and agree_in(@crew, other.crew, project_id)
    and agree_in(@beams, other.beams, project_id)
    and agree_in(@requests, other.requests, project_id)
}

spec fn agree_in<K: store.SavedKey, V: Copy + Owned>(
  a: store.Table<(Text, K), V>,
  b: store.Table<(Text, K), V>,
  project_id: Str,
) -> Bool {
  every id: K { identical(a.row((project_id, id)), b.row((project_id, id))) }
}

proof fn same_rows<K: store.SavedKey + Ordered, V: Copy + Owned>(
  a: store.Table<(Text, K), V>,
  b: store.Table<(Text, K), V>,
  project_id: Str,
) {
  require agree_in(a, b, project_id)
  claim identical(rows_in(a, project_id), rows_in(b, project_id))

  (in_a, in_b) = (rows_in(a, project_id), rows_in(b, project_id))
  prove every row in in_a {
    any other in in_b { identical(row, other) }
  } by {
    prove identical(b.row((project_id, row.0.1)), some(row.1))
  }

  prove every row in in_b {
    any other in in_a { identical(row, other) }
  } by {
    prove identical(a.row((project_id, row.0.1)), some(row.1))
  }

  same_members_sorted(in_a, in_b, (x, y) => x.0.1 < y.0.1)
}

pub proof fn same_rows_in(a: State, b: State, project_id: Str) {
  require a.agrees_with(b, project_id)
  claim identical(rows_in(a.crew, project_id), rows_in(b.crew, project_id))
  claim identical(rows_in(a.beams, project_id), rows_in(b.beams, project_id))
  claim identical(rows_in(a.requests, project_id), rows_in(b.requests, project_id))

  claim every viewer: Viewer {
    if viewer.project_id == project_id {
      identical(a.placed_requests(viewer), b.placed_requests(viewer))
    }
  }

  only_own_beams_count(a.beams, b.beams)
  prove every plan: Plan {
    identical(course_of(a.beams, project_id, plan), course_of(b.beams, project_id, plan))
  }

  same_rows(a.crew, b.crew, project_id)
  same_rows(a.beams, b.beams, project_id)
  same_rows(a.requests, b.requests, project_id)
}
