// The rules on how a beam may be edited. rules.stet lists them all.
part of state

// The workshop finds a beam by its name, so another beam could take it, and have no holes.
fn a_beam_with_holes_keeps_its_name(before: State, after: State, edit tx: Tx) {
  holds = after.beams.all_changes(before.beams, (key, was, now) => {
    (some(earlier), some(later)) = (was, now) else return true
    beam_names.key(later.spec.name) == beam_names.key(earlier.spec.name)
      or not before.has_holes_in(key.0, key.1)
  })

  kept = tx.keeps_rule("a beam keeps its name while a hole holds a place in it", holds)
  proved require kept
}

// That covers its center and its depth. A plan is fixed once it's approved, so only an edit of a
// beam could move its holes.
fn an_approved_hole_never_moves(before: State, after: State, edit tx: Tx) {
  holds = after.beams.all_changes(before.beams, (key, was, now) => {
    was is none or now is none or first_moved(before, after.beams, key.0, key.1) is none
  })

  kept = tx.keeps_rule("once approved, a hole never moves in its beam", holds)
  proved require kept
}
