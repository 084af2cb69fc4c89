// The rules about residents and their families.
import server/saved_state { Tx }
import ../roles { Role }
import ../state { State }

pub fn enforce(before: State, after: State, edit tx: Tx) {
  by_staff = tx.keeps_rule(
    "only staff change a resident or their family",
    tx.role >= Role.carer.rank() or are_unchanged(before, after),
  )
  proved require by_staff

  // Their answers would stay in the store, but nobody could reach them.
  residents_stay = tx.keeps_rule(
    "a resident is never removed",
    after.residents.all_changes(before.residents, (_, _, row) => row is not none),
  )
  proved require residents_stay

  // Their guesses are labelled with it. To correct one, staff remove them and invite them again.
  relationships_stay = tx.keeps_rule(
    "a relationship is never rewritten",
    after.family.all_changes(
      before.family,
      (_, was, now) => was is none or now is none or was == now,
    ),
  )
  proved require relationships_stay
}

fn are_unchanged(before: State, after: State) -> Bool {
  after.residents.all_changes(before.residents, (_, _, _) => false)
    and after.family.all_changes(before.family, (_, _, _) => false)
}

pub fn lives_here(db: State, resident_id: Str) -> Bool {
  db.residents.get(resident_id)?.has_left == false
}
