// The rules about names and roles. They're checked on every save, and not proved.
import server/saved_state { Tx }
import ../roles { Role }
import ../state { State }

pub fn enforce(before: State, after: State, edit tx: Tx) {
  only_own_name = after.names.all_changes(before.names, (id, _, _) => id == tx.user_id)
  is_staff = tx.role >= Role.carer.rank()
  tx.guard_rule("only staff can set someone else's name", only_own_name or is_staff)
  tx.guard_rule("an account keeps a name", accounts_keep_their_names(before, after, tx))
  tx.guard_rule("staff never become relatives", staff_stay_staff(before, tx))
  tx.guard_rule("relatives never become staff", relatives_stay_relatives(before, tx))
  tx.guard_rule("staff never join a family", no_staff_join_a_family(before, after, tx))
}

// Without its name, an old account would pass for a new one, which may be given any role.
fn accounts_keep_their_names(before: State, after: State, tx: Tx) -> Bool {
  after.names.all_changes(before.names, (id, _, name) => {
    name is not none or tx.members.get(id) is none
  })
}

// Only an account that's being created, and so has no name yet, may be given the lowest rank.
fn staff_stay_staff(before: State, tx: Tx) -> Bool {
  tx.members.new_roles().all(it => it.role >= Role.carer.rank() or not before.names.has(it.id))
}

// A save doesn't say what an account's role was, so this knows a relative by their family or their
// guesses. `people.give_role` also stops one who has neither. Roles seldom change, so it can afford
// to walk the guesses.
fn relatives_stay_relatives(before: State, tx: Tx) -> Bool {
  tx.members.new_roles().all(it => it.role < Role.carer.rank() or not has_ties(before, it.id))
}

fn has_ties(db: State, user_id: Str) -> Bool {
  db.family.count_by(it => it.relative, user_id) > 0
    or db.guesses.all().keys().any(key => key.1 == user_id)
}

fn no_staff_join_a_family(before: State, after: State, tx: Tx) -> Bool {
  after.family.all_changes(before.family, ((_, relative_id), _, kinship) => {
    kinship is none or (tx.members.get(relative_id)?.role else 0) < Role.carer.rank()
  })
}
