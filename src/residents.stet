// The people who live in the home.
import fields
import server/backend { Staff, Tx }
import ./access
import ./state { Profile, Resident, State }

pub data ListedResident { key id: Text, name: Text, room: Text }

pub ListedResident is fields.Fields

export query list(staff: Staff, db: State) -> List<ListedResident> {
  access.residents(db, staff).map((id, resident) => ListedResident {
    id,
    name: resident.profile.name,
    room: resident.profile.room,
  })
}

export mutation add(_: Staff, edit db: State, edit tx: Tx, profile: Profile) -> Text {
  id = tx.new_id()
  db.residents.insert(id, Resident { profile })
  id
}
