// The people who live in the home.
import calls { Edit }
import fields
import unicode
import server/backend { Staff, Tx }
import ./access
import ./state { Profile, Resident, State }

pub data ListedResident { key id: Text, name: Text, room: Text, has_left: Bool }

pub ListedResident is fields.Fields

pub data ShownResident { id: Text, profile: Profile, short_name: Text, has_left: Bool }

// What a sentence calls the resident, as in "How Edie likes to start the day".
pub fn short_name(profile: Profile) -> Text {
  known_as = unicode.trim(profile.known_as)
  if known_as.is_empty() { unicode.trim(profile.name).cut(' ').0 } else { known_as }
}

export query list(staff: Staff, db: State) -> List<ListedResident> {
  access.residents(db, staff).map((id, resident) => ListedResident {
    id,
    name: resident.profile.name,
    room: resident.profile.room,
    has_left: resident.has_left,
  })
}

export query one(staff: Staff, db: State, id: Text) -> ShownResident {
  Resident { profile, has_left } = access.resident(db, staff, id)
  ShownResident { id, short_name: short_name(profile), profile, has_left }
}

export mutation add(_: Staff, edit db: State, edit tx: Tx, profile: Profile) -> Text {
  id = tx.new_id()
  db.residents.insert(id, Resident { profile })
  id
}

export mutation update(staff: Staff, edit db: State, id: Text, change: Edit<Profile>) -> Profile {
  var resident = access.resident(db, staff, id)
  resident.profile = change.over(resident.profile)
  db.residents.put(id, resident)
  resident.profile
}

export mutation set_has_left(staff: Staff, edit db: State, id: Text, has_left: Bool) {
  db.residents.put(id, Resident { ..access.resident(db, staff, id), has_left })
}
