// The people who live in the home.
import calls { Edit }
import fields
import unicode
import server/backend { Now, Staff, Tx }
import ./access
import ./household
import ./questions
import ./sheets
import ./sheets { Tally }
import ./state { Profile, Resident, State }

// `closest` names the relatives who match best, who are several if they're level.
pub data ListedResident { key id: Text, name: Text, room: Text, tally: Tally, closest: List<Text> }

pub ListedResident is fields.Fields

pub data ShownResident { id: Text, profile: Profile, short_name: Text, has_left: Bool }

// What a sentence calls the resident, as in "How Edie likes to start the day".
pub fn short_name(profile: Profile) -> Text {
  known_as = unicode.trim(profile.known_as)
  if not known_as.is_blank() { return known_as }
  name = unicode.trim(profile.name)
  (first_word, _) = unicode.split_prefix_where(name, c => not c.is_space())
  if is_title(first_word) { name } else { first_word }
}

const titles: [Text] = [
  "Mr", "Mrs", "Miss", "Ms", "Mx", "Dr", "Prof", "Rev", "Sir", "Dame", "Lord", "Lady", "Sister",
  "Father",
]

fn is_title(word: Str) -> Bool {
  titles.any(title => title.equals_no_case_ascii(word.strip_suffix(".") else word))
}

export query list(staff: Staff, db: State, now: Now, have_left: Bool) -> List<ListedResident> {
  claim succeeds and every id: Text {
    (db.residents.row(id)?.has_left == have_left) == any it in result { it.id == id }
  }

  asked = questions.asked(db)
  access.residents(db, staff, have_left).map((id, resident) => {
    said = household.load(db, staff, id, asked, now)
    ListedResident {
      id,
      name: resident.profile.name,
      room: resident.profile.room,
      tally: sheets.tally(said, asked),
      closest: said.relatives.filter(it => said.is_closest(it)).map(it => it.name),
    }
  })
}

export query one(staff: Staff, db: State, id: Text) -> ShownResident {
  Resident { profile, has_left } = access.resident(db, staff, id)
  ShownResident { id, short_name: short_name(profile), profile, has_left }
}

export mutation add(_: Staff, edit db: State, edit tx: Tx, profile: Profile) -> Text {
  id = tx.new_id()
  db.residents.insert(id, Resident { profile })
  id
}

export mutation update(staff: Staff, edit db: State, id: Text, change: Edit<Profile>) -> Profile {
  var resident = access.resident(db, staff, id)
  resident.profile = change.over(resident.profile)
  db.residents.put(id, resident)
  resident.profile
}

export mutation set_has_left(staff: Staff, edit db: State, id: Text, has_left: Bool) {
  db.residents.put(id, Resident { ..access.resident(db, staff, id), has_left })
}
