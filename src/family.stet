// Which relatives belong to which resident. Staff decide that.
import calls
import server/backend { After, Staff, Tx }
import server/members
import server/password_reset
import ./access
import ./account
import ./account { UserName }
import ./account_mail
import ./people
import ./state { database, Kinship, Relationship, State }

pub data FamilyMember {
  key id: Text,
  name: Text,
  relationship: Text,
  email: Text,
  is_invited: Bool,
  is_disabled: Bool,
}

export query list(staff: Staff, resident_id: Text) -> List<FamilyMember> {
  (db, accounts) = (database.state(), database.members())
  _ = access.resident(db, staff, resident_id)
  var family = List<FamilyMember>()
  for id, kinship in access.family(db, staff, resident_id) {
    member = accounts.get(id) else continue  // Their invitation has just been withdrawn.
    family.push(FamilyMember {
      id,
      name: account.name_of(db, id),
      relationship: kinship.relationship,
      email: member.name,
      is_invited: member.invited,
      is_disabled: member.disabled,
    })
  }

  family
}

// A relative who has an account is added at once, under the name that they already have.
pub type Welcome = mailed | added(name: Text)

// Until a relative has chosen a password, inviting them to another family mails a new link.
export mutation invite(
  _: Staff,
  resident_id: Text,
  name: UserName,
  email: Text,
  relationship: Relationship,
) -> After<Invitation, Welcome> {
  account_mail.check_can_send()
  After(Invitation { resident_id, name, email, relationship })
}

data Invitation { resident_id: Text, name: UserName, email: Text, relationship: Relationship }

Invitation is backend.Change {
  fn save(self, staff: Staff, edit db: State, edit tx: Tx) -> Welcome {
    // Everyone who was in this family still is, with the same name and relationship.
    claim if succeeds {
      every id: Text {
        if (old db).family.row((@resident_id, id)) is some(was) {
          db.family.row((@resident_id, id)) == was and db.names.row(id) == (old db).names.row(id)
        }
      }
    }

    _ = access.resident_living_here(db, staff, @resident_id)
    kinship = Kinship { relationship: @relationship }
    if tx.members.by_name(@email) is some(known) {
      people.check_same_side(known, :relative)
      if db.family.has((@resident_id, known.id)) {
        fail calls.invalid(
          "{account.name_of(db, known.id)} is already in this family, with that address. Each relative needs their own."
        )
      }

      access.check_is_enabled(known)
      if not known.invited {
        db.family.insert((@resident_id, known.id), kinship)
        return :added(account.name_of(db, known.id))
      }
    }

    member = password_reset.invite(edit tx, @email, members.as_staff(staff), database)
    db.names.put(member.id, @name)
    db.family.insert((@resident_id, member.id), kinship)
    :mailed
  }
}

// Mails a new link to someone who is still in the family. A screen may be out of date, so this
// can't go through `invite`, which would add them again.
export mutation invite_again(_: Staff, resident_id: Text, relative_id: Text) -> After<NewLink, ()> {
  account_mail.check_can_send()
  After(NewLink { resident_id, relative_id })
}

data NewLink { resident_id: Text, relative_id: Text }

NewLink is backend.Change {
  fn save(self, staff: Staff, edit db: State, edit tx: Tx) {
    _ = access.resident_living_here(db, staff, @resident_id)
    if not access.family(db, staff, @resident_id).has(@relative_id) {
      fail calls.invalid(access.not_in_family)
    }

    member = tx.members.get(@relative_id) else panic("everyone in a family has an account")
    access.check_is_enabled(member)
    if not member.invited {
      fail calls.invalid("They've already accepted their invitation.")
    }

    _ = password_reset.invite(edit tx, member.name, members.as_staff(staff), database)
  }
}

// Their guesses are kept, so that being added again doesn't let them guess a second time.
export mutation remove(staff: Staff, edit db: State, resident_id: Text, relative_id: Text) {
  _ = access.resident(db, staff, resident_id)
  db.family.remove((resident_id, relative_id))
}
