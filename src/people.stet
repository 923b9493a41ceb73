// The people who sign in.
import json { Json }
import server/store
import ./words { Name }

pub type Role is Json = applicant | clerk | officer | administrator

// Administrators are named in a setting, so no stored person is one.
pub data Person {
  name: Name,
  role: Role,
  agency: Text?,
  token_hash: Text?,  // none while their access is revoked
} where role is not :administrator, (role is :officer) == (agency is not none)

pub data PersonIndexes { token_hash: store.Index<Text> }

pub PersonIndexes is store.Indexes<Text, Person> {
  fn add_keys(edit self, _id: Text, person: Person) {
    if person.token_hash is some(hash) { @token_hash.add_unique(hash) }
  }
}
