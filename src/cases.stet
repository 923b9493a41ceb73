// A case is one application, and all that becomes of it.
import server/store
import ./calendar { Day }
import ./parties { Party }
import ./words { Name, Prose }

pub data Application { license_type: Name, description: Prose, business: Party }

pub type Case {
  pub readonly applicant: Text,
  pub readonly filed_on: Day,
  pub readonly application: Application,
  pub readonly owners: List<Party>,
}

pub Case is store.Row

pub fn Case.new(applicant: Str, filed_on: Day, application: Application, owners: [Party]) -> Case {
  Case { applicant, filed_on, application, owners: copy owners }
}
