// A case is one application, and all that becomes of it.
import json { Json }
import server/store
import ./calendar { Day }
import ./parties { Party }
import ./referrals { Referral }
import ./refusals { Refusal }
import ./terms { Terms }
import ./words { Name, Prose }

pub const max_referrals = 50

pub data Application { license_type: Name, description: Prose, business: Party }

pub type Case {
  pub readonly applicant: Text,
  pub readonly filed_on: Day,
  pub readonly application: Application,
  pub readonly owners: List<Party>,
  pub readonly referrals: Map<Text, Referral> = Map(),  // by agency
}

pub Case is store.Row

pub fn Case.new(applicant: Str, filed_on: Day, application: Application, owners: [Party]) -> Case {
  Case { applicant, filed_on, application, owners: copy owners }
}

pub type Status is Json = submitted | in_review

pub fn Case.status(self) -> Status {
  if @referrals.is_empty() { :submitted } else { :in_review }
}

pub fn Case.refer(edit self, agency: Str, terms: Terms, today: Day) {
  if @referrals.has(agency) { fail Refusal.already_referred }
  if @referrals.size >= max_referrals { fail Refusal.too_many }
  @referrals[agency] = Referral(terms, today)
}
