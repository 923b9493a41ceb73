// Why a step in a case can be refused. A refusal's name is the code that the client gets.
import error

pub table Refusal      | status: u16 | message: Literal {
  unknown_agency       | 400         | "there's no such agency"
  unknown_officer      | 400         | "the agency has no such officer who can sign in"
  other_agency         | 403         | "that referral is another agency's"
  not_assigned         | 403         | "that referral isn't assigned to you"
  conflict_of_interest | 403         | "the officer has a tie to this business or one of its owners"
  same_officer         | 403         | "an officer can't have the appeal against their own refusal"
  applicant_only       | 403         | "once a case is referred, only its applicant can withdraw it"
  not_referred         | 404         | "the case hasn't been referred to that agency"
  already_assigned     | 409         | "an officer already has that referral"
  already_decided      | 409         | "that agency has decided, or its time has run out"
  already_referred     | 409         | "the case has already been referred to that agency"
  already_an_owner     | 409         | "the case already lists that owner"
  request_pending      | 409         | "the applicant hasn't answered the last request"
  no_requests_left     | 409         | "the agency has made as many requests as it may"
  request_too_late     | 409         | "the time for requests has passed"
  request_too_soon     | 409         | "too few days have passed since the last answer"
  nothing_to_answer    | 409         | "that agency isn't waiting for an answer"
  nothing_to_appeal    | 409         | "no refusal by that agency stands"
  no_appeal_left       | 409         | "the referral's terms allow no appeal, or it has been used"
  appeal_too_late      | 409         | "the time for an appeal has passed"
  not_all_approved     | 409         | "not every agency has approved"
  decided_with_tie     | 409         | "an officer who approved has a tie, so set that decision aside"
  no_tie               | 409         | "that agency has no decision by an officer with a tie"
  case_closed          | 409         | "the case is closed"
  too_many             | 409         | "the case has as many of those as it can hold"
}

pub fn Refusal.to_error(self) -> error.Error { error.new(@status, "{@message}", code: "{self}") }
