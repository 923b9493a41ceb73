// Why a step in a case can be refused. A refusal's name is the code that the client gets.
import error

pub table Refusal  | status: u16 | message: Literal {
  unknown_agency   | 400         | "there's no such agency"
  already_referred | 409         | "the case has already been referred to that agency"
  case_closed      | 409         | "the case is closed"
  too_many         | 409         | "the case has as many of those as it can hold"
}

pub fn Refusal.to_error(self) -> error.Error { error.new(@status, "{@message}", code: "{self}") }
