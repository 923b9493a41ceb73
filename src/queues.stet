// Work queues. They're worked out from the cases on each request, so they can't go stale.
import json { Json }
import time
import ./access { Caller }
import ./calendar { Today, date_of }
import ./cases { Case }
import ./referrals { Referral }
import ./state { State }

pub type TaskKind is Json =
  | refer
  | assign
  | issue_license
  | take_up
  | review
  | await_answer
  | answer

pub data Task is Json {
  task: TaskKind,
  case: Text,
  business: Text,
  agency: Text? = none,
  deadline: time.Date? = none,
}

// Returns the caller's tasks, with the nearest deadline first, and otherwise the oldest case.
pub fn tasks_of(state: State, caller: Caller, today: Today) -> List<Task> {
  candidates = match caller.role {
    :applicant => state.cases.all_with_key(it => it.applicant, caller.id)
    :officer => state.cases.all_with_key(it => it.open_at, caller.own_agency())
    :clerk | :administrator => state.cases.all_by(it => it.unfinished)
  }

  var tasks = List<Task>()
  for row in candidates {
    case = access.visible_case(state, caller, row.value(), today) else continue
    business = case.application.business.name
    if case_task(caller, case) is some(task) {
      tasks.push(Task { task, case: row.key(), business })
    }

    for agency, referral in case.referrals {
      task = referral_task(caller, agency, referral) else continue
      deadline = referral.deadline(today.calendar).map(date_of)
      tasks.push(Task { task, case: row.key(), business, agency, deadline })
    }
  }

  tasks.sort_by(task => task.deadline?.day_number() else Int.max_value())
  tasks
}

fn case_task(caller: Caller, case: Case) -> TaskKind? {
  if caller.role is not :clerk | :administrator { return none }
  match case.status() {
    :submitted => :refer
    :approved => :issue_license
    :in_review | :refused | :licensed | :withdrawn => none
  }
}

fn referral_task(caller: Caller, agency: Str, referral: Referral) -> TaskKind? {
  if not referral.is_open() { return none }
  is_paused = referral.standing is :paused(_)
  match caller.role {
    :applicant => if is_paused { :answer } else { none }
    :clerk | :administrator => if referral.assignee() is none { :assign } else { none }
    :officer => {
      if caller.agency != agency { return none }
      officer = referral.assignee() else return :take_up
      if officer != caller.id { none } else if is_paused { :await_answer } else { :review }
    }
  }
}
