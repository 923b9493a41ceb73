// Work queues. They're worked out from the cases on each request, so they can't go stale.
import json { Json }
import time
import ./access { Caller }
import ./calendar { Day, Today, date_of }
import ./cases { Case }
import ./referrals { Referral }
import ./state { State }
import ./ties { Ties }

pub type TaskKind is Json =
  | refer
  | assign
  | set_aside
  | issue_license
  | take_up
  | review
  | await_answer
  | answer
  | appeal

pub data Task is Json {
  task: TaskKind,
  case: Text,
  business: Text,
  agency: Text? = none,
  deadline: time.Date? = none,
}

// Returns the caller's tasks, with the nearest deadline first, and otherwise the oldest case.
pub fn tasks_of(state: State, caller: Caller, today: Today) -> List<Task> {
  candidates = match caller.role {
    :applicant => state.cases.all_with_key(it => it.applicant, caller.id)
    :officer => state.cases.all_with_key(it => it.open_at, caller.own_agency())
    :clerk | :administrator => state.cases.all_by(it => it.unfinished)
  }

  var tasks = List<Task>()
  for row in candidates {
    case = access.visible_case(state, caller, row.value(), today) else continue
    business = case.application.business.name
    for (task, agency) in case_tasks(caller, case, state.ties) {
      tasks.push(Task { task, case: row.key(), business, agency })
    }

    for agency, referral in case.referrals {
      (task, last_day) = referral_task(caller, agency, referral, today) else continue
      deadline = last_day.map(date_of)
      tasks.push(Task { task, case: row.key(), business, agency, deadline })
    }
  }

  tasks.sort_by(task => task.deadline?.day_number() else Int.max_value())
  tasks
}

// Returns the tasks that have no deadline, each with its agency if it has one.
fn case_tasks(caller: Caller, case: Case, ties: Ties) -> List<(TaskKind, Text?)> {
  if caller.role is not :clerk | :administrator { return [] }
  status = case.status()
  match status {
    :submitted => [(:refer, none)]
    :in_review | :approved => {
      tied = case.decided_with_tie(ties)
      if status is :approved and tied.is_empty() { return [(:issue_license, none)] }
      tied.map(agency => (TaskKind.set_aside, some(agency)))
    }
    :refused | :licensed | :withdrawn => []
  }
}

// Returns the caller's task for a referral, with its last day if it has one.
fn referral_task(
  caller: Caller,
  agency: Str,
  referral: Referral,
  today: Today,
) -> (TaskKind, Day?)? {
  if open_task(caller, agency, referral) is some(task) {
    return (task, referral.deadline(today.calendar))
  }

  if caller.role is :applicant and referral.appeal_by(today) is some(day) { return (:appeal, day) }
  none
}

fn open_task(caller: Caller, agency: Str, referral: Referral) -> TaskKind? {
  // An open referral is a task for its officer, or for the clerks if it has none.
  claim if referral.is_open() and referral.assignee() is none and caller.role is :clerk {
    result == :assign
  }

  claim if referral.assignee() == caller.id
      and caller.role is :officer
      and caller.agency == agency {
    result is some(:review | :await_answer)
  }

  if not referral.is_open() { return none }
  is_paused = referral.standing is :paused(_)
  match caller.role {
    :applicant => if is_paused { :answer } else { none }
    :clerk | :administrator => if referral.assignee() is none { :assign } else { none }
    :officer => {
      if caller.agency != agency or referral.is_appeal_against(caller.id) { return none }
      officer = referral.assignee() else return :take_up
      if officer != caller.id { none } else if is_paused { :await_answer } else { :review }
    }
  }
}
