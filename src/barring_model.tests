// Compares the server with a model of who is barred from which case. The model keeps no list of a
// business's owners, and looks through every case each time. It knows who each party is, while the
// server is sent their ids in one spelling after another.
import server/scenarios { TestClient, kill, move_clock, start }
import ./scenes {
  Cast, a_reason, a_tie_found, an_owner, application_for, approval, lenient_fire, refer, set_terms,
  take_up, tie, to_fire, with_cast,
}

// These are all different parties, though some differ only by a zero.
type Business = b1 | b10
type Owner = p1 | p2 | p01
type Officer = fay | finn
type Pick = Int where 0 <= it <= 2  // a case, counting back from the newest

type Step =
  | file(Business, Owner)
  | file_refer_and_take(Business, Owner, Officer)
  | refer(Pick)
  | add_owner(Pick, Owner)
  | withdraw(Pick)
  | tie_to_owner(Officer, Owner)
  | tie_to_business(Officer, Business)
  | take_up(Pick, Officer)
  | decide(Pick, Officer)
  | let_time_run_out
  | set_aside(Pick)
  | license(Pick)
  | restart

type Steps = List<Step> where it.size <= 10

const longer_than_a_round = 24h * 21

data ModelCase {
  path: Text,
  business: Business,
  owners: List<Owner>,
  is_referred: Bool = false,
  has_added_owner: Bool = false,
  has_ended: Bool = false,
  assignee: Officer? = none,
  is_approved: Bool = false,
  is_deemed: Bool = false,
  decider: Officer? = none,  // whoever approved it, or had it when its time ran out
  recusals: Int = 0,
  officers_set_aside: Int = 0,  // the earlier decisions that name an officer
}

table Spelling | prefix: Str {
  bare         | ""
  one_zero     | "0"
  two_zeros    | "00"
  parted_zeros | " 0-0."
}

type Spellings = [Spelling; 5]

type World {
  cast: Cast,
  spellings: Spellings,
  ids_sent: Int = 0,
  cases: List<ModelCase> = [],
  ties: Set<(Text, Text)> = Set(),
}

fn World.spell(edit self, party: Str) -> Text {
  @ids_sent += 1
  "{@spellings[@ids_sent % @spellings.size].prefix}{party}"
}

fn World.client(self, officer: Officer) -> TestClient {
  if officer is :fay { @cast.fay } else { @cast.finn }
}

fn World.is_barred(self, officer: Officer, case: ModelCase) -> Bool {
  counted = @cases.filter(other => {
    other.business == case.business
      and (other.is_referred or other.has_added_owner or other.path == case.path)
  })

  @ties.has((officer.name, case.business.name))
    or counted.any(other => other.owners.any(owner => @ties.has((officer.name, owner.name))))
}

fn World.is_decided_with_tie(self, case: ModelCase) -> Bool {
  case.decider is some(officer) and @is_barred(officer, case)
}

fn World.at(self, pick: Pick) -> Int { max(@cases.size - 1 - pick, 0) }

fn World.add_tie(edit self, officer: Officer, party: Str) {
  id = @spell(party)
  expect (tie(@cast.clerk, officer.name, id) == 201) != @ties.has((officer.name, party))
  @ties.add((officer.name, party))
}

fn World.take_step(edit self, step: Step) {
  match step {
    :file(business, owner) => {
      (business_id, owner_id) = (@spell(business.name), @spell(owner.name))
      path = @cast.file(application_for(business_id, owner_id))
      @cases.push(ModelCase { path, business, owners: [owner] })
    }
    :file_refer_and_take(business, owner, officer) => {
      for part in [Step.file(business, owner), :refer(0), :take_up(0, officer)] { @take_step(part) }
    }
    :refer(pick) => {
      edit case = @cases[@at(pick)]
      works = not case.is_referred and not case.has_ended
      expect (@cast.clerk.post("{case.path}/referrals", to_fire).status() == 200) == works
      if works { case.is_referred = true }
    }
    :add_owner(pick, owner) => {
      id = @spell(owner.name)
      edit case = @cases[@at(pick)]
      works = not case.owners.has(owner)
      expect (@cast.clerk.post("{case.path}/owners", an_owner(id)).status() == 200) == works
      if works {
        case.owners.push(owner)
        case.has_added_owner = true
      }
    }
    :withdraw(pick) => {
      edit case = @cases[@at(pick)]
      _ = @cast.ann.post("{case.path}/withdrawal", a_reason)
      case.has_ended = true
      case.assignee = none
    }
    :tie_to_owner(officer, owner) => @add_tie(officer, owner.name)
    :tie_to_business(officer, business) => @add_tie(officer, business.name)
    :take_up(pick, officer) => {
      case = @cases[@at(pick)]
      is_free =
        case.is_referred and not case.has_ended and case.assignee is none and not case.is_approved
      works = is_free and not @is_barred(officer, case)
      reply = @client(officer).post("{case.path}/referrals/fire/take", "")
      expect (reply.status() == 200) == works
      if works { @cases[@at(pick)].assignee = officer }
    }
    :decide(pick, officer) => {
      case = @cases[@at(pick)]
      works = case.assignee == officer
      reply = @client(officer).post("{case.path}/referrals/fire/decision", approval)
      expect (reply.status() == 200) == works
      if works {
        @cases[@at(pick)] = ModelCase {
          ..case,
          assignee: none,
          is_approved: true,
          decider: officer,
        }
      }
    }
    :let_time_run_out => {
      move_clock(longer_than_a_round)
      for edit case in @cases {
        if case.is_referred and not case.has_ended and not case.is_approved {
          case = ModelCase {
            ..case,
            assignee: none,
            is_approved: true,
            is_deemed: true,
            decider: case.assignee,
          }
        }
      }
    }
    :set_aside(pick) => {
      works = not @cases[@at(pick)].has_ended and @is_decided_with_tie(@cases[@at(pick)])
      edit case = @cases[@at(pick)]
      reply = @cast.clerk.post("{case.path}/referrals/fire/set-aside", a_tie_found)
      expect (reply.status() == 200) == works
      if works {
        case.officers_set_aside += Int(not case.is_deemed)
        case = ModelCase { ..case, is_approved: false, is_deemed: false, decider: none }
      }
    }
    :license(pick) => {
      case = @cases[@at(pick)]
      works = not case.has_ended and case.is_approved and not @is_decided_with_tie(case)
      expect (@cast.clerk.post("{case.path}/license", "").status() == 200) == works
      if works { @cases[@at(pick)].has_ended = true }
    }
    :restart => {
      kill()
      start([])
    }
  }

  for at in 0..@cases.size {
    if @cases[at].assignee is some(officer) and @is_barred(officer, @cases[at]) {
      @cases[at].assignee = none
      @cases[at].recusals += 1
    }
  }
}

fn World.compare(edit self) {
  for business in Business.all {
    id = @spell(business.name)
    expect @cast.clerk.get("/cases?business={id.percent_encode()}").int_at("items.size")
      == @cases.count(case => case.business == business)
  }

  for officer in Officer.all {
    listed = @client(officer).get("/cases")
    for case in @cases {
      expect listed.contains(case.path.trim_prefix("/cases/"))
        == (case.is_referred and not @is_barred(officer, case))
    }
  }

  for case in @cases {
    shown = @cast.clerk.get(case.path)
    expect shown.int_at("owners.size") == case.owners.size
    expect shown.body.count(`"officer"`)
      == Int(case.assignee is not none or (case.is_approved and not case.is_deemed))
        + case.officers_set_aside
    expect (shown.json_at("decided_with_tie") == `["fire"]`) == @is_decided_with_tie(case)
    expect @cast.clerk.get("/queue?task=set_aside").contains(case.path.trim_prefix("/cases/"))
      == (not case.has_ended and @is_decided_with_tie(case))
    expect @cast.clerk.get("{case.path}/history").body.count("recused") == case.recusals
  }
}

test "officers are kept from just the cases of a business that they're tied to" (
  steps: Steps,
  spellings: Spellings,
) with scenarios {
  set_time_limit(120s)
  with_cast(cast => {
    set_terms("fire", lenient_fire)
    var world = World { cast, spellings }

    // Fay starts with a case to lose, and a tie that may come to touch it.
    world.take_step(:file_refer_and_take(:b1, :p1, :fay))
    world.take_step(:tie_to_owner(:fay, :p2))
    for step in steps {
      world.take_step(step)
      world.compare()
    }
  })
}

test "just the approvals of tied officers block a license, and can be set aside" (
  steps: Steps,
  spellings: Spellings,
) with scenarios {
  set_time_limit(120s)
  with_cast(cast => {
    set_terms("fire", lenient_fire)
    var world = World { cast, spellings }

    // Fay starts with an approval, a default, and a tie that may come to touch them.
    opening = [
      Step.file_refer_and_take(:b1, :p1, :fay),
      :decide(0, :fay),
      :file_refer_and_take(:b1, :p1, :fay),
      :let_time_run_out,
      :tie_to_owner(:fay, :p2),
    ]
    for step in opening { world.take_step(step) }
    for step in steps { world.take_step(step) }
    for pick in 0..=2 {
      for step in [Step.license(pick), :set_aside(pick), :take_up(pick, :finn)] {
        world.compare()
        world.take_step(step)
      }
    }
  })
}
