# License application referral desk

Opening a restaurant can take approval from the fire, health and zoning agencies, and the law gives each
of them a time limit. This HTTP service lets clerks refer one license application to all of them. It keeps
each agency's deadline, applies the agency's default when its time runs out, and keeps officers away from
businesses that they have a tie to. It stores every case with its history.

## A case's life

Administrators set up the agencies, the holidays and the people, and everyone signs in with a token.

1. An applicant files an application, which names a business and its owners. The case is `submitted`.
2. A clerk refers it to some agencies, and it's `in_review`. Each agency's part is a *referral*, with a
   clock of its own. The agency's *terms* give its time limit, its default and its rules for requests.
3. One of the agency's officers takes the referral, or a clerk assigns it to one.
4. That officer may ask the applicant for information, which pauses that agency's clock until the applicant
   answers. An agency that asks on its last day gets one *extra day* after the answer, only for deciding.
5. The officer approves or refuses. If the time runs out first, the agency's default takes effect, dated
   the last day. That's called a *deemed* decision.
6. The case is `refused` for as long as any refusal stands. Once every agency has approved it's `approved`,
   and a clerk can issue the license, which makes it `licensed`.

The applicant can withdraw a case that isn't refused or licensed. It's then `withdrawn`, and every clock
stops.

An agency can look at a case again in two ways. If its terms allow it, the applicant can *appeal* against
its refusal, once. And a clerk can *set aside* its decision, if the officer turns out to have a tie. Either
starts a new *round*, which runs as if that agency had been referred today, under the referral's own terms.
The decision that it replaces goes to the end of the referral's `earlier_decisions`, and no longer counts.
An appeal is refused by default, and the officer who refused can't have it (`same_officer`).

NOTES.md has the rules that must always hold, and finer points such as how days are counted.

## Running it

Build the server, and start it with a token for an administrator:

    stet build
    ADMIN_TOKENS=ada:a-long-random-secret tmp/main

`ADMIN_TOKENS` has a name:token pair for each administrator, with commas between. The server listens on
`HOST` and `PORT` (127.0.0.1:8080), and keeps its data in the folder `DATA` (data). Set the time zone before
the first case, since it's UTC until then.

In another shell, this sets up one agency and takes a case from its filing to its license:

```sh
call() { curl -s -X "$2" "127.0.0.1:8080$3" -H "authorization: Bearer $1" --json "$4"; }
field() { python3 -c "import json, sys; print(json.load(sys.stdin)['$1'])"; }
ada=a-long-random-secret

call $ada PUT /calendar/time-zone '{"name": "America/Chicago"}'
call $ada PUT /agencies/fire '{"name": "Fire", "terms": {"limit_days": 10, "counting": "working_days",
  "by_default": "refused", "requests": {"max_count": 2, "within_days": 5, "days_between": 2}}}' | field name
ann=$(call $ada POST /people '{"id": "ann", "name": "Ann", "role": "applicant"}' | field token)
cleo=$(call $ada POST /people '{"id": "cleo", "name": "Cleo", "role": "clerk"}' | field token)
fay=$(call $ada POST /people '{"id": "fay", "name": "Fay", "role": "officer", "agency": "fire"}' | field token)

id=$(call $ann POST /cases '{"license_type": "restaurant", "description": "Forty seats",
  "business": {"id": "12-345", "name": "Bistro"}, "owners": [{"id": "P-1", "name": "Ann"}]}' | field id)
call $cleo POST /cases/$id/referrals '{"agencies": ["fire"]}' | field status
call $fay POST /cases/$id/referrals/fire/take | field status
call $fay POST /cases/$id/referrals/fire/decision '{"verdict": "approved"}' | field status
call $cleo POST /cases/$id/license | field status
```

It prints the agency's name, and then the case's status after each of the last four steps:

```text
Fire
in_review
in_review
approved
licensed
```

## Who sees what

Everyone has a queue of tasks, with the nearest deadline first.

- **Applicants** see their own cases, without staff's names or the reason for a setting aside. Their
  tasks are `answer` and `appeal`.
- **Officers** see the cases referred to their agency, unless they have a tie. They see where other
  agencies stand, but not their letters or staff. Their tasks are `take_up`, `review` and `await_answer`.
- **Clerks and administrators** see everything. Their tasks are `refer`, `assign`, `set_aside` and
  `issue_license`, which only clerks can do.

## Ties

A *tie* records an officer's conflict of interest with a business or a person. The officer is *barred* from
every case of that business, or of a business that the person owns: they can't read it, have it or decide it.

A tie may come to light after the officer has decided, or after the time ran out while they had the
referral. That decision stands until a clerk sets it aside, but it blocks the license. Clerks and
administrators see its agency in the case's `decided_with_tie`.

Businesses and owners are known by their official numbers. These ids are compared without case, spaces,
hyphens, dots, slashes or leading zeros. So `00-123 4567` is the same business as `1234567`, though it's
shown as `001234567`. Every other zero does count, so a tie to `SC012345` doesn't bar an officer from
`SC12345`.

A case is *checked* once a clerk has referred it or added an owner to it. All of its owners are then
*known owners* of its business, and count on every case with that business id, earlier or later,
whoever filed it and however it ended. An unchecked application counts for no other case, and a case's
`owners` lists only its own. This has two limits: the desk can't know of a sale, so a former owner goes on
counting, and an owner whom nobody has listed isn't seen.

## When an officer has to leave their cases

A tie, a new owner, a revoked token or a transfer bars the officer as soon as it's saved. A *sweep*
then takes them off their cases, up to ten at a time, and carries on after a restart. The reply waits
for that, for up to 10 s.

In a *handover*, a clerk gives all of an officer's running and paused referrals to a colleague. It moves up
to ten cases at a time, and replies when it's done. A referral that the colleague may not have, for a tie or
as the appeal against their own refusal, goes to the clerks' queue instead, with an `unassigned` entry in its
history. The reply doesn't mention it, or count it in `moved`.

A handover takes its `idempotency-key` before anything moves, so any other request with that key gets 409
`key_reused`. A repeat that comes while it's running doesn't wait: it moves nothing, and gets 409
`still_running`. Once it has finished, a repeat gets its reply. If it's cut short, as by a crash, it stays
half done, and nobody gets a task for that. Send it again with the same key, and `moved` counts what's
moved then. To hand the rest to another colleague, use a new key.

## The API

Bodies are JSON, and a `?` marks an optional field. A refusal is `{"error": CODE, "message": …}`, and
src/refusals.stet lists the codes for cases. A write that repeats an `idempotency-key` header isn't
done twice. A list takes `limit` and `from`, which is the previous page's `next`.

| Route | Who | Body, or what it does |
|-|-|-|
| `GET /me`, `/agencies`, `/calendar` | anyone signed in | |
| `PUT /agencies/:id` | administrator | `name` and `terms`, as in the example. `counting` is `working_days` or `calendar_days`, and `by_default` is `approved` or `refused`. The agency may make `max_count` requests, in its first `within_days` counted days, each at least `days_between` counted days after the last answer. With `appeal_days?` (1 to 1000), a refusal can be appealed for that many counted days |
| `PUT /calendar/time-zone` | administrator | `name` |
| `PUT`, `DELETE /calendar/holidays/:date` | administrator | `name`, to add one |
| `GET /people` | administrator, clerk | |
| `POST /people` | administrator, or a clerk for applicants | `id`, `name`, `role`, `agency?`. The reply shows their token, once |
| `POST`, `DELETE /people/:id/token` | administrator | Replaces or revokes it. Revoking hands back an officer's referrals |
| `PUT /people/:id/agency` | administrator | `agency`. The officer leaves their referrals, and keeps their ties |
| `GET`, `POST /people/:id/ties` | that officer, clerk, administrator | `party` (a business's or owner's id), `reason`. The officer is taken off those cases |
| `POST /people/:id/handover` | clerk | `officer`, a colleague in the same agency. Gives them that officer's open referrals, and replies with how many `moved` |
| `POST /cases` | applicant | `license_type`, `description`, `business` and `owners`, as in the example |
| `GET /cases`, `/cases/:id`, `/cases/:id/history` | whoever may see the case | The list takes `status` and `business` |
| `GET /queue` | anyone signed in | The caller's tasks, nearest deadline first. It takes `task`, `offset` and `limit` |
| `POST /cases/:id/referrals` | clerk | `agencies`. Their clocks start, and the case's owners count for its business |
| `POST /cases/:id/owners` | clerk | `id`, `name`. The case's owners count for its business |
| `PUT /cases/:id/referrals/:agency/officer` | clerk | `officer`. Assigns or reassigns it |
| `POST /cases/:id/referrals/:agency/take` | an officer of the agency | Takes it, if nobody has it |
| `POST /cases/:id/referrals/:agency/request` | its officer | `question`. Pauses the clock |
| `POST /cases/:id/referrals/:agency/answer` | the applicant | `answer`. Restarts the clock |
| `POST /cases/:id/referrals/:agency/decision` | its officer | `verdict`, and a `reason` if it's `refused` |
| `POST /cases/:id/referrals/:agency/appeal` | the applicant | `grounds`. Starts a new round against a refusal, once for each agency, until the referral's `appeal_by` |
| `POST /cases/:id/referrals/:agency/set-aside` | clerk | `reason`. Starts a new round for an agency in `decided_with_tie` |
| `POST /cases/:id/license` | clerk | Issues the license, unless anything is in `decided_with_tie` |
| `POST /cases/:id/withdrawal` | the applicant, or a clerk before any referral | `reason`. Stops every clock |

An applicant may file 1,000 cases, including those that they withdraw. A case may have 50 agencies and 1,000
owners, of whom 100 can be in the application. A time limit may be 1,000 days, a name 200 characters and other
text 4,000.

## What's proved, and what's only tested

The proofs are of two strengths. What's **proved of every write** holds for every route and job, including
any that's added later, and is also checked on each write (`State.rules`). "Today" is the day of that write.
What's just **proved** holds for the steps and views that the routes use now.

### A license needs every agency's approval
- **Proved:** No case has a license unless it was referred, and each agency's latest round has approved. An
  `approved` case can be licensed unless an officer who approved it, or let its time run out, has a tie.
- **Only tested:** A case becomes `approved` once every agency has approved.

### Each agency's clock keeps to its terms
**Proved of every write:**
- A clock starts today, with its agency's terms and all of its time. Only a request that meets those
  terms pauses it. The agency keeps its unused days, and they run again from the answer.
- A deemed decision is the round's default. It's never saved before the counted days have all ended,
  and dates from the last of them. By then it's too late to decide, ask or stop the clock.
- A holiday doesn't change once its day has begun.

**Proved:**
- Over any series of writes, a round's clock runs for no more counted days than its limit and one more, and
  its default never comes before the limit. It gets the extra day only by asking on its last, and can't ask
  again. This doesn't cover a referral that an earlier release had already prolonged.
- Bringing a case up to date applies each default whose time has run out, and changes nothing else.
  Looking later gives the same date, whatever holidays are set since.

**Only tested:** The rules share with the code the choice of which days are working days, and of what day it
is in a time zone, so only tests check those. The clocks, rounds and time for appeals are also compared with
a model that counts day by day.

### A tied officer doesn't decide
**Proved of every write:**
- A referral is given only to an officer of its agency who has no tie to the business, or to a listed or
  known owner. Only the assigned officer asks or decides: in person, for their own agency, and with no such
  tie. Their decision is dated today.
- No license issues while a latest round's decision is by an officer whose tie is on record, or is a
  default that ran out in their hands. Once a round's time has run out, who had it never changes.
- A referral or a new owner makes all of the case's owners known.

**Proved:** The step that does so makes just those owners known, and starts a sweep for each officer who is
tied to a newly known one.

**Only tested:** The rules share with the code the dropping of separators and leading zeros, so only tests
check which ids are the same. They also check that unchecked applications don't count. Ties, and the licenses
that they block, are compared with a model of who is barred, with ids in drawn spellings.

### A decision stands, and nothing is erased
**Proved of every write:**
- A decision is replaced only by the applicant's first appeal against that agency, if it's a refusal
  and `appeal_days` haven't ended, or by a clerk if the officer who made it or let its time run out has a
  tie. It's never replaced once the case has ended, and one that's replaced is kept, in order.
- The new round starts today, with no officer, all of its time and requests, and the referral's own
  terms, except that an appeal is refused by default. Setting aside neither uses nor restores the appeal.
- No application, decision, license, withdrawal, tie or history entry is changed or removed, and no
  owner or known owner is taken off.
- Each change to a case adds to its history, apart from an upgrade's marking of extra days (see below).

**Proved:** Nobody has or decides the appeal against their own refusal, even after a setting aside.

**Only tested:** The `appeal_by` that's shown is the last day on which an appeal works, each route writes the
right history entry, and the data survives crashes.

### The right person takes each step
- **Proved of every write:** Only the applicant answers, and only a clerk refers, adds an owner or issues a
  license. A case is withdrawn by its applicant, or by a clerk before any referral.
- **Proved:** Referring, assigning, asking, answering, deciding, appealing, setting aside and withdrawing each
  work exactly when the case and its terms allow it. A step for one agency touches no other's referral.
- **Only tested:** A route passes on the verdict, the officers and the words that were sent, doesn't refuse a
  valid request, and gives the right code for one that it refuses. Tests also cover requests that race, and
  who may manage people, ties, agencies and the calendar.

### No work is lost when an officer leaves
**Proved:**
- A sweep skips none of an officer's cases. It takes them off a referral just if they have a tie to it,
  have left its agency or have lost their token, and it pauses no clock.
- Each batch of a handover skips none of the officer's cases. Their referrals that are open and in time
  go to the colleague. One goes to nobody instead if the colleague can't sign in, isn't at its agency,
  has a tie to the case or made the refusal under appeal.
- A batch changes no deadline, pause, count of requests or decision, though it may save a default that
  had already taken effect.
- An open referral is a task for its officer while they're at its agency, or for clerks if it has no officer.

**Only tested:**
- A queue finds the case and lists that task, and its other tasks are right.
- A new tie, a transfer or a revoked token starts a sweep, and a sweep ends whatever the caseload. A tied
  officer couldn't ask or decide even if a sweep missed them.
- A handover goes on to its last batch and counts what it moved. Of any requests that share its
  `idempotency-key`, even at the same time, just one is done, once.

### People see only what they may
**Proved:**
- Looking up a case finds it for exactly those who may see it, which leaves out a tied officer, and
  brings it up to date.
- A case doesn't show an applicant who has had it or decided it, in any round. Nor does it show an
  officer another agency's staff, questions or reasons. Those who may see these are shown them.
- A case shows no tie to an applicant or an officer. What follows from a tie can still show: both see
  that a decision was set aside, and an agency's officers see in the history which colleague was `recused`.
- An officer is shown no history entry that's marked as another agency's. An applicant is shown none
  that's marked as about an officer, no author but themselves, and no reason for a setting aside.

**Only tested:** Each history entry is marked rightly, routes reply through that lookup and those views, and
lists, queues, cursors and refusals give nothing more away. src/views.tests runs the server with and without
each secret, and compares what outsiders are sent. A case's id does show when it was filed.

### What the proofs rest on
Who a token belongs to, and whether they're an administrator, is only tested. Every rule about who may do or
see something rests on that. The proofs trust the store's own code. They don't cover timing, or a machine
whose clock is wrong. Nor do they cover what people write: an officer who signs a question gives the
applicant their name.

## Upgrading from an earlier release

The server opens any earlier release's data. At its first start on data from before leading zeros were
ignored, it does these things before it listens:

- It reads the cases' histories to find each business's known owners.
- It marks the open referrals that have had their extra day. They keep their deadlines, but can't ask again.
- It takes each officer off the cases that they're now barred from, through a known owner or by a tie that
  leading zeros hid. Those `recused` entries have no `by`.

It works in batches, and if it's cut short the next start finishes it. It's only tested that the upgrade
finishes whatever the data's size, and finds all of those. It adds rows, so if the data nearly fills
`STET_MEMORY`, raise that first. Going back to an earlier release may take a backup.

## How long things take

| Job | Size | Time |
|-|-|-|
| Reading a queue | 10,000 open cases | 0.1 s |
| The same, for an officer with 100 ties, or for a clerk once that officer has decided them all | 10,000 cases | 0.2 s |
| Taking an officer off their cases, for a new tie or a new owner | 10,000 open cases | 1.3 s |
| A handover | 13,000 cases, each with 50 agencies of 1,000 working days | 20 s |
| The upgrade | 3,000 cases, each with 100 owners | under 3 s |

A handover is cut short after 40 minutes of CPU time. The clerks' queue may time out at the largest sizes,
such as 6,000 cases that each have 50 agencies of 1,000 working days.

## The code

- src/referrals.stet has the steps of one agency's rounds, src/cases.stet has those of a case, and
  src/calendar.stet counts days. src/ties.stet says who is tied to whom.
- src/state.stet has the stored data and its rules, which call the files named `*_rules.stet`. The files
  named `*_proofs.stet` have the terms of the claims.
- src/access.stet says who may do and see what, src/views.stet shows it, and src/privacy.stet proves that it
  shows no more.
- The routes in src/routes/ change cases through src/desk.stet. In the background, src/deadlines.stet saves
  deemed decisions.
- src/sweeps.stet takes officers off cases, and src/handovers.stet gives their cases to a colleague. Both go
  through them by src/caseloads.stet.
- src/upgrade.stet brings an earlier release's data up to date, and test/old_data/ has samples of that data.

`stet prove` proves the claims, and `stet test` runs the tests, whose shared helpers are in src/scenes.tests.
With `--scripts` it also runs test/largest.py, which takes the largest case and a busy desk through the built
server. slow/largest_handover.py takes minutes, so it's run by hand, as its first lines show.
