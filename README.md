# License application referral desk

An HTTP service where clerks refer business license applications to several agencies. It keeps each
agency's legal deadline, applies its default when the time runs out, and keeps officers away from
cases that they have a tie to. NOTES.md has the rules, and how days are counted.

## Running it

    stet build
    ADMIN_TOKENS=ada:a-long-random-secret tmp/main

`ADMIN_TOKENS` has a name:token pair for each administrator, with commas between. It listens on
`HOST` and `PORT` (127.0.0.1:8080), and keeps its data in the folder `DATA` (data). Set the time
zone before the first case, since it's UTC until then. In another shell:

```sh
call() { curl -s -X "$2" "127.0.0.1:8080$3" -H "authorization: Bearer $1" --json "$4"; echo; }
field() { python3 -c "import json, sys; print(json.load(sys.stdin)['$1'])"; }
ada=a-long-random-secret

call $ada PUT /calendar/time-zone '{"name": "America/Chicago"}'
call $ada PUT /agencies/fire '{"name": "Fire", "terms": {"limit_days": 10, "counting": "working_days",
  "by_default": "refused", "requests": {"max_count": 2, "within_days": 5, "days_between": 2}}}'
ann=$(call $ada POST /people '{"id": "ann", "name": "Ann", "role": "applicant"}' | field token)
cleo=$(call $ada POST /people '{"id": "cleo", "name": "Cleo", "role": "clerk"}' | field token)
fay=$(call $ada POST /people '{"id": "fay", "name": "Fay", "role": "officer", "agency": "fire"}' | field token)

id=$(call $ann POST /cases '{"license_type": "restaurant", "description": "Forty seats",
  "business": {"id": "12-345", "name": "Bistro"}, "owners": [{"id": "P-1", "name": "Ann"}]}' | field id)
call $cleo POST /cases/$id/referrals '{"agencies": ["fire"]}' | field referrals
call $fay POST /cases/$id/referrals/fire/take | field status                                # in_review
call $fay POST /cases/$id/referrals/fire/decision '{"verdict": "approved"}' | field status  # approved
call $cleo POST /cases/$id/license | field status                                           # licensed
```

At its first start on an earlier release's data, it reads the cases' histories to find each business's
known owners, and recuses the officers who are tied to them. Those `recused` entries have no `by`. It
also finds the open referrals that have had their extra day, which keep their deadlines but can't ask
again. Going back to that release afterward takes a backup.

## The API

Bodies are JSON, and a `?` marks an optional field. A refusal is `{"error": CODE, "message": …}`, and
src/refusals.stet lists the codes for cases. A write that repeats an `idempotency-key` header isn't
done twice. A list takes `limit` and `from`, which is the previous page's `next`.

| Route | Who | Body, or what it does |
|-|-|-|
| `GET /me`, `/agencies`, `/calendar` | anyone signed in | |
| `PUT /agencies/:id` | administrator | As above. `counting` is `working_days` or `calendar_days`, and `by_default` is `approved` or `refused`. The agency may make `max_count` requests, in its first `within_days` counted days, each at least `days_between` counted days after the last answer |
| `PUT /calendar/time-zone` | administrator | `name` |
| `PUT`, `DELETE /calendar/holidays/:date` | administrator | `name`, to add one |
| `GET /people` | administrator, clerk | |
| `POST /people` | administrator, or a clerk for applicants | `id`, `name`, `role`, `agency?`. The reply shows their token, once |
| `POST`, `DELETE /people/:id/token` | administrator | Replaces or revokes it. Revoking hands back an officer's referrals |
| `PUT /people/:id/agency` | administrator | `agency`. The officer leaves their referrals, and keeps their ties |
| `GET`, `POST /people/:id/ties` | that officer, clerk, administrator | `party` (a business's or owner's id), `reason`. The officer is taken off those cases |
| `POST /cases` | applicant | As above. A business's or owner's `id` is its official number, compared without case, spaces, hyphens, dots or slashes |
| `GET /cases`, `/cases/:id`, `/cases/:id/history` | see below | The list takes `status` and `business` |
| `GET /queue` | anyone signed in | The caller's tasks, nearest deadline first. It takes `task`, `offset` and `limit` |
| `POST /cases/:id/referrals` | clerk | `agencies`. Their clocks start, and the case's owners count for its business |
| `POST /cases/:id/owners` | clerk | `id`, `name`. The case's owners count for its business |
| `PUT /cases/:id/referrals/:agency/officer` | clerk | `officer`. Assigns or reassigns it |
| `POST /cases/:id/referrals/:agency/take` | an officer of the agency | Takes it, if nobody has it |
| `POST /cases/:id/referrals/:agency/request` | its officer | `question`. Pauses the clock |
| `POST /cases/:id/referrals/:agency/answer` | the applicant | `answer`. Restarts the clock |
| `POST /cases/:id/referrals/:agency/decision` | its officer | `verdict`, and a `reason` if it's `refused` |
| `POST /cases/:id/license` | clerk | Issues the license |
| `POST /cases/:id/withdrawal` | the applicant, or a clerk before any referral | `reason`. Stops every clock |

A case is `submitted`, `in_review`, `approved`, `refused`, `licensed` or `withdrawn`.

- **Applicants** see their own cases, without staff's names. Their task is `answer`.
- **Officers** see the cases referred to their agency, unless they have a tie. They see where other
  agencies stand, but not their letters or staff. Their tasks are `take_up`, `review` and `await_answer`.
- **Clerks and administrators** see everything, including `decided_with_tie`: the agencies whose
  officer turned out to have a tie after deciding. Their tasks are `refer`, `assign` and
  `issue_license`, which only clerks can do.

A case is *checked* once a clerk has referred it or added an owner to it. All of its owners are then
*known owners* of its business, and count on every case with that business id, earlier or later,
whoever filed it and however it ended. A tie to one has the same effects as a tie to the business. An
unchecked application counts for no other case, and a case's `owners` lists only its own. This has two
limits: the desk can't know of a sale, so a former owner goes on counting, and an owner whom nobody has
listed isn't seen.

An applicant may file 1,000 cases. A case may have 50 agencies and 1,000 owners, of whom 100 can be
in the application. A time limit may be 1,000 days, a name 200 characters and other text 4,000.

## What's proved, and what's tested

**Proved,** of a case and its referrals:
- No case has a license unless it was referred, and every one of its agencies has approved.
- A decision by an officer with a tie to the business, or to a listed or known owner, is refused. The
  assigned officer can otherwise decide exactly until the time runs out.
- Bringing a referral up to date applies the default exactly when its counted days have all ended, and
  dates it from the last of them. Looking later gives the same date, whatever holidays are set since.
- A request pauses a clock exactly when the assigned officer makes it within the agency's rules. The
  agency keeps its unused days, only an answer restarts the clock, and no other agency's is touched.
- However often an agency asks, its clock runs for no more counted days than its limit and one more.
  It gets that extra day only by asking on its last, and can't ask again. This doesn't cover a referral
  that an earlier release had already prolonged.
- No step changes a decision, a license or a withdrawal.

**Checked on every write:** an officer decides in person, for their own agency and with no stored tie;
a referral or a new owner makes all of the case's owners known; decisions, ties, known owners and
history are never changed; and each change to a case is in its history, apart from that first start's
marking of extra days.

**Only tested:** that routes give those steps the right person, date and ties, and bring a case up to
date before showing it; that unchecked applications don't count; recusals; the upgrade; which days are
working days; time zones; matching ids; sign-in, roles and what each may see; queues; races; and
surviving crashes. The clocks are also compared with a day-by-day model, and ties with a model of who
is barred.

test/largest.py runs the largest case through the built server. With 10,000 open cases, a queue took
0.1 s, or 0.2 s for an officer with 100 ties. Taking an officer off all of them, for a new tie or a new
owner, took 0.6 s. That's a single change, which the store stops after about a second, so an officer's
open referrals, and a business's, should stay below that number.

## The code
src/referrals.stet is one agency's clock and decision, src/cases.stet is a case, and src/calendar.stet
counts days. src/state.stet has the stored data and its rules, and src/access.stet who may do and see
what. The routes in src/routes/ change cases through src/desk.stet, and src/deadlines.stet saves deemed
decisions in the background. src/upgrade.stet brings an earlier release's data up to date.
