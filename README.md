# License application referral desk

An HTTP service where clerks refer business license applications to several agencies. It keeps each
agency's legal deadline, applies its default when the time runs out, and keeps officers away from
cases that they have a tie to. One agency can look again, on an appeal or when its decision is set
aside for a tie. NOTES.md has the rules, and how days are counted.

## Running it

    stet build
    ADMIN_TOKENS=ada:a-long-random-secret tmp/main

`ADMIN_TOKENS` has a name:token pair for each administrator, with commas between. It listens on
`HOST` and `PORT` (127.0.0.1:8080), and keeps its data in the folder `DATA` (data). Set the time
zone before the first case, since it's UTC until then. In another shell:

```sh
call() { curl -s -X "$2" "127.0.0.1:8080$3" -H "authorization: Bearer $1" --json "$4"; echo; }
field() { python3 -c "import json, sys; print(json.load(sys.stdin)['$1'])"; }
ada=a-long-random-secret

call $ada PUT /calendar/time-zone '{"name": "America/Chicago"}'
call $ada PUT /agencies/fire '{"name": "Fire", "terms": {"limit_days": 10, "counting": "working_days",
  "by_default": "refused", "requests": {"max_count": 2, "within_days": 5, "days_between": 2}}}'
ann=$(call $ada POST /people '{"id": "ann", "name": "Ann", "role": "applicant"}' | field token)
cleo=$(call $ada POST /people '{"id": "cleo", "name": "Cleo", "role": "clerk"}' | field token)
fay=$(call $ada POST /people '{"id": "fay", "name": "Fay", "role": "officer", "agency": "fire"}' | field token)

id=$(call $ann POST /cases '{"license_type": "restaurant", "description": "Forty seats",
  "business": {"id": "12-345", "name": "Bistro"}, "owners": [{"id": "P-1", "name": "Ann"}]}' | field id)
call $cleo POST /cases/$id/referrals '{"agencies": ["fire"]}' | field referrals
call $fay POST /cases/$id/referrals/fire/take | field status                                # in_review
call $fay POST /cases/$id/referrals/fire/decision '{"verdict": "approved"}' | field status  # approved
call $cleo POST /cases/$id/license | field status                                           # licensed
```

At its first start on an earlier release's data, it reads the cases' histories to find each business's
known owners, and recuses each officer who is now barred, through one of those or by a tie that leading
zeros hid. Those `recused` entries have no `by`. It also finds the open referrals that have had their
extra day, which keep their deadlines but can't ask again. It does all this in batches, before it listens,
and if it's cut short the next start finishes it. That took under 3 s for 3,000 cases with 100 owners each.
It adds rows, so if the data nearly fills `STET_MEMORY`, raise that first. Going back to any earlier release
may take a backup.

## The API

Bodies are JSON, and a `?` marks an optional field. A refusal is `{"error": CODE, "message": …}`, and
src/refusals.stet lists the codes for cases. A write that repeats an `idempotency-key` header isn't
done twice. A list takes `limit` and `from`, which is the previous page's `next`.

| Route | Who | Body, or what it does |
|-|-|-|
| `GET /me`, `/agencies`, `/calendar` | anyone signed in | |
| `PUT /agencies/:id` | administrator | As above. `counting` is `working_days` or `calendar_days`, and `by_default` is `approved` or `refused`. The agency may make `max_count` requests, in its first `within_days` counted days, each at least `days_between` counted days after the last answer. With `appeal_days?` (1 to 1000), a refusal can be appealed for that many counted days |
| `PUT /calendar/time-zone` | administrator | `name` |
| `PUT`, `DELETE /calendar/holidays/:date` | administrator | `name`, to add one |
| `GET /people` | administrator, clerk | |
| `POST /people` | administrator, or a clerk for applicants | `id`, `name`, `role`, `agency?`. The reply shows their token, once |
| `POST`, `DELETE /people/:id/token` | administrator | Replaces or revokes it. Revoking hands back an officer's referrals |
| `PUT /people/:id/agency` | administrator | `agency`. The officer leaves their referrals, and keeps their ties |
| `GET`, `POST /people/:id/ties` | that officer, clerk, administrator | `party` (a business's or owner's id), `reason`. The officer is taken off those cases |
| `POST /people/:id/handover` | clerk | `officer`, a colleague in the same agency. Gives them that officer's open referrals, and replies with how many `moved` |
| `POST /cases` | applicant | As above. A business's or owner's `id` is its official number, compared without case, spaces, hyphens, dots, slashes or leading zeros |
| `GET /cases`, `/cases/:id`, `/cases/:id/history` | see below | The list takes `status` and `business` |
| `GET /queue` | anyone signed in | The caller's tasks, nearest deadline first. It takes `task`, `offset` and `limit` |
| `POST /cases/:id/referrals` | clerk | `agencies`. Their clocks start, and the case's owners count for its business |
| `POST /cases/:id/owners` | clerk | `id`, `name`. The case's owners count for its business |
| `PUT /cases/:id/referrals/:agency/officer` | clerk | `officer`. Assigns or reassigns it |
| `POST /cases/:id/referrals/:agency/take` | an officer of the agency | Takes it, if nobody has it |
| `POST /cases/:id/referrals/:agency/request` | its officer | `question`. Pauses the clock |
| `POST /cases/:id/referrals/:agency/answer` | the applicant | `answer`. Restarts the clock |
| `POST /cases/:id/referrals/:agency/decision` | its officer | `verdict`, and a `reason` if it's `refused` |
| `POST /cases/:id/referrals/:agency/appeal` | the applicant | `grounds`. Starts a new round against a refusal, once for each agency, until the referral's `appeal_by` |
| `POST /cases/:id/referrals/:agency/set-aside` | clerk | `reason`. Starts a new round for an agency in `decided_with_tie` |
| `POST /cases/:id/license` | clerk | Issues the license, unless anything is in `decided_with_tie` |
| `POST /cases/:id/withdrawal` | the applicant, or a clerk before any referral | `reason`. Stops every clock |

A case is `submitted`, `in_review`, `approved`, `refused`, `licensed` or `withdrawn`.

- **Applicants** see their own cases, without staff's names or the reason for a setting aside. Their
  tasks are `answer` and `appeal`.
- **Officers** see the cases referred to their agency, unless they have a tie. They see where other
  agencies stand, but not their letters or staff. Their tasks are `take_up`, `review` and `await_answer`.
- **Clerks and administrators** see everything, including `decided_with_tie`: the agencies whose
  officer turned out to have a tie after deciding, or after having the referral when its time ran out.
  Their tasks are `refer`, `assign`, `set_aside` and `issue_license`, which only clerks can do.

A new *round* runs as if that agency had been referred today, under the referral's own terms. The
decision that it replaces goes to the end of the referral's `earlier_decisions`, and no longer counts.
An appeal is refused by default, and the officer who refused can't have it (`same_officer`).

Wherever ids are compared, zeros at the start don't count, once separators are dropped. So `00-123 4567`
is the same business as `1234567`, though it's shown as `001234567`. Every other zero does count, so a tie
to `SC012345` doesn't bar an officer from `SC12345`.

A case is *checked* once a clerk has referred it or added an owner to it. All of its owners are then
*known owners* of its business, and count on every case with that business id, earlier or later,
whoever filed it and however it ended. A tie to one has the same effects as a tie to the business. An
unchecked application counts for no other case, and a case's `owners` lists only its own. This has two
limits: the desk can't know of a sale, so a former owner goes on counting, and an owner whom nobody has
listed isn't seen.

A tie, a new owner, a revoked token or a transfer bars the officer as soon as it's saved. A *sweep*
then takes them off their cases, up to ten at a time, and carries on after a restart. The reply waits
for that, for up to 10 s.

A *handover* moves an officer's running and paused referrals, up to ten cases at a time, and replies when
it's done. A referral that the colleague may not have, for a tie or as the appeal against their own
refusal, goes to the clerks' queue instead, and isn't counted in `moved`.

A handover takes its `idempotency-key` before anything moves, so any other request with that key gets 409
`key_reused`. A repeat that comes while it's running doesn't wait: it moves nothing, and gets 409
`still_running`. Once it has finished, a repeat gets its reply. If it's cut short, as by a crash, send it
again with the same key, and `moved` counts what's moved then.

An applicant may file 1,000 cases. A case may have 50 agencies and 1,000 owners, of whom 100 can be
in the application. A time limit may be 1,000 days, a name 200 characters and other text 4,000.

## What's proved, and what's tested

**Proved for every route and job,** including any that's added later, and also checked on every write
(`State.rules`). "Today" is the day of that write.
- A clock starts today, with its agency's terms and all of its time. Only a request that meets those
  terms pauses it. The agency keeps its unused days, and they run again from the answer.
- A decision is replaced only by the applicant's first appeal against that agency, if it's a refusal
  and `appeal_days` haven't ended, or by a clerk if the officer who made it or let its time run out has a
  tie. Never once the case has ended.
- The new round starts today, with no officer, all of its time and requests, and the referral's own
  terms, except that an appeal is refused by default. Setting aside neither uses nor restores the appeal.
- No license issues while a latest round's decision is by an officer whose tie is on record, or is a
  default that ran out in their hands. Once a round's time has run out, who had it never changes.
- A deemed decision is the round's default. It's never saved before the counted days have all ended,
  and dates from the last of them. By then it's too late to decide, ask or stop the clock.
- Only the assigned officer asks or decides: in person, for their own agency, and with no tie to the
  business or to a listed or known owner. Their decision is dated today.
- Only the applicant answers, and only a clerk refers, adds an owner or issues a license. A case is
  withdrawn by its applicant, or by a clerk before any referral.
- A referral is given only to an officer of its agency who has no tie. A referral or a new owner makes
  all of the case's owners known.
- No application, decision, license, withdrawal, tie or history entry is changed or removed, and no
  owner or known owner is taken off. A decision that's replaced is kept, in order. Nor does a holiday
  change once its day has begun.
- Each change to a case adds to its history, apart from that first start's marking of extra days.

**Proved,** of the steps that routes take:
- No case has a license unless it was referred, and each agency's latest round has approved.
- Nobody has or decides the appeal against their own refusal, even after a setting aside.
- Referring, assigning, asking, answering, deciding, appealing, setting aside and withdrawing each work
  exactly when the case and its terms allow it. A step for one agency touches no other's referral.
- An `approved` case can be licensed unless an officer who approved it, or let its time run out, has a
  tie. That a case becomes `approved` once every agency has approved is only tested.
- Over any series of writes, a round's clock runs for no more counted days than its limit and one more, and its
  default never comes before the limit. It gets the extra day only by asking on its last, and can't ask
  again. This doesn't cover a referral that an earlier release had already prolonged.
- Bringing a case up to date applies each default whose time has run out, and changes nothing else.
  Looking later gives the same date, whatever holidays are set since.
- Counting a case's owners makes just those known, and starts a sweep for each officer who is tied to a
  newly known one.
- A sweep skips none of an officer's cases. It takes them off a referral just if they have a tie to it,
  have left its agency or have lost their token, and it pauses no clock.
- Each batch of a handover skips none of the officer's cases. Their referrals that are open and in time
  go to the colleague. One goes to nobody instead if the colleague can't sign in, isn't at its agency,
  has a tie to the case or made the refusal under appeal.
- A batch changes no deadline, pause, count of requests or decision, though it may save a default that
  had already taken effect.

**Proved,** of what's shown:
- Looking up a case finds it for exactly those who may see it, which leaves out a tied officer, and
  brings it up to date.
- A case doesn't show an applicant who has had it or decided it, in any round. Nor does it show an
  officer another agency's staff, questions or reasons. Those who may see these are shown them.
- A case shows no tie to an applicant or an officer. What follows from a tie can still show: both see
  that a decision was set aside, and an agency's officers see in the history which colleague was `recused`.
- An officer is shown no history entry that's marked as another agency's. An applicant is shown none
  that's marked as about an officer, no author but themselves, and no reason for a setting aside. That
  each entry is marked rightly is only tested.
- An open referral is a task for its officer while they're at its agency, or for clerks if it has no
  officer. That a queue finds the case and lists that task is only tested.

The proofs trust the store's own code. They don't cover timing, or a machine whose clock is wrong. Nor do
they cover what people write: an officer who signs a question gives the applicant their name.

**Only tested:**
- Who a token belongs to, and whether they're an administrator. Every rule about who may do or see
  something rests on this.
- That a route passes on the verdict, the officers and the words that were sent, writes the right history
  entry, doesn't refuse a valid request, and gives the right code for one that it refuses.
- That the `appeal_by` that's shown is the last day on which an appeal works.
- That routes reply through that lookup and those views, and that lists, queues, cursors and refusals
  give nothing more away. src/views.tests runs the server with and without each secret, and compares
  what outsiders are sent. A case's id shows when it was filed.
- That a new tie, a transfer or a revoked token starts a sweep, that a sweep ends whatever the caseload,
  and that unchecked applications don't count. A tied officer couldn't ask or decide even if a recusal
  were missed.
- That a handover goes on to its last batch and counts what it moved, and that of any requests that share
  its `idempotency-key`, even at the same time, just one is done, once.
- That the upgrade finishes whatever the data's size, and finds the known owners, the extra days and the
  officers to recuse.
- Which ids are the same. The rules share with the code the dropping of separators and leading zeros.
- Which days are working days, and what day it is in a time zone. The rules share these with the code.
- Who may manage people, ties, agencies and the calendar, queues, races, and surviving crashes.

The clocks, rounds and time for appeals are also compared with a day-by-day model. Ties, and the
licenses that they block, are compared with a model of who is barred, with ids in drawn spellings.

test/largest.py runs the largest case through the built server, with an appeal and a setting aside at
each agency. With 10,000 open cases, a queue took 0.1 s, or 0.2 s for an officer with 100 ties, or for
a clerk once that officer had decided them all. Taking an officer off all of them, for a new tie or a
new owner, took 2.3 s. Handing over 13,000 cases, each with 50 agencies and the longest time limit, took
28 s. A handover is cut short after 40 minutes of CPU time.

## The code
src/referrals.stet is one agency's rounds and decisions, src/cases.stet is a case, and
src/calendar.stet counts days. src/state.stet has the stored data and its rules, which call
src/clock_rules.stet, src/round_rules.stet and src/role_rules.stet. src/access.stet says who may do
and see what, src/views.stet shows it, and src/privacy.stet proves that it shows no more. The routes
in src/routes/ change cases through src/desk.stet. In the background, src/deadlines.stet saves deemed
decisions, and src/sweeps.stet takes officers off cases. src/handovers.stet gives an officer's cases to a
colleague, and both go through them by src/caseloads.stet. src/upgrade.stet brings an earlier release's
data up to date.
