# Notes

## Open questions
None.

## What must always hold
1. No license issues unless every agency's latest round has approved, and none of those approvals is
   by an officer whose tie is on record by then, or is a default that ran out in such an officer's hands.
2. An officer with a recorded tie to a business, or to anyone who counts as its owner, never decides
   any of that business's cases, whatever zeros lead the ids.
3. When an agency's counted time runs out, its default takes effect, dated that day, however late
   anyone looks. It never takes effect sooner, and no officer can decide that round afterward.
4. Only a request that meets the agency's rules pauses a clock. It pauses that agency's alone, until
   the applicant answers.
5. However often an agency asks, a round never runs for more counted days than its limit and one more.
6. A decision is never altered or lost. It's replaced only by a timely first appeal, or for the
   recorded tie of the officer who made it or let its time run out. Nothing is ever taken out of a
   case's history.
7. An applicant sees only their own cases, and an officer only those referred to their agency.
8. An applicant never learns which staff have had their case, and an officer never learns another
   agency's letters or staff. Nor does either learn of those officers' ties or recusals. The one
   exception is that a setting aside shows that there was a tie, but never whose.
9. Nobody decides the appeal against their own refusal.
10. A handover changes no deadline, pause, count of requests or decision.
11. A handover loses no work. Afterward each open referral is in its officer's queue, or in the clerks'
    if it has no officer.
12. An earlier release's data opens whatever its size, and nothing in it is lost.
13. A handover that's refused for its key moves nothing. Unless it was cut short, `moved` counts all that
    its key moved.

## Other rules
README.md gives the main ones.

### Counting days
- The day of referral isn't counted, and an agency may act until the end of its last counted day, in
  the desk's time zone. Working days are Monday to Friday, less holidays. A limit in calendar days can end
  on a weekend or a holiday. `appeal_days` are counted in the same way, from the refusal's date.
- A referral keeps the terms that it was made under. Holidays do apply at once, but only those after
  today can be added or removed.
- Once there are cases, the time zone can only be changed at an hour when the old and the new zone
  have the same date.
- Neither a tie nor a change of officer stops a clock. So a referral or an appeal that no officer may
  have still runs out, and its default applies.
- Clocks run while the disk is full, though a decision, a tie or a handover may then get 507.
- If the machine's clock jumps forward by mistake, each default that seems due is saved at once, and
  stands after the clock is put right.

### Requests for information
- A request that breaks the rules is refused, and never reaches the applicant. Those that an officer made
  before being recused still count against the agency's.
- A pause takes out the days after the day of the request, up to and including the day of the answer. A
  request uses up the day that it's made on, so after one on the last day of the window for requests,
  there can't be another, even if it's answered that day.
- A pause has no time limit, and only an answer, a decision or a withdrawal ends it. Any answer restarts
  the clock, even a poor one, and an officer may decide without waiting for it.
- On the extra day, a request gets `request_too_late`, whatever `within_days` is, or `no_requests_left` if
  they're used up too. Without that day, an applicant could answer at 23:59, and be approved at midnight.

### Refusals, licenses and withdrawals
- A clerk can add a forgotten agency until the license issues, but not while a refusal stands. The agencies
  that already have a refused case keep their clocks running, so the applicant learns their objections.
- A license stands if a tie is found after it has issued.
- Withdrawal leaves earlier decisions as they are.

### Ties
- An officer's ties aren't limited in number. A tie can't be removed, even one that was recorded by mistake.
- People's and businesses' ids are compared with each other, so a tie to a person bars the officer from
  a business that has the same number.
- A tie doesn't reach through a company that owns the business. A clerk can bar the officer by adding
  that company's owner to the case.
- A default of either verdict can be in `decided_with_tie`, but its officer isn't shown with it. A default
  that nobody had is never there.

### Appeals and setting aside
- A deemed refusal can be appealed too. That appeal bars nobody, not even the officer who let the time run out.
- The officer who refused gets `same_officer` even while a colleague has the appeal.
- Once a refusal has been appealed, a tie that's found for its officer flags nothing, and the appeal
  stays used.
- If an appeal's decision is set aside, the new round is still that appeal, with its default and its barred
  officer. Any other has the agency's usual default, even if that's an approval after a refusal.
- A decision on a refused case can be set aside, though clerks get no task for it.
- An agency's own officers may read why its decision was set aside, and by whom.

### People and their caseloads
- Administrators can't act on a case, but they issue everyone's tokens, so they have to be trusted. A clerk
  sees the token of an applicant whom they add.
- One officer may decide a case for two agencies, if they're transferred in between.
- An officer who gets a new token, or moves back, before their sweep has ended keeps the referrals that
  it hasn't reached.
- Revoking an officer's token first leaves nothing to hand over, so a clerk assigns each referral.
- If the colleague loses their token or leaves the agency during a handover, it still gets 200, and the
  rest of the referrals go to the clerks' queue, as those that had moved do.
- A referral that the first officer takes while a handover runs may stay with them.

### An earlier release's data
- If an earlier release gave an agency more than one extra day, a decision that it then made stands. An
  open referral keeps the deadline or the one day that it was given, and can't ask again in that round.
- Two ties that an earlier release stored for one party, with different zeros, are both listed.
- An officer who has any tie gets `already_done` if they repeat a write from before the upgrade, since
  its reply may show a case that they're now barred from.
