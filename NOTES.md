# Notes

## Open questions
None.

## What must always hold
1. No license issues unless every agency's latest round has approved, and none of those approvals is
   by an officer whose tie is on record by then, or is a default that ran out in such an officer's hands.
2. An officer with a recorded tie to a business, or to anyone who counts as its owner, never decides
   any of that business's cases, whatever zeros lead the ids.
3. When an agency's counted time runs out, its default takes effect, dated that day, however late
   anyone looks. It never takes effect sooner, and no officer can decide that round afterward.
4. Only a request that meets the agency's rules pauses a clock. It pauses that agency's alone, until
   the applicant answers.
5. However often an agency asks, a round never runs for more counted days than its limit and one more.
6. A decision is never altered or lost. It's replaced only by a timely first appeal, or for the
   recorded tie of the officer who made it or let its time run out. Nothing is ever taken out of a
   case's history.
7. An applicant sees only their own cases, and an officer only those referred to their agency.
8. An applicant never learns which staff have had their case, and an officer never learns another
   agency's letters or staff. Nor does either learn of those officers' ties or recusals. The one
   exception is that a setting aside shows that there was a tie, but never whose.
9. Nobody decides the appeal against their own refusal.
10. A handover changes no deadline, pause, count of requests or decision.
11. A handover loses no work. Afterward each open referral is in its officer's queue, or in the clerks'
    if it has no officer.
12. An earlier release's data opens whatever its size, and nothing in it is lost.
13. A handover that's refused for its key moves nothing. Unless it was cut short, `moved` counts all that
    its key moved.

## Other rules
- The day of referral isn't counted, and an agency may act until the end of its last counted day, in
  the desk's time zone. A limit is in working days (Monday to Friday, less holidays) or in calendar
  days. One in calendar days can end on a weekend or a holiday.
- A referral keeps the terms that it was made under. Holidays do apply at once, but only those after
  today can be added or removed.
- Once there are cases, the time zone can only be changed at an hour when the old and the new zone
  have the same date.
- A request that breaks the rules is refused, and never reaches the applicant.
- A request uses up the day that it's made on. So after one on the last day of the window for
  requests, there can't be another, even if it's answered that day.
- A pause takes out the days after the day of the request, up to and including the day of the answer.
  An agency that asked on its last day still gets one counted day after the answer. Otherwise an
  applicant could answer at 23:59, and be approved by default at midnight.
- That extra day is only for deciding. A further request gets `request_too_late`, whatever
  `within_days` is, or `no_requests_left` if they're used up too.
- A pause has no end but an answer, a decision or a withdrawal. Any answer restarts the clock, even a
  poor one, and an officer may decide without waiting for it.
- A tie can't be removed, even one that was recorded by mistake, and nor can an owner. Neither a tie
  nor a change of officer stops a clock, so if all of an agency's officers are tied, its default applies.
- Two ties that an earlier release stored for one party, with different zeros, are both listed.
- An officer who has any tie gets `already_done` if they repeat a write from before the upgrade, since
  its reply may show a case that they're now barred from.
- An officer who gets a new token, or moves back, before their sweep has ended keeps the referrals that
  it hasn't reached.
- If a tie comes to light after the officer has decided, the decision stands until a clerk sets it
  aside. It's flagged for clerks and administrators, and blocks the license. One already issued stands.
- The same goes for a default, of either verdict, if the officer who had the referral when its time ran
  out has a tie. That officer isn't shown with it. A default that nobody had is never flagged.
- A license doesn't issue by itself. A clerk issues it, and can add a forgotten agency until then, but
  not while a refusal stands.
- A case is refused for as long as any refusal stands, but the other agencies' clocks run on, so that
  the applicant learns every objection.
- A case that's refused or licensed can't be withdrawn. Withdrawal leaves earlier decisions as they are.
- Administrators can't act on a case, but they issue everyone's tokens, so they have to be trusted.
- An appeal or a setting aside starts a new *round* for one agency, as if it had been referred today
  under the referral's own terms. The rules for clocks and requests hold for each round, and only the
  latest counts for the case's status, its license and `decided_with_tie`.
- A case gets one appeal per agency, against an officer's or a deemed refusal, if the referral's terms
  have `appeal_days`. Those are counted from the refusal's date, as the referral's limit is.
- An appeal is refused by default, even if the only officer of the agency is the one who refused.
- The officer who refused gets `same_officer` even while a colleague has the appeal. An appeal against a
  deemed refusal bars nobody, not even the officer who let the time run out.
- Setting aside neither uses nor restores the appeal. If an appeal's decision is set aside, the new
  round is still that appeal, with its default and its barred officer. Any other has the agency's usual
  default, even after a refusal.
- A decision on a refused case can be set aside, though clerks get no task for it.
- If the colleague loses their token or leaves the agency during a handover, it still gets 200, and the
  rest of the referrals go to the clerks' queue, as those that had moved do.
- A handover that's cut short doesn't resume by itself. It keeps its key, so handing the rest to another
  colleague takes a new one. A referral that the first officer takes while it runs may stay with them.

The owner has settled these:
- Cases that an earlier release let an agency prolong are left as they are. A decision that was made
  after more than one extra day stands. An open referral keeps the deadline or the one day that it was
  given, and can't ask again in that round.
- A tie doesn't reach through a company that owns the business. A clerk can bar the officer by adding
  that company's owner to the case.
- A clerk sees the token of an applicant whom they add.
- One officer may decide a case for two agencies, if they're transferred in between.
- If the machine's clock jumps forward by mistake, each default that seems due is saved at once, and
  stands after the clock is put right.
- An officer's ties aren't limited in number.
- An agency's own officers may read why its decision was set aside, and by whom.
- In a handover, a referral that the colleague may not have goes to the clerks' queue, with an
  `unassigned` entry. It isn't counted in `moved`, and the reply doesn't mention it.
- A handover that a crash cuts short stays half done until it's sent again, and clerks get no task for it.
- Revoking an officer's token first leaves nothing to hand over, so a clerk assigns each referral.
- Once a refusal has been appealed, a tie that's found for its officer flags nothing, and the appeal
  stays used.
- Clerks get no task for a tied officer's refusal. If one is set aside and nobody acts, the agency's
  default applies, even if that's an approval.
- A referral that no officer may have still runs out, and so does an appeal that nobody can hear.
- A pause has no time limit.
- A license stands if a tie is found after it has issued.
- People's and businesses' ids are compared with each other, so a tie to a person bars the officer from
  a business that has the same number.
- The requests that an officer made before being recused still count against the agency's.
- No agency can be added while a refusal stands, so the applicant doesn't learn that one's objections.
- Clocks run while the disk is full, though a decision, a tie or a handover may then get 507.
- The clerks' queue may time out at the largest sizes, such as 6,000 cases that each have 50 agencies of
  1,000 working days.
