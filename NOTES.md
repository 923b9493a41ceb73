# Notes

## Open questions
1. **What about cases that an earlier release let an agency prolong?** They're left as they are. A
   decision that was made after more than one extra day stands, since a decision is never changed. An
   open referral keeps the deadline or the one day that it was given, and can't ask again.
2. **Does a tie reach through a company that owns the business?** It doesn't. If P-9 is a known owner
   of H, and H owns B, an officer who is tied only to P-9 can decide B's cases. A clerk can bar them by
   adding P-9 to B's case. The alternative is to count owners' owners too.
3. **Should a clerk see the token of an applicant whom they add?** They do, so they could answer or
   withdraw in that applicant's name, and the history would name the applicant. The alternative is to
   let applicants replace their own token.
4. **May one officer decide a case for two agencies?** They may, if they're transferred in between. The
   alternative is to bar an officer who has already decided it for another.
5. **What if the machine's clock jumps forward by mistake?** Each default that seems due is saved at
   once, and stands after the clock is put right. The alternative is to stop until an administrator
   confirms a large jump, which would also happen after any long outage.
6. **Should an officer's ties be limited in number?** They aren't, and none can be removed, so an
   officer could fill the store with them. A limit could keep a real tie off the record.

## What must always hold
1. No license issues unless every agency that the case was referred to has approved.
2. An officer with a recorded tie to a business, or to anyone who counts as its owner, never decides
   any of that business's cases.
3. When an agency's counted time runs out, its default takes effect, dated that day, however late
   anyone looks. It never takes effect sooner, and no officer can decide afterward.
4. Only a request that meets the agency's rules pauses a clock. It pauses that agency's alone, until
   the applicant answers.
5. However often an agency asks, its clock never runs for more counted days than its limit and one more.
6. A decision is never changed, and nothing is ever taken out of a case's history.
7. An applicant sees only their own cases, and an officer only those referred to their agency.
8. An applicant never learns which staff have had their case, and an officer never learns another
   agency's letters or staff. Nor does either learn of those officers' ties or recusals.

## Other rules
- The day of referral isn't counted, and an agency may act until the end of its last counted day, in
  the desk's time zone. A limit is in working days (Monday to Friday, less holidays) or in calendar
  days. One in calendar days can end on a weekend or a holiday.
- A referral keeps the terms that it was made under. Holidays do apply at once, but only those after
  today can be added or removed.
- Once there are cases, the time zone can only be changed at an hour when the old and the new zone
  have the same date.
- A request that breaks the rules is refused, and never reaches the applicant.
- A request uses up the day that it's made on. So after one on the last day of the window for
  requests, there can't be another, even if it's answered that day.
- A pause takes out the days after the day of the request, up to and including the day of the answer.
  An agency that asked on its last day still gets one counted day after the answer. Otherwise an
  applicant could answer at 23:59, and be approved by default at midnight.
- That extra day is only for deciding. A further request gets `request_too_late`, whatever
  `within_days` is, or `no_requests_left` if they're used up too.
- A pause has no end but an answer, a decision or a withdrawal. Any answer restarts the clock, even a
  poor one, and an officer may decide without waiting for it.
- A tie can't be removed, even one that was recorded by mistake, and nor can an owner. Neither a tie
  nor a change of officer stops a clock, so if all of an agency's officers are tied, its default applies.
- An officer who gets a new token, or moves back, before their sweep has ended keeps the referrals that
  it hasn't reached.
- If a tie comes to light after the officer has decided, the decision stands, and is flagged for
  clerks and administrators. It doesn't block the license.
- A license doesn't issue by itself. A clerk issues it, and can add a forgotten agency until then.
- One refusal refuses the case for good, but the other agencies' clocks run on, so that the applicant
  learns every objection. There are no appeals.
- A case that's refused or licensed can't be withdrawn. Withdrawal leaves earlier decisions as they are.
- Administrators can't act on a case, but they issue everyone's tokens, so they have to be trusted.
