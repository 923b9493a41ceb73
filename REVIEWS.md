# Reviews
The three bugs below have since been fixed, as have the second review's first two points for the owner.
The owner has settled the other points as built, and NOTES.md lists them.

## 2027-01-06, at e1a5263
Two bugs, both in handovers that overlap and share an `idempotency-key`. Neither loses a referral.

### Bugs
Both were seen on the built server. Fay, Finn and Flo are Fire's officers, with no ties, and Cleo is a
clerk. Fay has taken every referral. The numbers vary from run to run.

**1. A handover that's refused still moves referrals.**
- Input: Fay has 900. Cleo sends two `POST /people/fay/handover` at once with the same key, one with
  `{"officer": "finn"}` and one with `{"officer": "flo"}`.
- Right answer: one moves all 900, and the other is refused and moves none, as when they're sent in
  turn. The ticket says that "a failed request changes nothing".
- What it did: Finn's got 200 with `moved` 420. Flo's got 409 `key_reused`, yet Flo then had 480. The
  caseload was split in 3 runs of 3. With 30 referrals, in 2 runs of 3, Finn's got the 409 and he had all
  30, while Flo's got 200 with `moved` 0.

**2. A handover that's retried while it runs gives the wrong `moved`, and keeps giving it.**
- Input: Fay has 900. Cleo sends `{"officer": "finn"}` with a key, drops the connection after 20 ms as
  if it had timed out, and sends it again with that key. Sending both at once does the same.
- Right answer: `{"moved": 900}`, since that's "how many referrals changed hands", and README.md says
  that a write with a repeated key isn't done twice. Refusing the repeat until the first ends would do too.
- What it did: 200 with `moved` 360, and the same on a later repeat, though Finn had all 900. The count
  was wrong in 8 runs of 8. With 30 referrals it was 10, 20, 0 and 10, so a clerk can be told that nothing
  moved when everything did. With 3 it was right. The last session's closing note mentions this, but
  README.md and NOTES.md didn't.

### For the owner to decide
Each of these was tried. They aren't counted as bugs, but could hurt someone.
1. **A handover's reply doesn't say that a referral went to the clerks** (the open question in NOTES.md).
   With Finn tied to one case, it was a plain 200. Nobody picked that one up, and it was approved by default.
2. **A handover that a crash cuts short stays half done.** Fay still had 442 of 902 until it was sent
   again, and clerks have no task for those.
3. **Appealing before a tie is found loses the remedy for the tie.** Fay refuses, Ann appeals, and then
   Fay's tie is recorded. Nothing is flagged, and setting aside gets `no_tie`. Ann's one appeal has gone
   on a tied officer's refusal, and is refused by default. Had the tie come first, she could have had a
   fresh round and kept her appeal.
4. **Clerks get no task for a tied officer's refusal,** so it stands unless someone opens the case. If
   it's set aside and nobody acts, an agency that approves by default turns it into an approval.
5. **A referral that no officer may have still runs out.** With all of Fire's officers tied, it was
   approved by default, and licensed. An appeal that nobody could hear was refused by default.
6. **A pause has no limit.** An unanswered case was still `in_review` after 400 days.
7. **A license stands if its approver's tie is found later.** Setting aside gets `case_closed`.
8. **At the largest sizes, the clerks' queue can't be read.** With 50 agencies of 1,000 working days on
   every case, it took 8 s for 1,000 cases and 27 s for 3,000. For 6,000 it got 504 after 30 s, which is
   under half of the caseload that README.md times a handover on. No real desk is likely to look like
   that: 10,000 cases with 5 agencies of 60 days took 0.6 s.

### What else was tried, with no fault found
- 5,000 random steps over 480 simulated days, with restarts, against a separate model written from
  NOTES.md. They covered requests, holidays, defaults, appeals, setting aside, ties, transfers and
  handovers, and compared statuses, dates, officers, `moved` and the lengths of queues.
- A handover from each role and a stranger, with odd ids and bodies, repeated after a restart, killed
  partway, raced by opposite handovers, and with the colleague revoked partway.
- Handing over 10,000 ordinary cases (1.6 s), and 12 with 1,000 owners and 50 paused referrals each.
- 30 queues read at once, paging a long history as three roles, bad cursors, odd names, dates and time
  zones, and replaying a key to get a token again or to read a case after a tie.

The upgrade from earlier releases was only read, and a full disk wasn't tried.

## 2027-01-07, at f134b0b
This looked where the review above didn't. It found one more bug, in the upgrade, which takes unusually
large data. The code hasn't changed, so the two bugs above are still open.

### Bugs
**1. A large upgrade from the first release fails, and then neither release starts.**
- Input: on the first release (398358c), Fire has 10 working days, and may ask on any of them. On
  2027-03-01, 3,000 cases are referred to it and Fay takes them. Each is the size of the ticket's case 7,
  with a description of 4,000 characters and 100 owners with names of 200. On March 15, her last day, she
  asks about each. The server is stopped, and today's release is started on its data.
- Right answer: it starts, and those referrals keep their extra day but can't ask again, as README.md says
  of the first start. All of it is within README.md's limits, and the first release restarts on that data.
- What it did: it exited with 1 and "a change can write at most 67108864 bytes", and did so again when
  restarted. The first release then refused the data too, since it "would have to drop the table
  ties.known_owners". So the desk is down while its clocks run. No case was lost: with the `go-back:`
  line from its log, the first release started and had all 3,000.
- How likely: not very. It needs about 64 MiB of open cases whose agency asked on its last day, on a desk
  that hasn't left the first release. 800 failed too, with four-byte characters in their text. But 900 of
  the ticket's size were upgraded, and so were 20,000 ordinary ones, in 1.4 s.

### For the owner to decide
Each of these was tried, and is in addition to the eight above.
1. **A tied officer can get a case approved by doing nothing.** Fay took a referral and let it run out,
   and her tie was recorded afterward. `decided_with_tie` was empty, setting aside got `no_tie`, and the
   license issued. Had she approved it herself, the license would have been blocked.
2. **A leading zero hides a tie.** Fay had a tie to `01234567`. She took and approved a case that was filed
   for `1234567`, and it was licensed. The applicant types that id, and no route corrects it.
3. **People's and businesses' numbers are compared with each other.** A tie to the person `123-45-6789`
   barred Finn from the business `12-3456789`, and a tie can't be removed.
4. **A tied officer's requests still count.** Fay made Fire's one request and was then recused. Finn took
   over, and got `no_requests_left`.
5. **A forgotten agency can't be added while a refusal stands.** It gets `case_closed`, though NOTES.md says
   that a clerk can add one until the license issues. So the applicant doesn't learn that agency's objections.
6. **Revoking an absent officer's token first leaves nothing to hand over.** The handover got 200 with
   `moved` 0, and the clerk had to assign each referral.
7. **Clocks run while the disk is full.** On a simulated full disk, Hal's refusal on his last day got 507,
   and the case was then approved by default for Health. A handover, a tie and a revocation got 507 too.
   When only memory was short, a decision, a tie and a revocation worked, but a handover got 507.

### What else was tried, with no fault found
- Upgrading 924 cases with random histories, written by three earlier releases (398358c, 667de2d and
  c636e81). Each case and history was compared before and after, and recusals and extra days were compared
  with a separate model. Also killing an upgrade partway, and going back, which worked or was refused.
- A journal that was cut short, had a bit flipped or was missing, and a second server on the same folder.
  Each was refused with a clear message. A data folder reached through a link worked.
- Decisions sent through midnight in four time zones, across changes of the clocks and on a leap day.
- 300 races among a decision, a request, a new tied owner, a license, an appeal, a setting aside and a
  withdrawal. A sweep of 1,000 cases that was killed halfway, and SIGTERM during a handover.
- 150,000 cases that all lapsed while the server was down, with no list or queue over 0.6 s. One new owner
  who barred 50 officers from 11 cases of 1,000 owners each, which took 10 to 14 s.
- Very long and odd paths, cursors and offsets, repeated JSON fields, and holidays in the years 0 and 9999.

A real full disk wasn't tried, so it's not known whether the store's reserve lets a tie through there.
