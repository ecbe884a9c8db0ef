# Notes

## Rules that must always hold
### Picks
1. No pick that's offered lowers the number of jobs that this member and those still waiting can fill,
   or the number of specialist jobs, which are those that need a certificate.
2. Every other open job that she has the certificate for is offered, and she is told why the rest aren't.
3. The turn belongs to the waiting member with the fewest hours, and the more senior of two who tie.
   Only she can pick or pass. Nobody can do it for her, not even a dispatcher.
4. Nobody gets two jobs, or a job whose certificate she lacks or has let expire. No job goes to two people.
5. A pick, a pass and a close are final, and a call that has had one is never discarded. In a closed
   call, only the credit for its jobs can be corrected.

### Losing a turn
To **take someone out** is to skip her, check her out, remove her card, disable her account or discard
the call, while she's waiting. To **post late** is to post a job once anyone has passed in that call.

6. Nobody who is waiting takes another out or posts late. A call whose day has passed restricts nobody.
7. Whoever does either **loses her turn,** even if she has no card yet. She keeps a job that she had, but
   never afterwards joins that call's line or picks in it. If she took another out and the call is discarded,
   she joins no call for that date.
8. A call's record has an entry for each time that someone is taken out by another, or leaves, joins or
   rejoins the line after the start, and no others. No entry is altered or dropped while the call exists.

### Hours and cards
9. A member's place is set by exactly her carried hours plus the latest credit for each job that she
   took in the period, each counted once. The period is the days just before the call's date.
10. Her place follows every change until the start, or until she joins late, and is then fixed. A call
    that's closed, or whose day has passed, keeps the hours that it had.
11. A correction is never altered or dropped, and never changes who took a job or its posted length.
12. A clearing changes all the cards that the dispatcher was asked about, or none. It changes nothing on
    them but their carried hours, and no credit or correction.
13. A certificate that stays on a card keeps its expiry date until someone edits that date.

### Who may do and see what
14. A **visitor** sees only the sign-in form. Someone who **has joined** sees nothing of the hall until
    a dispatcher puts her on the roster.
15. A **member** sees the jobs, who took them, and the line with everyone's hours and seniority. She
    checks herself in and out, and takes her own turn.
16. Only she and the dispatchers see her certificates and their dates, her statement, and why her credit
    was corrected. A call's record doesn't say that her card was removed or her account disabled.
17. Only a **dispatcher** records cards and certificates, posts jobs, starts and closes the call, checks in
    or skips someone else, or corrects a credit. She never changes or removes her own card, or corrects her own credit.
18. An **admin** is a dispatcher who also gives out roles, and sets the period while no call is open.
19. Once an admin who has joined is disabled or demoted, no invitation that was outstanding gives more
    than a member's role, whoever sent it, unless an admin gives it again.

## Other rules that a user would notice
### Calls and jobs
- Only one call is open at a time. It can be opened up to a week ahead and started early, and Start then names its day.
- Once its day has passed it still counts as open, but can only be closed, or discarded if it never started.
  It closes as it stands if someone who is waiting in it has her card changed or removed, her account
  disabled, or her hours in it changed by a correction.
- A discard deletes the call and its record, and frees its date.
- A call has at most 500 jobs, and a post that would pass that adds none and costs no turn.
- A job needs one certificate or none, and lasts from 0.25 to 24 hours. Jobs of different lengths are listed apart.
  A copy of an older job that has no length gets 8, whether it's made for a new call or with More.
- Jobs can be posted during the call, and withdrawn until they're taken.
- A call can begin with the jobs of the one that was closed last. Any whose certificate is gone is left out with no notice.

### The line
- A member can check in from anywhere once the call is open. After the start a dispatcher adds her, and her
  hours place her among those still waiting. That's recorded as added late, even if she was checked out earlier.
- Someone who can't sign in can't be checked in. Whoever is disabled or taken off the roster leaves the line.
- If a seniority number is given to someone else during a call, two places can tie on both it and hours.
  Whoever was in line first then goes first.
- A dispatcher can skip anyone who is waiting, herself included, and can put her back.
- A pass or a skip is allowed even if a job then goes unfilled, and credits nothing. A member is warned before
  such a pass, though the job that's left may not be the one that she could have filled.
- Whoever is still waiting when the call is closed, or its day passes, shows as not reached.
- Skip, Check out, Discard, Post and More warn a dispatcher who would lose her turn by it: one who has a card,
  isn't waiting, and could still join the line. Removing a card or disabling an account gives no warning.
- If she has lost it in several ways, she's told of a discarded call first, then of taking another out, and then of posting late.

### What stops a stale press
- A dispatcher's Start, Skip, Check out, Withdraw, Close or Discard is refused if the call that she saw has been discarded.
  Withdraw and Discard are also refused if the jobs that she saw have been replaced.
- Close, Discard and Save correction go by what her screen showed when she opened the question. Any later change
  to the call's figures, or to that credit, stops her once. The exception is a change that's undone before her
  screen hears of it, since the server only compares the figures.
- A clearing is stopped only if its cards or their hours then differ from those in the question.
- A pass is stopped once if her options, or its warning, have changed at any time during her turn.
- A press that has come to cost a dispatcher her turn since she made it is stopped once, so that she can be warned.

### Hours
- Carried hours go from 0 to 999.99, and a total may pass that. All hours have two decimals at most.
- The period is from 1 to 90 days.
- A credit is dated by its call, and stays hers if her card is removed and she gets another.
- A credit in any call can be corrected to between 0 and 24 hours, with a reason of up to 100 characters that
  isn't blank. A correction that changes nothing isn't kept.
- A clearing takes no notice of what the roster is showing, and the open call follows as if each 0 had been typed
  in. Nothing records a clearing, or the figures that it removed.
- Only someone who has a card has a statement. Its total, like the roster's, is for the open call's date, or else
  the first date from today that has no call. It's her total as things stand, so it can differ from a place that's fixed.

### Cards and accounts
- No two members share a seniority number, and the lower is the more senior. They can share a name, which nobody
  can change once she has joined.
- A certificate counts through the day that it expires, going by the call's date, and is marked from 30 days before.
  One with no date never expires.
- A change to her certificates counts at once, even when her place is fixed. She keeps a job that she has
  already taken, even for a later day, and nobody is told.
- While a card's form is open, ticking a certificate again brings back the date that it last had there. Saving it
  unticked removes it, date and all.
- A certificate can't be renamed, or removed while a card or the open call has it.
- An invitation whose role drops keeps its link, and the admin is told how many dropped, if any did. Demoting an
  admin who is already disabled drops them too, but disabling her a second time doesn't.

### What the screens show
- When no call is open, the first screen and the wall show the one that was last closed, for the rest of that day.
  After that they show today's, or else the next that was held ahead, but never a closed call whose date has passed.
- Whoever can see a call sees its corrections and its record, except on the wall. Their times are the hall's. The
  record is oldest first, and an entry has its date if that isn't the call's.
- If the kinds of job don't all fit on the wall, each screenful stays for six seconds, and the wall says which it's
  showing. A kind that a pick pushes off the screen begins the next. Who is up and the count of filled jobs stay in view.
- A kind that's taller than the whole wall has its name and count shown, but not all its boxes and takers.
