# Notes

## Rules that must always hold
The call:
1. No pick that's offered lowers the number of jobs that this member and those still waiting can fill.
2. Nor does it lower the number of specialist jobs, those that need a certificate, that they can fill.
3. Every other open job that she has the certificate for is offered, and she is told why the rest aren't.
4. The turn belongs to the waiting member with the fewest hours. Of two who tie, the more senior goes first.
5. Only the member whose turn it is can pick or pass. Nobody can do it for her, not even a dispatcher.
6. Nobody gets two jobs, and no job goes to two people.
7. Nobody gets a job without its certificate, and a certificate that has expired doesn't count.
8. A pick or a pass is final, and a closed call never changes. A call that's closed, or in which
   anyone has picked or passed, is never discarded. Only the credit for its jobs can be corrected.

Who may do what:

9. A **visitor** sees only the sign-in form. Someone who **has joined** sees nothing of the hall
   until a dispatcher puts her on the roster.
10. A **member** sees the jobs, who took them, and the line with everyone's hours and seniority, so
    that she can check the order. She checks herself in and out, and takes her own turn.
11. A member's certificates and their dates are shown only to her and the dispatchers. Others can
    still tell something from the jobs that she takes, and from what they're offered.
12. Only a **dispatcher** records cards and certificates, posts jobs, starts and closes the call,
    checks in someone else, skips anyone, or corrects a credit.
13. No dispatcher records or removes her own card.
14. An **admin** is a dispatcher who also gives out roles, and sets the period while no call is open.

Taking someone out of the line, which is to skip her, check her out, remove her card, disable her
account or discard the call while she's waiting:

15. Nobody who is waiting takes anyone else out. A call whose day has passed restricts nobody.
16. Nobody who has taken someone else out of a call's line joins it, rejoins it or picks a job in
    that call afterwards. If it's discarded, she joins no other call for that date.
17. A call's record has an entry for each time that someone is taken out by another person, or
    leaves, joins or rejoins the line after the start, and no others. No entry is altered or dropped
    while the call exists.
18. The record doesn't say that a card was removed or an account disabled.

Hours:

19. A member's place is set by exactly her carried hours plus the latest credit for each job that she
    took in the period, each counted once. The period is the days just before the call's date.
20. Her place follows every change until the start, or until she joins late, and is then fixed. A call
    that's closed, or whose day has passed, keeps the hours that it had.
21. Nobody corrects her own credit, and no correction is ever altered or dropped.
22. A correction never changes who took a job, its posted length, or a place that's been fixed.
23. Only a member and the dispatchers see her statement, or the reason for a correction of her credit.
24. A clearing of carried hours changes all the cards that the dispatcher was asked about, or none.
25. It changes nothing on a card but its carried hours, and no credit, correction or place that's been fixed.

Late jobs:

26. Nobody who posts a job after a pass in that call picks in it afterwards. She can't post while she's
    waiting, and once she has posted she can't join or rejoin its line.

Accounts and cards:

27. Once an admin who has joined is disabled or demoted, no invitation that was outstanding gives more
    than a member's role, whoever sent it, unless an admin gives it again.
28. A certificate that stays on a card keeps its expiry date until someone edits that date.

## Other rules that a user would notice
- Seniority is a number that no two members share. The lower number is the more senior.
- Carried hours go from 0 to 999.99, and a total may pass that. All hours have two decimals at most.
- A clearing covers every card that carries hours, but for the dispatcher's own, whatever the roster is
  showing. The open call follows as if each 0 had been typed in.
- It's refused just when those cards, or their hours, aren't the ones that she was asked about. Hours
  that were changed and changed back still are. Nothing records a clearing, or the figures that it removed.
- A job's length is from 0.25 to 24 hours, and 8 by default. Jobs of different lengths are listed apart.
- A job that was saved before jobs had lengths has none, and credits 0 until it's corrected. A copy of
  one gets 8, whether it's made for a new call or with More.
- A pick credits her with the job's length, on the call's date. A pass or a skip credits nothing.
  Her credits stay hers if her card is removed and she gets another.
- The period is from 1 to 90 days, and 28 at first. A call whose day has passed still counts as open.
- An admin who has a card may set the period, even if that drops her own hours. Nothing records who changed it.
- A credit can be corrected to between 0 and 24 hours, in any call, with a reason of up to 100
  characters that isn't blank. One that changes nothing isn't kept.
- A dispatcher who is waiting may correct the credit of others in her line, even if that moves her up.
  It shows on the call in which the job was taken, and not on today's.
- A correction is refused if the credit isn't the figure that she saw. One that was changed and changed back still is.
- Whoever can see a call sees its corrections, except on the wall. Each has the hall's date and time,
  who made it, and both figures.
- A statement's total, like the roster's, is for the open call's date, or else the first date from
  today that has no call. It's her total as things stand, so it can differ from a place that's been fixed.
- Only someone who has a card has a statement.
- A member can check in from anywhere, as soon as the call is open.
- A certificate counts through the day that it expires, going by the call's date.
- A job needs one certificate, or none.
- There's one call for each date, and only one is open at a time. It can be opened up to a week ahead.
- Once a call's date has passed in the hall's time zone, it can only be closed, or discarded if it
  never started. If someone who is still waiting in it has her card changed or removed, or her
  account disabled, that closes it as it stands. So does a correction that would change her hours in it.
- A call can start before its day. Start then names the day when it asks.
- An open call can be discarded until someone picks or passes. Its record goes with it, and its date is free again.
- A discard only takes someone out if another is waiting. It then bars even a dispatcher who has no
  card, should she get one for that date.
- A started call whose day has passed can't be discarded, even if nobody picked or passed.
- A Start, a skip, a close or a discard is refused if the call that the dispatcher saw has been
  discarded, and its date opened again. Check-ins and new jobs don't stop a Start.
- Close, Discard and Save correction are never stopped by a change that her screen showed before she
  opened the question or the dialog. A later one to the call's figures, or to that credit, stops them once.
- A withdrawal or a discard is refused if the jobs that the dispatcher saw have since been replaced.
- When no call is open, the first screen and the wall show the one that was last closed, for the rest
  of that day. After that they show today's, or else the next that was held ahead. They never show
  a closed call whose date has passed.
- If the kinds of job don't all fit on the wall, it shows a screenful for six seconds and then the next,
  round and round, and says which it's showing. One that a pick pushes off the screen begins the next
  screenful. Who is up and the count of filled jobs stay in view, and if all fit, nothing moves.
- A kind that's taller than the whole wall has its name and count shown, but not all its boxes and takers.
- A call has at most 500 jobs. It can begin with those of the call that was closed last, less any
  whose certificate is gone, which are left out with no notice.
- Jobs can be posted during the call, by the form or with More, and withdrawn unless they've been taken.
- Once anyone has passed, a dispatcher who is waiting is told why she can't post, even if no job is left
  for her. She can still withdraw jobs, and may post after her own pick or pass.
- A post after a pass keeps even a dispatcher who has no card out of that line, should she get one. It
  isn't in the call's record, and doesn't affect another day's call.
- A change to a member's certificates counts at once, even when her place is fixed.
- A latecomer's hours place her among those still waiting, so she may be next.
- If a number is given to someone else during a call, two places can tie on both hours and
  seniority. Whoever was in line first then goes first.
- A dispatcher can skip anyone who is waiting, and not only the member whose turn it is.
- A dispatcher can close a call while members are still waiting. They show as not reached, as they do
  once its date has passed.
- A dispatcher who is waiting can take herself out, and do the rest of her work, but for rule 26. After
  her own pick or pass, she can take others out too.
- A dispatcher who is waiting can disable, or take off the roster, someone who isn't in line. That isn't recorded.
- Skip, Check out, Discard, Post and More warn a dispatcher who would lose her turn by it: one who has a
  card, isn't waiting, and could still join the line. If that became so after she pressed, it's stopped once.
  Removing a waiting member's card, or disabling her, costs that turn too, with no warning.
- Whoever can see a call sees its record, oldest first, except on the wall. An entry has the hall's
  time, and its date too if that isn't the call's.
- Someone who was checked out before the start, and joins after it, is recorded as added late.
- Passing and skipping are allowed even if a job then goes unfilled. A member is warned before she passes,
  though the job that's left may turn out to be another than the one that she could have filled.
- If her options or that warning change during her turn, her pass is stopped once, so that she can look again.
- Someone who is taken off the roster, or whose account is disabled, leaves the line.
- Someone who can't sign in can't be checked in, since she couldn't take her turn.
- While a card's form is open, ticking a certificate again brings back the date that it last had there.
  With an empty date it never expires, and saving it unticked removes it, date and all.
- A certificate is marked on a card from 30 days before it expires.
- A certificate can't be renamed, or removed while a card or the open call has it.
- Taking a certificate off a card doesn't change a job that she has already taken with it, even for a
  later day, and nobody is told.
- Two members can have the same name, and nobody can change one once she has joined.
- An invitation whose role has dropped keeps its link. The admin who caused it is told how many dropped, if any did.
- Demoting an admin who is already disabled drops them too, but disabling her a second time doesn't.
