# Notes

## Open questions for the owner
- **May a dispatcher run a call in which she's also in line?** Please settle this before a release.
  Today she may, and she can take any job that she's certified for: she skips everyone ahead of her,
  picks, and puts them back, and no screen or history then says that they were skipped. She can also
  raise their hours before the start, or give a card to a second account of her own. The
  alternative is to have another dispatcher run any call that she's in, which a hall with only one
  couldn't do, or else to show members a record of each skip and who made it.
- **Does a member have to be at the hall to check in, and may a call start before its day?** Today
  she can check in from anywhere, as soon as the call is open, and jobs are held for her until she's
  skipped. A call can be started up to a week early, which suits a hall that dispatches the evening
  before. But one that's started by mistake uses up its date, which can't then have another call.
- **Can a job be given back?** Today a pick is final, even if the ship is canceled or her
  certificate turns out to be wrong. The dispatcher can post the job again, but the member gets no
  second turn, and the history still says that she took it.
- **Does a specialist have to take the specialist job when the hall is short-handed?** The brief's
  rule only protects the total, so by itself it would let the last crane operator take general
  labor and leave the crane empty. Its first line says that specialist jobs stay fillable. We hold
  both, so she is offered only the crane. She may still pass.
- **Where does a latecomer go?** Members can't check themselves in once the call has started. A
  dispatcher can put one in line, or put back someone who was skipped. Her hours place her among
  those still waiting, so she may be next. Some halls would send her to the end.
- **Over what period are hours "recent"?** The dispatcher records one figure for each member, and
  the hall decides what it covers. Taking a job doesn't add to it.

## Rules that must always hold
The call:
1. No pick that's offered lowers the number of jobs that this member and those still waiting can fill.
2. Nor does it lower the number of specialist jobs, those that need a certificate, that they can fill.
3. Every other open job that she has the certificate for is offered, and she is told why the rest aren't.
4. The turn belongs to the waiting member with the fewest hours. Of two who tie, the more senior goes first.
5. Only the member whose turn it is can pick or pass. Nobody can do it for her, not even a dispatcher.
6. Nobody gets two jobs, and no job goes to two people.
7. Nobody gets a job without its certificate, and a certificate that has expired doesn't count.
8. A pick or a pass is final, and a closed call never changes.

Who may do what:

9. A **visitor** sees only the sign-in form. Someone who **has joined** sees nothing of the hall
   until a dispatcher puts her on the roster.
10. A **member** sees the jobs, who took them, and the line with everyone's hours and seniority, so
    that she can check the order. She checks herself in and out, and takes her own turn.
11. A member's certificates and their dates are shown only to her and the dispatchers. Others can
    still tell something from the jobs that she takes, and from what they're offered.
12. Only a **dispatcher** records cards and certificates, posts jobs, starts and closes the call,
    checks in someone else, or skips anyone.
13. No dispatcher records or removes her own card.
14. An **admin** is a dispatcher who also gives out roles.

## Other rules that a user would notice
- Seniority is a number that no two members share. The lower number is the more senior.
- Hours go from 0 to 999.99.
- A certificate counts through the day that it expires, going by the call's date.
- A job needs one certificate, or none.
- There's one call for each date, and only one is open at a time. It can be opened up to a week ahead.
- Once a call's date has passed in the hall's time zone, it can only be closed, or discarded if it
  never started. If someone who is still waiting in it has her card changed or removed, or her
  account disabled, that closes it as it stands.
- A call can be discarded until it starts. After that it's closed, and stays in the history.
- A withdrawal or a discard is refused if the jobs that the dispatcher saw have since been replaced.
- When no call is open, the first screen and the wall show the one that was last closed, for the rest
  of that day. After that they show today's, or else the next that was held ahead. They never show
  a closed call whose date has passed.
- A call has at most 500 jobs. It can begin with those of the call that was closed last, less any
  whose certificate is gone.
- Jobs can be posted and withdrawn during the call, unless they've been taken.
- A member's place is fixed from her card when the call starts, or when she joins it late. A change
  to her certificates still counts at once.
- If a number is given to someone else during a call, two places can tie on both hours and
  seniority. Whoever was in line first then goes first.
- A dispatcher can skip anyone who is waiting, and not only the member whose turn it is.
- A dispatcher can close a call while members are still waiting. They show as not reached, as they do
  once its date has passed.
- A dispatcher who has a card takes her turn like anyone else, and can still run the call.
- Passing and skipping are allowed even if a job then goes unfilled. A member is warned before she passes.
- If her options or that warning change during her turn, her pass is stopped once, so that she can look again.
- Someone who is taken off the roster, or whose account is disabled, leaves the line.
- Someone who can't sign in can't be checked in, since she couldn't take her turn.
- A certificate is marked on a card from 30 days before it expires.
- A certificate can't be renamed, or removed while a card or the open call has it.
