# Reviews

## 2027-01-09, at d70c039
I found one bug, which loses no data. I found no wrong offer, turn, total or clearing, and no leak.

### Bug: the first Close of an ordinary call is refused
- **Input.** Eve, a dispatcher, posts three jobs, and four members check in. She starts the call on the Call screen, and stays there while Ann, Bo and Cy pick. A minute after the last pick, she presses Close the call. It asks "Close the call? Every job is filled.", and she presses Close it. Nobody else does anything after that pick.
- **Right answer.** The call closes. SPEC.md has her watch the board fill, her screen and the question were both up to date, and no rule in NOTES.md refuses such a close.
- **What it did.** It said "That wasn't saved, because this has changed since you opened it", and the call stayed at Calling. A second Close worked. So it happens on any morning that she just watches, and if she misses the notice, the call stays open. I saw it in Chromium, and in a scene with half an hour's wait.
- **Likewise,** Discard is refused once if a member checked in a minute before she pressed it. Save correction is refused once if another dispatcher corrected that credit before the dialog was opened, though the dialog had the new figure.

### For the owner to decide
I saw each of these. README.md or NOTES.md allows most of them, but each could hurt a member. Dee is a dispatcher who has a card.

1. **Dee can get ahead of the line while she waits in it, and the call's record stays empty.** Should someone else run a call that she's in?
   - *By the jobs, which neither file mentioned.* Last in line with 500 hours, she posted a Crane job that nobody could do and withdrew the three Labor jobs. The three ahead of her could only pass, which is final. She then posted the Labor again and took one, and two went unfilled. The call shows only that they passed.
   - *By carried hours.* She set the others' to 600, started the call, set them back and picked first. Only the 600s in that call's line show it.
   - *By a correction.* She raised Ann's credit for Monday from 12 to 24, and so went ahead of her on Tuesday. That shows only on Monday's call.
   - *By keeping someone out.* She disabled Bo before he checked in, started the call, and enabled him again. She can also close the call while she and others are waiting.
   - *By a second account.* Once she had lost her turn, she gave another account a card with 0 hours, and it checked in.
2. **Unticking a certificate and ticking it again drops its expiry date.** Bo's Crane had expired. After two clicks and Save card it never expired, and he took a Crane job. The only sign was a blank date field.
3. **A clearing leaves out the card of whoever presses it,** though the ticket says the whole roster. This is the open question in NOTES.md. Dee, with 20 hours, was ahead of Cy, with 40. After she cleared she was last, and she stays so until another dispatcher clears hers. The question does tell her.
4. **A clearing can't be undone, and the figures aren't kept.** It also wipes hours that were typed in yesterday for outside work, since nothing tells those from stale ones.
5. **An admin who has a card can drop her own hours with the period.** Ann set it to 1 day, and went from last, with 12 hours, to first, with 0. Nothing records who did it.
6. **Disabling a waiting member costs Dee her own turn, with no question or warning.** Skip and Check out do warn her.
7. **A job from a call that was held ahead doesn't count until after its date.** Bo took Friday's 8 hours on Monday, and still went ahead of Cy for Wednesday.
8. **The wall board has room for about twelve kinds of job.** With 25 kinds on a 1920 by 1080 screen, the rest were below its edge, and it doesn't scroll by itself.

### What I tried
- **The built server against a model of my own,** which tries every staffing: 64 calls held out of date order, with 321 turns, 246 corrections, 125 clearings, expiring certificates, latecomers and 48 kills. Every offer, warning before a pass, forecast, place, roster total and statement total agreed.
- **Callers:** a visitor, a stranger and a member on routes that aren't theirs; a clearing repeated after a restart; a check-in racing a disabling; two admins demoting each other; and a hall whose date isn't UTC's.
- **Size:** 300 members and 500 different jobs with long names, under 20 to 150 certificates. No board, pass or clearing took over 0.2 s.
- **The data folder:** a second server on it is refused. With its log cut in half, the server starts with the earlier calls, and logs a warning.
- **The page:** typing or a card left open across a clearing; two dispatchers editing one card; Skip, Withdraw and Discard confirmed after the call had moved on; a form kept through an outage and a restart; screens left open overnight; odd hours, dates, names and page numbers; and the roster's sorting and search.
