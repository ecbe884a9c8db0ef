# Reviews

## 2027-01-09, at d70c039
I found one bug, which loses no data. I found no wrong offer, turn, total or clearing, and no leak.

### Bug: the first Close of an ordinary call is refused
- **Input.** Eve, a dispatcher, posts three jobs, and four members check in. She starts the call on the Call screen, and stays there while Ann, Bo and Cy pick. A minute after the last pick, she presses Close the call. It asks "Close the call? Every job is filled.", and she presses Close it. Nobody else does anything after that pick.
- **Right answer.** The call closes. SPEC.md has her watch the board fill, her screen and the question were both up to date, and no rule in NOTES.md refuses such a close.
- **What it did.** It said "That wasn't saved, because this has changed since you opened it", and the call stayed at Calling. A second Close worked. So it happens on any morning that she just watches, and if she misses the notice, the call stays open. I saw it in Chromium, and in a scene with half an hour's wait.
- **Likewise,** Discard is refused once if a member checked in a minute before she pressed it. Save correction is refused once if another dispatcher corrected that credit before the dialog was opened, though the dialog had the new figure.

### For the owner to decide
I saw each of these. README.md or NOTES.md allows most of them, but each could hurt a member. Dee is a dispatcher who has a card.

1. **Dee can get ahead of the line while she waits in it, and the call's record stays empty.** Should someone else run a call that she's in?
   - *By the jobs, which neither file mentioned.* Last in line with 500 hours, she posted a Crane job that nobody could do and withdrew the three Labor jobs. The three ahead of her could only pass, which is final. She then posted the Labor again and took one, and two went unfilled. The call shows only that they passed.
   - *By carried hours.* She set the others' to 600, started the call, set them back and picked first. Only the 600s in that call's line show it.
   - *By a correction.* She raised Ann's credit for Monday from 12 to 24, and so went ahead of her on Tuesday. That shows only on Monday's call.
   - *By keeping someone out.* She disabled Bo before he checked in, started the call, and enabled him again. She can also close the call while she and others are waiting.
   - *By a second account.* Once she had lost her turn, she gave another account a card with 0 hours, and it checked in.
2. **Unticking a certificate and ticking it again drops its expiry date.** Bo's Crane had expired. After two clicks and Save card it never expired, and he took a Crane job. The only sign was a blank date field.
3. **A clearing leaves out the card of whoever presses it,** though the ticket says the whole roster. This is the open question in NOTES.md. Dee, with 20 hours, was ahead of Cy, with 40. After she cleared she was last, and she stays so until another dispatcher clears hers. The question does tell her.
4. **A clearing can't be undone, and the figures aren't kept.** It also wipes hours that were typed in yesterday for outside work, since nothing tells those from stale ones.
5. **An admin who has a card can drop her own hours with the period.** Ann set it to 1 day, and went from last, with 12 hours, to first, with 0. Nothing records who did it.
6. **Disabling a waiting member costs Dee her own turn, with no question or warning.** Skip and Check out do warn her.
7. **A job from a call that was held ahead doesn't count until after its date.** Bo took Friday's 8 hours on Monday, and still went ahead of Cy for Wednesday.
8. **The wall board has room for about twelve kinds of job.** With 25 kinds on a 1920 by 1080 screen, the rest were below its edge, and it doesn't scroll by itself.

### What I tried
- **The built server against a model of my own,** which tries every staffing: 64 calls held out of date order, with 321 turns, 246 corrections, 125 clearings, expiring certificates, latecomers and 48 kills. Every offer, warning before a pass, forecast, place, roster total and statement total agreed.
- **Callers:** a visitor, a stranger and a member on routes that aren't theirs; a clearing repeated after a restart; a check-in racing a disabling; two admins demoting each other; and a hall whose date isn't UTC's.
- **Size:** 300 members and 500 different jobs with long names, under 20 to 150 certificates. No board, pass or clearing took over 0.2 s.
- **The data folder:** a second server on it is refused. With its log cut in half, the server starts with the earlier calls, and logs a warning.
- **The page:** typing or a card left open across a clearing; two dispatchers editing one card; Skip, Withdraw and Discard confirmed after the call had moved on; a form kept through an outage and a restart; screens left open overnight; odd hours, dates, names and page numbers; and the roster's sorting and search.

## 2027-01-09, at 4598274
I looked where the review above didn't, and found no new bug. The code is the same, so its bug and its eight points still stand.

### For the owner to decide
I saw each of these. No rule forbids them, but each could hurt a member or the hall.

1. **An admin who is disabled can come back through an invitation.** Ida invited a second address of hers as an admin, and was then disabled. The link, which lasts a week, still worked, and the new account disabled the hall's first admin. People lists the invitation, but not who sent it. Should her invitations end with her account?
2. **Nobody is told if a member loses the certificate for a job that she has yet to work.** Gus took Wednesday's Crane job in a call that was held on Saturday. Eve then took Crane off his card, with no warning. That call still shows him with the job and with Crane, and his own screen says "Your job: Crane". It's closed, so nobody else can be given the work.
3. **A dispatcher can free herself from a specialist job by checking in someone who isn't there.** Fay was the only crane operator present. Before the start she checked in Gus, who holds Crane, and so was offered Labor too. She took it and skipped him, and the Crane job went unfilled. The record has the skip, but not that she checked him in.
4. **A date whose call is closed can never have another, even if nobody picked.** Eve closed a call that had started ahead of its day, with both jobs unfilled. That date can't be opened again, and the question doesn't say so. Nor can a late ship be added to a call that was held ahead and closed.
5. **Two members can have the same name, and nobody can change one once she has joined.** With two John Smiths in line, the wall, the Skip question and the record don't say which is meant. Only the line has their numbers. A member can also be named Eve, like the dispatcher, and the first admin is always "Admin".
6. **"Start with the last call's jobs" drops some without saying so.** Eve replaced a misspelled certificate between calls. The next call opened with the 2 Labor jobs, and without the 4 that had needed it. NOTES.md has this rule, but no screen does.
7. **Everyone is signed out 30 days after signing in, however often she comes.** That includes the wall board, which then shows the sign-in form until someone types its password. README.md doesn't mention it.
8. **The warning before a pass can describe the wrong job.** Hy holds Crane, Io holds Crane and Lashing, and there's a job for each. Hy was told that "a job that you could fill will go unfilled". She passed and Io took the Crane job, so the one left was Lashing, which Hy can't do. The warning came at the right time, and only its words are off.

### What I tried
- **Upgrades.** I built three earlier releases (248f17b, ca5c1c7 and ef366dc), and gave today's server their data, with a call checking in and with one under way. Each call went on to its close, with the right line and totals. Going back was refused, as README.md says.
- **A full hall that's watching.** 300 members followed a call of 200 jobs over the page's own live connection, through 60 picks. The next member and the dispatcher's screen had each turn within 0.3 s.
- **Slips of the hand, in Chromium:** double taps on Check in; double clicks on Check out, Fewer, Disable, Remove and the role buttons; and a row that moves just before it's pressed. None did anything twice, or to the wrong person.
- **Forms, in Chromium:** expiry dates that are half typed, impossible or have a short year; unticking one of several certificates; hours typed in German, French and Arabic browsers, in far-off time zones; markup and double spaces in a certificate's name; a certificate removed while a form has it; and a correction's reason left unsent, which reached neither another member's form nor the next person to sign in.
- **Accounts:** inviting an address that's taken, or one that an admin has invited; disabling and deleting an invitation that has a card; losing a card, a role or an account with a screen open; and two people in one browser.
- **Mishaps:** midnight while a pick is being confirmed; a dispatcher's turn coming while she posts jobs; the wall through a 45-second outage; a disk that refuses a pick's write; and a misspelled TZ, with which the server won't start.
- **Not tried:** the Dockerfile and out/backup, since this toolchain lacks the tool behind `stet deploy docker`. `stet release` passed, but its `--verify` couldn't run either.
