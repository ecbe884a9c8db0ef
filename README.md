# Morning Call

A job call for a dockworkers' hiring hall. The dispatcher keeps each member's certificates, and posts the day's jobs, each with its length. Members check in on their phones, and then pick a job or pass in turn, with the fewest hours first and seniority settling a tie. Each is offered only the picks that leave the board fillable, and is told why any job is withheld. There's also a wall board for the hall's big screen, and a history of past calls.

A pick credits a member with the job's length. Her hours for a call are her credits in the period, which is the 28 days before its date unless an admin changes that, plus the **carried hours** on her card. Those are for outside work or a starting figure. A dispatcher enters them, and **they never age out,** so they count until she lowers them. **Clear carried hours,** on the roster, sets everyone's to 0 at once, except her own, which another dispatcher has to clear. If a ship is cancelled or a shift runs over, a dispatcher presses Correct beside that member in the call. Each member's statement is under **Hours**, and a dispatcher opens it from her total on the roster.

A dispatcher may stand in line too. She can't take anyone else out while she waits, or join a line that day after she has, and each call keeps a record of such changes that every member can read. Discarding a call takes out whoever is waiting in it. **She still records others' carried hours and certificates, corrects their credits and chooses when to start,** so she can affect who goes first. Of those, only corrections are kept, on the call in which the job was taken. Nor can the app tell if a second account is hers.

NOTES.md has the hall's rules, and the questions that are still open.

## Starting it
It's written in Stet. Its tests and `stet run --watch` need Node 22.15 or later.

    ADMIN_EMAIL=you@example.com ADMIN_PASSWORD=a-long-password stet run --watch

1. Open http://127.0.0.1:8081, and sign in as that admin, who is also a dispatcher.
2. List the hall's **Certificates**.
3. Invite members under **People**, or let them create their own accounts. `stet run` prints the mail.
4. Give each a card on the **Roster**, where an admin can also set the period.
5. Open the **Call**, post the jobs, and start it once members have checked in.

Admins give out roles, and can demote or disable each other. The wall board is at /wall. Whoever can reach that screen's browser has its account, so don't leave it signed in as a dispatcher.

## What's proved, and what's tested
`stet prove` shows these for every input. A *staffing* is any way of giving open jobs to members who are still waiting, one each, with the certificates that they need. src/staffing.stet defines it, and shares with the code that counts only `can_do`, which has a claim of its own.

| Proved | Where that stops, and what's only tested |
|-|-|
| The count of fillable jobs is exact. One staffing fills that many, and that many specialist jobs, and none fills more of either. | The dispatcher's forecast and list of shortages, and the warning before a pass. |
| A pick is allowed just when some staffing that makes it fills as many jobs, and as many specialist jobs, as any other. No saved pick lowers either count. | |
| The member who is up is offered just the jobs whose pick is allowed, and each other open job is listed as withheld. If she's certified for an open job, she's offered one. | The reason that she's given for each. |
| Her pick of an offered job is accepted and gives her that job, and any other pick is refused. Her pass is accepted just when it comes with the options that her board has now. | That's while the call stays as she was shown it. Otherwise the pick is judged afresh. That the page sends the options that she saw, and that the warning among them is right, is only tested. So is that a valid check-in, or a dispatcher's valid request, is accepted. |
| The turn belongs to the waiting member with the fewest hours, and then the lowest seniority number. Only she can pick or pass, and that changes nothing in the line or the jobs but her own status. The function that lists the line gives everyone, in that order. | That the board shows that list, and who goes first if two places tie on both. |
| Nobody who is waiting takes another out of the line. Whoever has taken another out never joins or rejoins that line, or picks in that call. | The warning, the refusals' words, and that she can still do her other work. A discard has a row of its own. |
| A call's record gains one entry each time that someone is taken out by another, or leaves, joins or rejoins after the start, and gains no others. It has the member, the move, who made it and when. No entry is altered or dropped while the call exists. | That the board shows the record, with the right names and the hall's time. Neither this row nor the last covers what was done in a call before it had a record. |
| A call that's closed, or has a pick or a pass, is never discarded. Nor is one that has started and whose day has passed, or whose figures aren't those that she saw. If another is waiting in it and its day hasn't passed, a discard is refused while she's waiting too, or if it would cost her turn and she hasn't agreed to that. Any other is accepted. | That the page warns her before it agrees, and who has a turn to lose. |
| A discard bars from its date whoever had taken another out of that line, and whoever discards it while another is waiting. It bars nobody else. A bar is never lifted, and nobody joins a call on a date that she's barred from. | Discards from before this rule barred nobody. |
| No two calls for a date have the same serial, and a Start, a skip or a discard only falls on the call whose serial it names. A Start is accepted whenever that call is checking in, has a job and a member, and its day hasn't passed. | That the page sends the serial that she saw, and that a stale close is refused. Posting, checking in and a member's own check-out go by the date alone. |
| A member's hours in the line are exactly her carried hours plus the latest credit for each job that she took in the period, each counted once. They and her seniority follow every change until the start, or until she joins late, and never change after that. While she waits, her certificates in the line are those on her card. | That a disabled member leaves the line, and that nobody is checked in who can't sign in. That a job gets the length that was typed or copied, or else 8, and where it's shown. |
| Only a dispatcher corrects a credit, and never her own. No correction is ever altered or dropped, and each has the credit that it replaced, a different one, who made it and when. It's accepted just when the member took a job that day, the credit is the figure that was seen, and the reason isn't blank. It then sets that credit, and no other. | That the reason is kept as it was typed, and that the page sends the figure that she saw. The corrections as they're shown, with names and the hall's time. |
| A correction never changes a job, who took it, or the line of a call that has started, is closed or whose day has passed. | |
| A clearing is accepted just when the figures that come with it are those on every card that carries hours, apart from the dispatcher's own. It then sets all of those to 0, and says how many. One that's refused changes nothing. It changes nothing else on any card, and no credit, correction or place that's been fixed. | The count and the sum that she's asked about, and that the page sends the figures behind them. That it closes a call whose day has passed just when a waiting member's card changes. |
| Only an admin sets the period, and only while no call is open. | That a valid period is accepted. |
| A statement has the total that her card and credits give for the date that it names, and just the jobs that she has taken, each with its latest credit. A member who has a card always gets her own. | Which date that is, the jobs' order, whether each is marked as counting, and the roster's totals. That only a dispatcher opens another's. |
| Nobody has two jobs, and no job has two people. Whoever takes a job has its certificate on her card, unexpired on the call's date. | |
| A pick, a pass and a closed call are final. A job is never edited, and its id is never used again for that date, even if the call is discarded. Once the call's day has passed, nobody is offered a job, picks or passes, and the line that's sent marks nobody as up or waiting. | That nothing else changes its line or its jobs on such a day, and that the day is the hall's. |
| Only a dispatcher changes cards, certificates, jobs or the call's stage, or checks in or skips someone else. No dispatcher changes her own card. | Accounts, and who may give out roles. |
| Someone who is neither on the roster nor a dispatcher is sent no call and no history. A member is always sent the open call. | That a refusal doesn't tell a stranger that there's a call. Which call is shown when none is open, and whose jobs a new one starts with. |
| A member's board, open or past, lists no card, certificates or reasons for corrections but her own, and has no forecast. A saved card is only opened by the functions that do so for its owner, for a dispatcher, or to check a change. | That another's certificates, or why her credit was corrected, don't leak some other way, such as through a count or a refusal. Scenes are played twice with only those changed: at check-in, during a call and in the history. The jobs that she takes, and what others are offered, do tell something. |

The proofs assume that Stet's store works, and that Stet hands each request its real user. They say nothing of a request that panics or never ends, and only tests show that the count ends. Those about cards, places and accepted picks start from saved rows in which one call at most is open, and its line agrees with the cards and credits. Every change is proved to keep that so, and a server doesn't start on another release's rows unless they do.

Every rule in src/state.stet is also checked on each save. These are only checked then, and not proved: that only a dispatcher sets someone else's name, and that no two cards share a seniority number.

Nothing about the page is proved. Scenes drive it for several people at once, through races, lost replies, stale screens and a restart. test/full_hall.py runs a whole call of 300 members and 500 jobs through the built server, and checks that the board comes within a second in halls whose certificates build on each other, and that clearing 300 cards takes less than one. slow/year_of_calls.py, which is run by hand, checks that each request takes under a second after a year of daily calls with 300 members. No limit on time is proved.

    stet test           # checks the code and runs its tests, some of them in Chromium
    stet prove          # proves the claims
    stet accept         # records the saved types, after they change
    stet release        # writes a release of the server, with the page in it, to out/

## Reading the code
- src/call.stet and src/turns.stet are the call itself, and src/matching.stet counts what can be filled.
- src/staffing.stet says what a right count and a right offer are. The files named `_proof` show that the code meets that, and never run.
- src/credits.stet adds up a member's work, and src/credit_rules.stet says what the right sum is.
- src/state.stet, call_rules.stet and card_rules.stet say what's saved and how it may change. src/access.stet says who may see what.
- src/dispatch.stet, member.stet, roster.stet, corrections.stet and certificates.stet have the mutations. src/board.stet, history.stet and statement.stet build what the page shows.
- site/ is the page, which starts in site/src/app.stet.

The page uses Stet's look, data table, dialogs, toasts, combobox, avatar and icons. It leaves these parts:
- The data table, for the line, its record and the starter's list of accounts. The order of the first two is the hall's rule, so nobody should sort them, and each row is just a name and its buttons, or a sentence.
- The data table, for a statement's jobs too. They're always newest first, and each has its corrections under it, which reads better on a phone as a list.
- The table's spreadsheet grid, for carried hours, since a column that's pasted in another order would give members each other's hours.
- MultiSelect, for a card's certificates, since each needs its expiry date beside it.

## Putting it online
Stet's pages are experimental, and `stet doc KNOWN.pages` lists their known bugs.

For a hosting service, run `stet release --verify --target x86_64-linux-gnu` and then `stet deploy docker`, which adds a Dockerfile and out/backup. Ship everything in out/, and give it these settings. `stet doc DEPLOY BACKUPS` has the rest.
- HOST=0.0.0.0 serves other machines, and PORT is 8080 by default. HOSTS lists the names that people call it by, separated by commas, such as notes.example.com or a router's nas.lan or nas.fritz.box. The server refuses any other, apart from an address or a local name such as localhost.
- STET_BEHIND_PROXY=https says that a proxy in front of it handles TLS. With no proxy, as on a local network, set it to `none`. Passwords and cookies then travel unencrypted.
- DATA is the folder that it saves in, which has to be on a disk that lasts. After the first start, set DATA_THERE=1, so that it won't start empty if that disk is missing. Back it up with `out/backup --from FOLDER --to NEW_FOLDER`, and never with cp.
- TZ is the hall's time zone, such as America/Los_Angeles. It decides when a call's day has passed.
- ADMIN_EMAIL and ADMIN_PASSWORD add an admin. Use an address that's yours, since its mail can reset the password. If no admin can sign in, a new address adds another.
- SMTP is the mail relay's HOST:PORT, and SMTP_LOGIN is user:password@HOST if it needs a login. MAIL_FROM is the sender's address, and SITE_URL is where a mail's links lead.

When you upgrade from a release that didn't count hours, each card's figure becomes carried hours, and earlier jobs credit 0 until they're corrected. So lower those figures as the work that they stood for leaves the period. Once all of it has, press **Clear carried hours** on the roster. Going back needs a backup.
