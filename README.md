# Morning Call

A job call for a dockworkers' hiring hall. The dispatcher keeps each member's certificates and recent hours, and posts the day's jobs. Members check in on their phones, and then pick a job or pass in turn, with the fewest hours first and seniority settling a tie. Each is offered only the picks that leave the board fillable, and is told why any job is withheld. There's also a wall board for the hall's big screen, and a history of past calls.

A dispatcher may stand in line too. She can't take anyone else out while she waits, or join the line after she has, and each call keeps a record of such changes that every member can read. **She still records others' hours and certificates and chooses when to start,** so she can affect who goes first, and the record doesn't show that. Nor can the app tell if a second account is hers.

NOTES.md has the hall's rules, and the questions that are still open.

## Starting it
It's written in Stet. Its tests and `stet run --watch` need Node 22.15 or later.

    ADMIN_EMAIL=you@example.com ADMIN_PASSWORD=a-long-password stet run --watch

1. Open http://127.0.0.1:8081, and sign in as that admin, who is also a dispatcher.
2. List the hall's **Certificates**.
3. Invite members under **People**, or let them create their own accounts. `stet run` prints the mail.
4. Give each a card on the **Roster**.
5. Open the **Call**, post the jobs, and start it once members have checked in.

Admins give out roles, and can demote or disable each other. The wall board is at /wall. Whoever can reach that screen's browser has its account, so don't leave it signed in as a dispatcher.

## What's proved, and what's tested
`stet prove` shows these for every input. A *staffing* is any way of giving open jobs to members who are still waiting, one each, with the certificates that they need. src/staffing.stet defines it, and shares with the code that counts only `can_do`, which has a claim of its own.

| Proved | Where that stops, and what's only tested |
|-|-|
| The count of fillable jobs is exact. One staffing fills that many, and that many specialist jobs, and none fills more of either. | The dispatcher's forecast and list of shortages, and the warning before a pass. |
| A pick is allowed just when some staffing that makes it fills as many jobs, and as many specialist jobs, as any other. No saved pick lowers either count. | |
| The member who is up is offered just the jobs whose pick is allowed, and each other open job is listed as withheld. If she's certified for an open job, she's offered one. | The reason that she's given for each. |
| Her pick of an offered job is accepted and gives her that job, and any other pick is refused. Her pass is accepted just when it comes with the options that her board has now. | That's while the call stays as she was shown it. Otherwise the pick is judged afresh. That the page sends the options that she saw, and that the warning among them is right, is only tested. So is that a valid check-in, or a dispatcher's valid request, is accepted. |
| The turn belongs to the waiting member with the fewest hours, and then the lowest seniority number. Only she can pick or pass, and that changes nothing in the line or the jobs but her own status. The function that lists the line gives everyone, in that order. | That the board shows that list, and who goes first if two places tie on both. |
| Nobody who is waiting takes another out of the line. Whoever has taken another out never joins or rejoins that line, or picks in that call. | The warning, the refusals' words, and that she can still do her other work. A discard isn't counted as taking anyone out, and the next call for that date starts afresh (NOTES.md). |
| A call's record gains one entry each time that someone is taken out by another, or leaves, joins or rejoins after the start, and gains no others. It has the member, the move, who made it and when. No entry is altered or dropped while the call exists. | That the board shows the record, with the right names and the hall's time. Neither this row nor the last covers what was done in a call before it had a record. |
| A call that's closed, or has a pick or a pass, is never discarded. A dispatcher's discard of any other is accepted just when its figures are those that she saw, unless it has started and its day has passed. | |
| No two calls for a date have the same serial, and a Start, a skip or a discard only falls on the call whose serial it names. A Start is accepted whenever that call is checking in, has a job and a member, and its day hasn't passed. | That the page sends the serial that she saw, and that a stale close is refused. Posting, checking in and a member's own check-out go by the date alone. |
| A member's hours and seniority in the line are those on her card at the start, or when she joins late, and never change after that. While she waits, her certificates in the line are those on her card. | That a disabled member leaves the line, and that nobody is checked in who can't sign in. |
| Nobody has two jobs, and no job has two people. Whoever takes a job has its certificate on her card, unexpired on the call's date. | |
| A pick, a pass and a closed call are final. A job is never edited, and its id is never used again for that date, even if the call is discarded. Once the call's day has passed, nobody is offered a job, picks or passes, and the line that's sent marks nobody as up or waiting. | That nothing else changes its line or its jobs on such a day, and that the day is the hall's. |
| Only a dispatcher changes cards, certificates, jobs or the call's stage, or checks in or skips someone else. No dispatcher changes her own card. | Accounts, and who may give out roles. |
| Someone who is neither on the roster nor a dispatcher is sent no call and no history. A member is always sent the open call. | That a refusal doesn't tell a stranger that there's a call. Which call is shown when none is open, and whose jobs a new one starts with. |
| A member's board, open or past, lists no card or certificates but her own, and has no forecast. A saved card is only opened by the functions that do so for its owner, for a dispatcher, or to check a change. | That another's certificates don't leak through a reason, a count or a refusal. Scenes are played twice with only those changed: at check-in, during a call and in the history. The jobs that she takes, and what others are offered, do tell something. |

The proofs assume that Stet's store works, and that Stet hands each request its real user. They say nothing of a request that panics or never ends, and only tests show that the count ends. Those about cards and accepted picks start from saved rows in which the line agrees with the cards. Every change is proved to keep that so, and a server doesn't start on another release's rows unless they do.

Every rule in src/state.stet is also checked on each save. These are only checked then, and not proved: that only a dispatcher sets someone else's name, that no two cards share a seniority number, and that only one call is open.

Nothing about the page is proved. Scenes drive it for several people at once, through races, lost replies, stale screens and a restart. test/full_hall.py runs a whole call of 300 members and 500 jobs through the built server, and checks that the board comes within a second in halls whose certificates build on each other. No limit on its time is proved.

    stet test           # checks the code and runs its tests, some of them in Chromium
    stet prove          # proves the claims
    stet accept         # records the saved types, after they change
    stet release        # writes a release of the server, with the page in it, to out/

## Reading the code
- src/call.stet and src/turns.stet are the call itself, and src/matching.stet counts what can be filled.
- src/staffing.stet says what a right count and a right offer are. The files named `_proof` show that the code meets that, and never run.
- src/state.stet, call_rules.stet and card_rules.stet say what's saved and how it may change. src/access.stet says who may see what.
- src/dispatch.stet, member.stet, roster.stet and certificates.stet have the mutations. src/board.stet and history.stet build what the page shows.
- site/ is the page, which starts in site/src/app.stet.

The page uses Stet's look, data table, dialogs, toasts, combobox, avatar and icons. It leaves these parts:
- The data table, for the line, its record and the starter's list of accounts. The order of the first two is the hall's rule, so nobody should sort them, and each row is just a name and its buttons, or a sentence.
- The table's spreadsheet grid, for hours, since a column that's pasted in another order would give members each other's hours.
- MultiSelect, for a card's certificates, since each needs its expiry date beside it.

## Putting it online
Stet's pages are experimental, and `stet doc KNOWN.pages` lists their known bugs.

For a hosting service, run `stet release --verify --target x86_64-linux-gnu` and then `stet deploy docker`, which adds a Dockerfile and out/backup. Ship everything in out/, and give it these settings. `stet doc DEPLOY BACKUPS` has the rest.
- HOST=0.0.0.0 serves other machines, and PORT is 8080 by default. HOSTS lists the names that people call it by, separated by commas, such as notes.example.com or a router's nas.lan or nas.fritz.box. The server refuses any other, apart from an address or a local name such as localhost.
- STET_BEHIND_PROXY=https says that a proxy in front of it handles TLS. With no proxy, as on a local network, set it to `none`. Passwords and cookies then travel unencrypted.
- DATA is the folder that it saves in, which has to be on a disk that lasts. After the first start, set DATA_THERE=1, so that it won't start empty if that disk is missing. Back it up with `out/backup --from FOLDER --to NEW_FOLDER`, and never with cp.
- TZ is the hall's time zone, such as America/Los_Angeles. It decides when a call's day has passed.
- ADMIN_EMAIL and ADMIN_PASSWORD add an admin. Use an address that's yours, since its mail can reset the password. If no admin can sign in, a new address adds another.
- SMTP is the mail relay's HOST:PORT, and SMTP_LOGIN is user:password@HOST if it needs a login. MAIL_FROM is the sender's address, and SITE_URL is where a mail's links lead.
