# Morning Call

A job call for a dockworkers' hiring hall. The dispatcher keeps each member's certificates, and posts the day's jobs, each with its length. Members check in on their phones, and then pick a job or pass in turn, with the fewest hours first and seniority settling a tie. Each is offered only the picks that leave the board fillable, and is told why any job is withheld. There's also a wall board for the hall's big screen, and a history of past calls.

A pick credits a member with the job's length. Her hours for a call are her credits in the period, which is the 28 days before its date unless an admin changes that, plus the **carried hours** on her card. Those are for outside work or a starting figure. A dispatcher enters them, and **they never age out,** so they count until she lowers them. **Clear carried hours,** on the roster, sets everyone's to 0 at once, except her own, which another dispatcher has to clear. If a ship is cancelled or a shift runs over, a dispatcher presses Correct beside that member in the call. Each member's statement is under **Hours**, and a dispatcher opens it from her total on the roster.

A dispatcher may stand in line too. She can't take anyone else out while she waits, or join a line that day after she has, and each call keeps a record of such changes that every member can read. Discarding a call takes out whoever is waiting in it. Once anyone has passed, she can't post jobs while she waits, or join that line after she has posted one.

**A dispatcher who has a card can still affect who goes first, and who gets what.** Even while she waits, she can:
- Change others' carried hours and certificates, correct their credits, and choose when to start.
- Withdraw open jobs, post jobs until someone passes, and close the call while others are waiting.
- Keep someone out who hasn't checked in yet, by disabling that account or removing its card.
- Check in someone who isn't there. If he holds her certificate, that can free her from a specialist job.
- Give a card to a second account, since the app can't tell that it's hers.

As an admin, she can also set the period between calls, which may drop her own hours. Nothing records any of this but a correction, on the call in which the job was taken, and a check-in after the start. If that matters to the hall, have someone who isn't in line run the call.

**Once a call is closed, its date can't have another,** even if nobody picked or it was held ahead. So keep it open for late jobs, and discard one that was opened or started by mistake.

NOTES.md has the hall's rules.

## Starting it
It's written in Stet. Its tests and `stet run --watch` need Node 22.15 or later.

    ADMIN_EMAIL=you@example.com ADMIN_PASSWORD=a-long-password stet run --watch

1. Open http://127.0.0.1:8081, and sign in as that admin, who is also a dispatcher.
2. List the hall's **Certificates**.
3. Invite members under **People**, or let them create their own accounts. `stet run` prints the mail.
4. Give each a card on the **Roster**, where an admin can also set the period.
5. Open the **Call**, post the jobs, and start it once members have checked in.

Admins give out roles, and can demote or disable each other. That drops every invitation that hasn't been accepted to a member's role, and an admin can then give those roles again. An account that has already joined keeps its role, so look through **People** for any that she made.

The wall board is at /wall. If the jobs don't all fit, it shows them a screenful at a time. Whoever can reach that screen's browser has its account, so don't leave it signed in as a dispatcher.

**Everyone is signed out 30 days after signing in,** however often they come. That includes the wall, which then shows the sign-in form until someone types its password.

## What's proved, and what's tested
`stet prove` shows that the server keeps the rules below, for every input. Three things are only tested throughout:
- **The page.** That covers what it shows, its warnings, that it sends back what the person saw, and that a card's form keeps each expiry date.
- **Most of what the server puts on a board.** It's proved to have the call's date and the right offers, and to leave out what's private. Its jobs, who took each, its counts, line, record and corrections are only tested. So are names, the hall's time zone and the words of a refusal.
- **That a valid request is accepted,** except where a rule below promises it.

### Picks
| Proved | Only tested, or not covered |
|-|-|
| The count of jobs that the waiting members can fill is exact. So is the count of specialist jobs, and both can be reached at once. | The dispatcher's forecast and list of shortages, and the warning before a pass. |
| A member may pick an open job just when she can do it, and it lowers neither count. The job that she takes counts as filled. | |
| The member who is up is offered just the allowed jobs, and every other open job is listed as withheld. If she can do any open job, she's offered one. | The reason that she's given for each. |
| Her pick of a job that's on offer is accepted and gives her that job. Any other is refused. Her pass is accepted just when the options that she saw are still her options. | If the call has changed since she looked, her pick is judged afresh. |
| The turn belongs to the waiting member with the fewest hours, and then the lowest seniority number. Only she can pick or pass, and that changes nobody else's place or job. | Who goes first if two tie on both. |
| In a call, nobody has two jobs, and no job has two people. Whoever takes a job has its certificate on her card at that moment, and it's good on the call's date. | |
| A pick, a pass and a closed call are final. A job is never edited, and a request that names one can't fall on a later one. | |
| Once a call's day has passed, nobody is offered a job, picks or passes. | That nothing else then changes its line or its jobs. |

### Running a call
| Proved | Only tested, or not covered |
|-|-|
| Nobody who is waiting takes another out of the line. Whoever has taken another out can't join that line or pick in that call afterwards. | A waiting dispatcher can still withdraw jobs, post them until someone passes, change others' cards, and close the call. That can cost others their turn or their job, and isn't in the record. |
| Once anyone has passed in a call, nobody who is waiting in it posts a job. Whoever posts one then can't join that line or pick in that call afterwards. | That she's warned first if it costs her turn. Jobs that were posted before this rule keep nobody out. |
| A call's record gains one entry when someone is taken out by another, or leaves, joins or rejoins after the start, and at no other time. It says who was moved, how, by whom and when. No entry is altered or dropped unless the call is discarded. | Neither this rule nor the one on taking another out covers what was done before calls had a record. |
| A call is never discarded once it's closed or anyone has picked or passed, nor if it started and its day has passed. | |
| A discard is refused if the call's figures aren't those that the dispatcher saw. If others are waiting and the day hasn't passed, it's also refused while she's waiting too, or if it would cost her turn and she hasn't agreed. Any other discard is accepted. | That those figures are counted rightly, and who has a turn to lose. |
| A discard bars the dispatcher who made it from joining any call for that date, if another was waiting. It also bars whoever had taken another out of that line, and nobody else. A bar is never lifted. | Discards from before this rule barred nobody. |
| A Start, a skip or a discard that was meant for a discarded call never falls on the one that replaced it. A Start is accepted whenever its call is checking in, has a job and a member, and its day hasn't passed. | The same for a close. Posting, checking in and a member's own check-out go by the date alone. |

### Hours
| Proved | Only tested, or not covered |
|-|-|
| A member's hours in the line are exactly her carried hours, plus the latest credit for each job that she took in the period. | That a job gets the length that was typed or copied, or else 8. |
| Her hours and seniority follow every change until the start, or until she joins late, and are then fixed. Her certificates follow her card for as long as she waits. | That a disabled member leaves the line, and that nobody is checked in who can't sign in. |
| Only a dispatcher corrects a credit, and never her own. A correction is accepted just when the member took a job that day, the credit is still the one that was seen, and there's a reason. It sets that credit, and no other. | That the reason is kept as it was typed. |
| A correction is kept for good, with both figures, who made it and when. It never changes a job or who took it, or the line of a call that has started, is closed or whose day has passed. | |
| A clearing covers every card that carries hours, apart from the dispatcher's own. It's accepted just when those cards and their hours are the ones that she was asked about. It then sets them all to 0 and says how many, and otherwise changes nothing. | The count and the sum in the question. |
| A clearing changes nothing else on a card, and no credit, correction or place that's been fixed. | When it closes a call whose day has passed. |
| Only an admin sets the period, and only while no call is open. | |
| A member who has a card always gets her own statement. Its total is right for the date that it names. It lists every day that she took a job and no other, each with its latest credit. | Which date it names, the rest of what it shows, and the roster's totals. That a dispatcher is given the statement that she asked for, and that nobody else can open another's. |

### Who may do and see what
| Proved | Only tested, or not covered |
|-|-|
| Only a dispatcher changes cards, certificates, jobs or the call's stage, or checks in or skips someone else. No dispatcher changes her own card. | Accounts, who may give out roles, and that invitations lose theirs when an admin is disabled or demoted. |
| Someone who is neither on the roster nor a dispatcher is sent no call and no history. A member is always sent a board for the open call. | That a refusal doesn't tell a stranger that there's a call. Which call is shown when none is open, and whose jobs a new one starts with. |
| A member's board, open or past, lists nobody else's card, certificates or reasons for corrections, and has no forecast. | That those don't leak some other way, such as through a count or a refusal. The jobs that someone takes, and what others are offered, do tell something about her certificates. |

The proofs assume that Stet's store works, and that Stet hands each request its real user. They say nothing of a request that panics or never ends, and only tests show that the count ends. Some also assume that one call at most is open, and that its line agrees with the cards and credits. Every change is proved to keep that so, and a server won't start on another release's data unless it's so.

Two rules aren't proved, but are checked on every save: only a dispatcher sets someone else's name, and no two cards share a seniority number.

Tests drive the page for several people at once, through races, lost replies, stale screens and a restart. They measure the wall in Chromium, at 1920 by 1080. To look for leaks, they play a call twice with only a member's certificates or a correction's reason changed, and compare what the others are sent.

test/full_hall.py runs a whole call of 300 members and 500 jobs through the built server, and checks that the board comes within a second in halls whose certificates build on each other, and that clearing 300 cards, dropping 300 invitations and posting 500 jobs after a pass each take less than one. slow/year_of_calls.py, which is run by hand, checks that each request takes under a second after a year of daily calls with 300 members. No limit on time is proved.

    stet test           # checks the code and runs its tests, some of them in Chromium
    stet prove          # proves the claims
    stet accept         # records the saved types, after they change
    stet release        # writes a release of the server, with the page in it, to out/

## Reading the code
- src/call.stet and src/turns.stet are the call itself, and src/matching.stet counts what can be filled.
- src/staffing.stet says what a right count and a right offer are. It shares only `can_do` with the code that counts, and that has a claim of its own. The files named `_proof` show that the code meets that, and never run.
- src/credits.stet adds up a member's work, and src/credit_rules.stet says what the right sum is.
- src/state.stet, call_rules.stet and card_rules.stet say what's saved and how it may change. src/access.stet says who may see what.
- src/dispatch.stet, member.stet, roster.stet, corrections.stet and certificates.stet have the mutations. src/board.stet, history.stet and statement.stet build what the page shows.
- site/ is the page, which starts in site/src/app.stet.

The page uses Stet's look, data table, dialogs, toasts, combobox, avatar and icons. It leaves these parts:
- The data table, for the line, its record and the starter's list of accounts. The order of the first two is the hall's rule, so nobody should sort them, and each row is just a name and its buttons, or a sentence.
- The data table, for a statement's jobs too. They're always newest first, and each has its corrections under it, which reads better on a phone as a list.
- The table's spreadsheet grid, for carried hours, since a column that's pasted in another order would give members each other's hours.
- MultiSelect, for a card's certificates, since each needs its expiry date beside it.

## Putting it online
Stet's pages are experimental, and `stet doc KNOWN.pages` lists their known bugs.

For a hosting service, run `stet release --verify --target x86_64-linux-gnu` and then `stet deploy docker`, which adds a Dockerfile and out/backup. Ship everything in out/, and give it these settings. `stet doc DEPLOY BACKUPS` has the rest.
- HOST=0.0.0.0 serves other machines, and PORT is 8080 by default. HOSTS lists the names that people call it by, separated by commas, such as notes.example.com or a router's nas.lan or nas.fritz.box. The server refuses any other, apart from an address or a local name such as localhost.
- STET_BEHIND_PROXY=https says that a proxy in front of it handles TLS. With no proxy, as on a local network, set it to `none`. Passwords and cookies then travel unencrypted.
- DATA is the folder that it saves in, which has to be on a disk that lasts. After the first start, set DATA_THERE=1, so that it won't start empty if that disk is missing. Back it up with `out/backup --from FOLDER --to NEW_FOLDER`, and never with cp.
- TZ is the hall's time zone, such as America/Los_Angeles. It decides when a call's day has passed.
- ADMIN_EMAIL and ADMIN_PASSWORD add an admin. Use an address that's yours, since its mail can reset the password. If no admin can sign in, a new address adds another.
- SMTP is the mail relay's HOST:PORT, and SMTP_LOGIN is user:password@HOST if it needs a login. MAIL_FROM is the sender's address, and SITE_URL is where a mail's links lead.

When you upgrade from a release that didn't count hours, each card's figure becomes carried hours, and earlier jobs credit 0 until they're corrected. So lower those figures as the work that they stood for leaves the period. Once all of it has, press **Clear carried hours** on the roster. Going back needs a backup.

Earlier releases didn't drop invitations when an admin was disabled or demoted, and an upgrade doesn't either. So look through **People** for any that still has a role that it shouldn't.
