# Morning Call

Morning Call runs the job call at a dockworkers' hiring hall. The dispatcher keeps a card for each member, with her seniority and certificates, and posts the day's jobs. Members check in on their phones, and then pick a job or pass in turn. The fewest hours go first, and seniority settles a tie.

A member is only offered the picks that leave the rest of the board fillable, and is told why any job is withheld. So the only crane operator can't take general work and leave the crane idle. There's also a wall board for the hall's big screen, and a history of past calls.

## Running a morning's call
The program is written in Stet. This starts an empty server, which saves in the folder data/ and prints its mail instead of sending it:

    ADMIN_EMAIL=you@example.com ADMIN_PASSWORD=a-long-password stet run

### An example
Ann can run the crane, Bo can't, and there's a job for each of them. You play all three people, so you need an ordinary window for the dispatcher and a private one for the members.

1. Open http://127.0.0.1:8080, and sign in with that address and password. You're an admin, and so a dispatcher too.
2. Under **Certificates**, add Crane.
3. Under **People**, invite Ann at ann@example.com, and Bo at bo@example.com. The server prints a link for each.
4. On the **Roster**, add Ann with 0 carried hours, and tick Crane. Then add Bo with 8 carried hours.
5. Under **Call**, press **Open the call**. Use **Post jobs** to post one called Labor, and then one called Crane operator that needs Crane.
6. In the private window, open Bo's link, set a password, sign in as him and press **Check in**. Then do the same with Ann's link.
7. As the dispatcher, press **Start the call**, and agree.
8. Ann is up, since she has fewer hours. She's offered Crane operator, and Labor is withheld with this reason:

   > If you took this, one fewer job could be filled today. You're needed for Crane work.

   Press **Take this job**, and agree.
9. Sign Ann out, and sign in as Bo. He's offered Labor, so take it.
10. The dispatcher's screen now says "Every job is filled". Press **Close the call**, and agree. **History** then lists the call as closed, with 2 of 2 jobs filled.

Each morning after that begins at step 5, and can start with the last call's jobs. A dispatcher can also check someone in, add a latecomer, and skip a member who has left.

**Once a call is closed, its date can't have another,** even if nobody picked or it was held ahead. So keep it open for late jobs, and discard one that was opened or started by mistake.

### Hours
A pick credits a member with the job's length, which is 8 hours unless the dispatcher gives another. Her hours for a call are her credits in the period, plus the **carried hours** on her card. The period is the 28 days before the call's date, unless an admin changes that on the roster.

Carried hours are for outside work or a starting figure. A dispatcher enters them, and **they never age out,** so they count until she lowers them. **Clear carried hours,** on the roster, sets everyone's to 0 at once, except her own, which another dispatcher has to clear.

If a ship is cancelled or a shift runs over, a dispatcher presses **Correct** beside that member in the call. Each member's statement is under **Hours**, and a dispatcher opens it from her total on the roster.

### Accounts and the wall board
Members can also create their own accounts, and then wait for a card. Admins give out roles, and can demote or disable each other. That drops every invitation that hasn't been accepted to a member's role, and an admin can then give those roles again. An account that has already joined keeps its role, so look through **People** for any that she made.

The wall board is at /wall. If the jobs don't all fit, it shows them a screenful at a time. Whoever can reach that screen's browser has its account, so don't leave it signed in as a dispatcher.

**Everyone is signed out 30 days after signing in,** however often they come. That includes the wall, which then shows the sign-in form until someone types its password.

### A dispatcher who stands in line
A dispatcher may have a card and take her turn. While she waits she can't take anyone else out of the line, or post a job once someone has passed. If she does either from outside the line, she loses her turn. Each call keeps a record of who was taken out, added late or put back, and every member can read it.

**She can still affect who goes first, and who gets what.** Even while she waits, she can:
- Change others' carried hours and certificates, correct their credits, and choose when to start.
- Withdraw open jobs, post jobs until someone passes, and close the call while others are waiting.
- Keep someone out who hasn't checked in yet, by disabling that account or removing its card.
- Check in someone who isn't there. If he holds her certificate, that can free her from a specialist job.
- Give a card to a second account, since the app can't tell that it's hers.

As an admin, she can also set the period between calls, which may drop her own hours. Nothing records any of this but a correction, on the call in which the job was taken, and a check-in after the start. If that matters to the hall, have someone who isn't in line run the call.

NOTES.md has the rest of the hall's rules.

## What's proved, and what's only tested
`stet prove` shows that the server keeps each rule that's listed as proved below, for every input. Three things are only tested throughout:
- **The page is only tested.** That covers what it shows, its warnings, that it sends back what the person saw, and that a card's form keeps each expiry date.
- **So is most of what the server puts on a board.** A board is proved to have the call's date and the right offers, and to leave out what's private. Its jobs, who took each, its counts, line, record and corrections are only tested. So are names, the hall's time zone and the words of a refusal.
- **It's only tested that a valid request is accepted,** except where a rule below promises it.

### Picks
These are proved:
- The count of jobs that the waiting members can fill is exact. So is the count of specialist jobs, and both can be reached at once.
- A member may pick an open job just when she can do it, and it lowers neither count. The job that she takes counts as filled.
- The member who is up is offered just the allowed jobs, and every other open job is listed as withheld. If she can do any open job, she's offered one.
- Her pick is judged by the call as it then stands. If the job is on offer she gets it, and otherwise she's refused. Her pass is accepted just when the options that she saw are still her options.
- The turn belongs to the waiting member with the fewest hours, and then the lowest seniority number. Only she can pick or pass, and that changes nobody else's place or job.
- In a call, nobody has two jobs, and no job has two people. Whoever takes a job has its certificate on her card at that moment, and it's good on the call's date.
- A pick, a pass and a closed call are final. A job is never edited, and a request that names one can't fall on a later one.
- Once a call's day has passed, nobody is offered a job, picks or passes.

These are only tested:
- A withheld job has the right reason, and a member is warned before a pass that leaves a job unfilled.
- The dispatcher's forecast and list of shortages are right.
- Of two who tie on both hours and seniority, whoever was in line first goes first.
- Nothing else changes a call's line or jobs once its day has passed.

### Running a call
These are proved:
- Nobody who is waiting takes another out of the line. Whoever has taken another out can't join that line or pick in that call afterwards.
- Once anyone has passed in a call, nobody who is waiting in it posts a job. Whoever posts one then can't join that line or pick in that call afterwards.
- A call's record gains one entry when someone is taken out by another, or leaves, joins or rejoins after the start, and at no other time. It says who was moved, how, by whom and when. No entry is altered or dropped unless the call is discarded.
- A call is never discarded once it's closed or anyone has picked or passed, nor if it started and its day has passed.
- A discard is refused if the call's figures aren't those that the dispatcher saw. If others are waiting and the day hasn't passed, it's also refused while she's waiting too, or if it would cost her turn and she hasn't agreed. Any other discard is accepted.
- A discard bars the dispatcher who made it from joining any call for that date, if another was waiting. It also bars whoever had taken another out of that line, and nobody else. A bar is never lifted.
- A Start, a skip or a discard that was meant for a discarded call never falls on the one that replaced it. A Start is accepted whenever its call is checking in, has a job and a member, and its day hasn't passed.

These are only tested:
- The server knows who has a turn to lose, and warns her before a skip or a post costs it.
- The figures that a discard goes by are counted rightly.
- A close that was meant for a discarded call doesn't fall on the one that replaced it.

Posting, checking in and a member's own check-out go by the date alone, so those can fall on a call that replaced another. Nothing that was done before a release had these rules costs anyone her turn, or is in a record.

### Hours
These are proved:
- A member's hours in the line are exactly her carried hours, plus the latest credit for each job that she took in the period.
- Her hours and seniority follow every change until the start, or until she joins late, and are then fixed. Her certificates follow her card for as long as she waits.
- Only a dispatcher corrects a credit, and never her own. A correction is accepted just when the member took a job that day, the credit is still the one that was seen, and there's a reason. It sets that credit, and no other.
- A correction is kept for good, with both figures, who made it and when. It never changes a job or who took it, or the line of a call that has started, is closed or whose day has passed.
- A clearing covers every card that carries hours, apart from the dispatcher's own. It's accepted just when those cards and their hours are the ones that she was asked about. It then sets them all to 0 and says how many, and otherwise changes nothing.
- A clearing changes nothing else on a card, and no credit, correction or place that's been fixed.
- Only an admin sets the period, and only while no call is open.
- A member who has a card always gets her own statement. Its total is right for the date that it names. It lists every day that she took a job and no other, each with its latest credit.

These are only tested:
- A job gets the length that was typed or copied, or else 8.
- A disabled member leaves the line, and nobody is checked in who can't sign in.
- A correction's reason is kept as it was typed.
- The question before a clearing has the right count and sum. A clearing closes a call whose day has passed just when it changes a waiting member's card.
- A statement names the right date, the rest of what it shows is right, and so are the roster's totals.
- A dispatcher is given the statement that she asked for, and nobody else can open another's.

### Who may do and see what
These are proved:
- Only a dispatcher changes cards, certificates, jobs or the call's stage, or checks in or skips someone else. No dispatcher changes her own card.
- Someone who is neither on the roster nor a dispatcher is sent no call and no history. A member is always sent a board for the open call.
- A member's board, open or past, lists nobody else's card, certificates or reasons for corrections, and has no forecast.

These are only tested:
- People can join and sign in, only an admin gives out roles, and invitations lose theirs when an admin is disabled or demoted.
- A refusal doesn't tell a stranger that there's a call.
- The right call is shown when none is open, and a new one starts with the right call's jobs.
- What's private doesn't leak some other way, such as through a count or a refusal. But the jobs that someone takes, and what others are offered, do tell something about her certificates.

Two rules aren't proved, but are checked on every save: only a dispatcher sets someone else's name, and no two cards share a seniority number.

### How far the proofs and tests go
The proofs assume that Stet's store works, and that Stet hands each request its real user. They say nothing of a request that panics or never ends, and only tests show that the count ends. Some also assume that one call at most is open, and that its line agrees with the cards and credits. Every change is proved to keep that so, and a server won't start on another release's data unless it's so.

Tests drive the page for several people at once, through races, lost replies, stale screens and a restart. They follow the example above, and measure the wall in Chromium, at 1920 by 1080. To look for leaks, they play a call twice with only a member's certificates or a correction's reason changed, and compare what the others are sent.

test/full_hall.py runs a whole call of 300 members and 500 jobs through the built server, and checks that the board comes within a second in halls whose certificates build on each other, and that clearing 300 cards, dropping 300 invitations and posting 500 jobs after a pass each take less than one. slow/year_of_calls.py, which is run by hand, checks that each request takes under a second after a year of daily calls with 300 members. No limit on time is proved.

## Putting it online
Stet's pages are experimental, and `stet doc KNOWN.pages` lists their known bugs.

For a hosting service, run `stet release --verify --target x86_64-linux-gnu` and then `stet deploy docker`, which adds a Dockerfile and out/backup. Ship everything in out/, and give it these settings. `stet doc DEPLOY BACKUPS` has the rest.
- HOST=0.0.0.0 serves other machines, and PORT is 8080 by default. HOSTS lists the names that people call it by, separated by commas, such as hall.example.com or a router's nas.lan or nas.fritz.box. The server refuses any other, apart from an address or a local name such as localhost.
- STET_BEHIND_PROXY=https says that a proxy in front of it handles TLS. With no proxy, as on a local network, set it to `none`. Passwords and cookies then travel unencrypted.
- DATA is the folder that it saves in, which has to be on a disk that lasts. After the first start, set DATA_THERE=1, so that it won't start empty if that disk is missing. Back it up with `out/backup --from FOLDER --to NEW_FOLDER`, and never with cp.
- TZ is the hall's time zone, such as America/Los_Angeles. It decides when a call's day has passed.
- ADMIN_EMAIL and ADMIN_PASSWORD add an admin. Use an address that's yours, since its mail can reset the password. If no admin can sign in, a new address adds another.
- SMTP is the mail relay's HOST:PORT, and SMTP_LOGIN is user:password@HOST if it needs a login. MAIL_FROM is the sender's address, and SITE_URL is where a mail's links lead.

### Upgrading
When you upgrade from a release that didn't count hours, each card's figure becomes carried hours, and earlier jobs credit 0 until they're corrected. So lower those figures as the work that they stood for leaves the period. Once all of it has, press **Clear carried hours** on the roster. Going back needs a backup.

Earlier releases didn't drop invitations when an admin was disabled or demoted, and an upgrade doesn't either. So look through **People** for any that still has a role that it shouldn't.

## Working on the code
The tests and `stet run --watch` need Node 22.15 or later.

    stet run --watch    # serves the page at http://127.0.0.1:8081, and follows your edits
    stet test           # checks the code and runs its tests, some of them in Chromium
    stet prove          # proves the claims
    stet accept         # records the saved types, after they change
    stet release        # writes a release of the server, with the page in it, to out/

- src/call.stet and src/turns.stet are the call itself, and src/matching.stet counts what can be filled. src/lost_turn.stet says how a dispatcher loses her turn.
- src/staffing.stet says what a right count and a right offer are. It shares only `can_do` with the code that counts, and that has a claim of its own. The files named `_proof` show that the code meets that, and never run.
- src/credits.stet adds up a member's work, and src/credit_rules.stet says what the right sum is.
- src/state.stet says what's saved. src/state_rules.stet says how that may change, with call_rules.stet and card_rules.stet. src/access.stet says who may see and do what.
- src/dispatch.stet, member.stet, roster.stet, clearing.stet, period.stet, corrections.stet, certificates.stet and people.stet have the hall's mutations. src/in_step.stet has the open call follow a change to a card or a credit.
- src/board.stet, history.stet and statement.stet build what the page shows.
- site/ is the page, which starts in site/src/app.stet.

The page uses Stet's look, data table, dialogs, toasts, combobox, avatar and icons. It leaves these parts out:
- The line, its record and the list of accounts don't use the data table. The order of the first two is the hall's rule, so nobody should sort them, and each row is just a name and its buttons, or a sentence.
- Nor do a statement's jobs. They're always newest first, and each has its corrections under it, which reads better on a phone as a list.
- Carried hours don't use the table's spreadsheet grid, since a column that's pasted in another order would give members each other's hours.
- A card's certificates don't use MultiSelect, since each needs its expiry date beside it.
