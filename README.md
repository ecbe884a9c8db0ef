# Morning Call

A job call for a dockworkers' hiring hall. The dispatcher keeps each member's certificates and recent hours, and posts the day's jobs. Members check in on their phones, and then pick a job or pass in turn, with the fewest hours first and seniority settling a tie. Each is offered only the picks that leave the board fillable, and is told why any job is withheld. There's also a wall board for the hall's big screen, and a history of past calls.

NOTES.md has the hall's rules, and the questions that the brief left open.

## Starting it
It's written in Stet. Its tests and `stet run --watch` need Node 22.15 or later.

    ADMIN_EMAIL=you@example.com ADMIN_PASSWORD=a-long-password stet run --watch

1. Open http://127.0.0.1:8081, and sign in as that admin, who is also a dispatcher.
2. List the hall's **Certificates**.
3. Invite members under **People**, or let them create their own accounts. `stet run` prints the mail.
4. Give each a card on the **Roster**.
5. Open the **Call**, post the jobs, and start it once members have checked in.

Admins give out roles, and can demote or disable each other. The wall board is at /wall. Whoever can reach that screen's browser has its account, so don't leave it signed in as a dispatcher.

## What's proved, and what's tested
`stet prove` shows these for every input. They assume that Stet's store works, and say nothing of a request that panics.

| Proved | Only tested |
|-|-|
| The count of jobs that a crew can fill is exact: some plan fills that many, and none fills more. | That it's given the right crew, which is those still waiting, and the right specialist jobs. Generated calls are compared with a search of every plan. |
| No saved pick lowers that count for the member and those still waiting, in total or for specialist jobs. | That an offered pick is accepted, that no job is withheld needlessly, that she always has an offer if she's certified for an open job, and that the page shows those offers and the right reasons. |
| The turn belongs to the waiting member with the fewest hours, and then the lowest seniority number. Only she can pick or pass. | The order in which the page lists the line. |
| Nobody has two jobs, no job has two people, and whoever has a job has its certificate in her place in line. An expired certificate isn't counted as one of a card's. | That a waiting member's place in line agrees with her card. That's also checked on every save. |
| A pick, a pass and a closed call are final. A job is never edited, and nobody's hours or seniority in the line change after the start. | That a call can't be run once its day has passed. |
| Only a dispatcher changes cards, certificates, jobs or the call's stage, or checks in or skips someone else. No dispatcher changes her own card. | That someone who isn't on the roster can't see a call. |
| A saved card is only opened for its owner, for a dispatcher, or to check a change. | That the line's copy of a member's certificates isn't shown to other members. |

Nothing about the page is proved. Scenes drive it for several people at once, through races, lost replies, stale screens and a restart. test/full_hall.py runs a whole call of 300 members and 500 jobs through the built server.

    stet test           # checks the code and runs its tests, some of them in Chromium
    stet prove          # proves the claims
    stet accept         # records the saved types, after they change
    stet release        # writes a release of the server, with the page in it, to out/

## Reading the code
- src/call.stet and src/turns.stet are the call itself, and src/matching.stet counts what can be filled.
- src/state.stet and src/call_rules.stet say what's saved and how it may change. src/access.stet says who may see what.
- src/dispatch.stet, member.stet, roster.stet and certificates.stet have the mutations. src/board.stet and history.stet build what the page shows.
- site/ is the page, which starts in site/src/app.stet.

The page uses Stet's look, data table, dialogs, toasts, combobox, avatar and icons. It leaves these parts:
- The data table, for the line and the starter's list of accounts. The line's order is the hall's rule, so nobody should sort it, and each row of either is a name and its buttons.
- The table's spreadsheet grid, for hours, since a column that's pasted in another order would give members each other's hours.
- MultiSelect, for a card's certificates, since each needs its expiry date beside it.

## Putting it online
Stet's pages are experimental, and `stet doc KNOWN.pages` lists their known bugs.

For a hosting service, run `stet release --verify --target x86_64-linux-gnu` and then `stet deploy docker`, which adds a Dockerfile and out/backup. Ship everything in out/, and give it these settings. `stet doc DEPLOY BACKUPS` has the rest.
- HOST=0.0.0.0 serves other machines, and PORT is 8080 by default. HOSTS lists the names that people call it by, separated by commas, such as notes.example.com or a router's nas.lan or nas.fritz.box. The server refuses any other, apart from an address or a local name such as localhost.
- STET_BEHIND_PROXY=https says that a proxy in front of it handles TLS. With no proxy, as on a local network, set it to `none`. Passwords and cookies then travel unencrypted.
- DATA is the folder that it saves in, which has to be on a disk that lasts. After the first start, set DATA_THERE=1, so that it won't start empty if that disk is missing. Back it up with `out/backup --from FOLDER --to NEW_FOLDER`, and never with cp.
- TZ is the hall's time zone, such as America/Los_Angeles. It decides when a call's day has passed.
- ADMIN_EMAIL and ADMIN_PASSWORD add an admin. Use an address that's yours, since its mail can reset the password. If no admin can sign in, a new address adds another.
- SMTP is the mail relay's HOST:PORT, and SMTP_LOGIN is user:password@HOST if it needs a login. MAIL_FROM is the sender's address, and SITE_URL is where a mail's links lead.
