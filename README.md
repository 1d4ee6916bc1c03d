# One Song, Three Looms

A cooperative pattern game for up to four friends, each on their own screen. The caller sees three rows of colored knots, and sings lines such as "three red". Every knotter hears every line, knows just a few knots of their own row, and secretly ties it or sits out. There are too few lines to serve each loom separately.

Friends meet in a workshop, by a link or a code, as guests or with an account. Apprentices fill empty seats, so you can also play alone. Each finished round hangs in the workshop as a rug, with a replay. NOTES.md has the rules and the open questions.

    stet run --watch    # serves it at http://127.0.0.1:8081, with no settings, and prints any mail
    stet test           # checks the code and runs its tests, which need Node 22.15 or later
    stet prove          # proves the claims
    stet accept         # records the stored types, after they change
    stet release        # writes a release of the server, with the page in it, to out/

## What's proved, and what's tested
**Proved for every mutation,** in `State.rules`:
- Only the caller sings, and only a loom's knotter answers for it, apart from the apprentices' own moves.
- A pattern, a line or an answer is never changed. A rug is a copy of the round that was played, and never changes.
- Only the host starts a round, and not while one is under way. Only the host calls one off, or removes someone else.
- A seat only passes to an apprentice, by its holder or the host.
- Nobody is put in a workshop by someone else, or has their name set by someone else.

**Proved of the functions that decide:**
- Tying adds exactly the called knots, up to the row's end, and sitting out adds none.
- A row's score is the number of its positions that match. Adding up the three rows is only tested.
- A line is accepted just when it's the next one, in the rug's colors, in a round that's under way, and all three looms have answered. An answer is accepted just when it's that loom's first to the latest line of such a round. When a round stops being under way is only tested.
- The board that a knotter is sent doesn't depend on any pattern, on another loom's hints, or on whether another loom tied or sat out. The caller's doesn't depend on any hint, or on who has tied a line that's still waiting (src/secrecy.stet). That each query sends the right person's board, and nothing more, is only tested.

**Checked on every deal or save:** the rows differ, the hints are few and true, the lines are too few to sing each row separately, and a perfect rug is possible. Nobody has two seats, and only a finished round becomes a rug. Those checks are themselves only tested.

**Only tested:** that strangers are kept out, invitations, accounts and guests, how well apprentices play, races, lost replies, crashes, and everything on the page. No test listens to the sound, and nothing stops friends from telling each other what they see.

## Reading the code
- share/knots.stet has tying and scoring. In src/, design.stet deals a round, round.stet plays it, and sight.stet says what each seat may know.
- src/state.stet has the saved data, rules.stet how it may change, and access.stet who may see and do what. workshops.stet, game.stet and rugs.stet export what the page calls.
- site/src/app.stet is where the page starts. It uses Stet's look, dialog, menus, toasts, icons, avatar, relative_time and data_table. It leaves out shortcuts, since a turn is a tap or three, and a stray key would give an answer that can't be taken back.

## Putting it online
Stet's pages are experimental, and `stet doc KNOWN.pages` lists their known bugs.

For a hosting service, run `stet release --verify --target x86_64-linux-gnu` and then `stet deploy docker`, which adds a Dockerfile and out/backup. Ship everything in out/, and give it these settings. `stet doc DEPLOY BACKUPS` has the rest.
- HOST=0.0.0.0 serves other machines, and PORT is 8080 by default. HOSTS lists the names that people call it by, separated by commas, such as notes.example.com or a router's nas.lan or nas.fritz.box. The server refuses any other, apart from an address or a local name such as localhost.
- STET_BEHIND_PROXY=https says that a proxy in front of it handles TLS. With no proxy, as on a local network, set it to `none`. Passwords and cookies then travel unencrypted.
- DATA is the folder that it saves in, which has to be on a disk that lasts. After the first start, set DATA_THERE=1, so that it won't start empty if that disk is missing. Back it up with `out/backup --from FOLDER --to NEW_FOLDER`, and never with cp.
- SMTP is the mail relay's HOST:PORT, and SMTP_LOGIN is user:password@HOST if it needs a login. MAIL_FROM is the sender's address, and SITE_URL is where a mail's links lead. Without them nobody can create an account, but guests can still play.
- Anyone who can reach the server can become a guest, and nothing removes old ones. To cap them, set `max_guests` in src/state.stet.
