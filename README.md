# One Song, Three Looms

This is a cooperative pattern game for up to four friends, each on their own screen. The caller sees three rows of colored knots, and sings lines such as "three red". Every knotter hears every line, knows just a few knots of their own row, and secretly ties the line or sits it out. There are too few lines to serve each loom separately, so the caller looks for stretches that rows share, and each knotter works out which lines were meant for them.

Friends meet in a workshop, which one of them hosts. Apprentices, whom the server plays, take any empty seats, so you can also play alone. Each finished round hangs in the workshop as a rug. To play for a win, the host takes a commission, which is four rugs, woven in order, whose scores add up toward a goal. NOTES.md has the rules in full.

## Your first rug
Start the server from this folder. It needs no settings.

    stet run --watch

**To play alone:**
1. Open http://127.0.0.1:8081, type a name, and press "Play as a guest". Only that browser will remember you.
2. Type a workshop name, and press "Open a workshop".
3. Under "Who calls?", pick "An apprentice", and press "Start the round".
4. Compare each line with your hints, and press "Tie it" or "Sit out". After nine lines at most, you see your rug and its score, and "See how it went" replays it.

**To play with a friend:**
1. On the workshop's screen, press "Copy the link", and have your friend open it. This server only answers its own machine, so try that in a private window or another browser. "Putting it online", below, says how to serve other machines.
2. Your friend types a name, and presses "Play as a guest" and then "Take a seat".
3. Pick yourself under "Who calls?", and press "Start the round".
4. Pick a count and a color, and press the button that sings them, such as "Sing three red". Your friend ties the line or sits out, and then you sing the next, until you're both shown the rug.

## Rough edges
- Invite people you trust. A member whose request to host goes unanswered for two minutes can take over, and can then remove the old host, who loses the workshop's rugs.
- "Let them host" doesn't ask first, and a second request can move it to where "I'm here" just was.
- If the workshop has room, a player can join again as a new guest, and look at an apprentice's seat without the rug's showing it.
- A host can hand every seat to the apprentices, and a commission that they deliver counts like any other.
- A rug's screen doesn't tell you that a new round is waiting for you.
- If one Sam leaves and another takes that loom, the rug credits "Sam, then Sam".
- "Invitation code" takes the code, and refuses the whole link.
- "Older rugs" and "Older commissions" jump to the top of the screen, so you have to scroll back down.
- If another tab has become a guest, a form that was left open for playing as a guest or creating an account says only "The server refused that."
- A name with a right-to-left override in it turns a request to host backwards.
- On a phone, a long name with no spaces can run off the screen, and "How to play" opens scrolled to its end.

## What's proved, and what's only tested
The proofs trust Stet's store, and that sign-in found the right person. None rules out a panic or a refusal by the limits on pace, or says how long a reply takes. To a proof, each guest or account is a different person, so none stops someone from joining twice, or friends from telling each other what they see. A rule about what's saved is proved of every change, even by code that's added later, and is checked on every save too.

**The game.** It's proved that tying, scoring and finishing follow the rules, that a legal move is accepted in its player's turn and no other is, that a pattern, a line or an answer never changes, and that only the host starts a round or calls one off. Every saved deal is proved to be fair: its hints are few and true, and a perfect rug is possible, but only by sharing lines. Dealing tries until it has a fair one, so it's only tested that it ever does, as is the shape of its patterns.

**Secrets.** It's proved that no reply or refusal about an unfinished or called-off round depends on what its reader's seat may not know, whoever hosts. Each request is proved by itself, which doesn't rule out every way for one to save a secret that a later one shows. Players still learn what the game means them to, as from the song, an apprentice's moves or an early finish. It's also proved that members are sent the true round and rugs, and that a stranger who tries to read a workshop gets the same refusal whether or not it exists. That a stranger's changes are refused is only tested.

**Seats and apprentices.** It's proved that seats are offered, taken and handed over just as the rules allow, that a late hand-over unseats nobody who came since, and that nobody goes from one seat to another in a round. That nobody has two at once is checked on every save, and that the page sends the hand-over that it showed is only tested. Apprentices are proved to choose only from what their seat could see, and to leave nobody waiting once they've played. That they get to play after every move, and how well they do, are only tested.

**Rugs.** It's proved that every finished round becomes a rug that shows its true score, and reads the same for as long as its workshop lasts. Reading the same isn't proved of rugs from before twins were numbered. Whom a rug credits is only tested.

**Commissions.** It's proved that only the host takes one, sets a rug aside or gives up, that each rug counts once at its true score, and that there's one second chance. It's also proved that one is delivered just when its four places meet the goal, and never changes once it has ended. The turn to call is proved to go to whoever has had the fewest, but counting those turns and offering that member are only tested. So are accepting the host's decisions, refusing them from a screen that's out of date, "Fell short" against "Given up", whether the goal is in reach, and the lists of past and best totals.

**Workshops and hosting.** It's proved that nobody is put in a workshop or renamed by someone else, that naming a member never gives them another's name, and that only the host removes someone, which changes the invitation. It's proved too that the host changes only by leaving, by agreeing, or after a request has stood for two minutes by the server's clock, and that the asker is then never refused. The server is proved to send members every standing request, but that every screen shows requests and names rightly is only tested. Joining is proved to take the invitation, though no proof stops later code from adding another way in. It's only tested that an invitation works and is too long to guess, that a twin gets the lowest number, and that a workshop lasts until its last member leaves. The limit of four members is checked on every save.

**Guests.** By Stet's experimental model of a page, it's proved that the page signs in only after the server has said that this browser isn't a guest's, and signs out only after that or a yes in a dialog. The server's answer and the dialog's words are only tested. Creating an account and becoming a guest aren't covered, and rely on Stet's server to refuse them in a guest's browser.

**Everything else is only tested,** including accounts, the limits, races, lost replies, crashes and the rest of the page. So is whether starting, calling off, leaving, and making or answering a request to host do what was asked. Memory is measured for ten kinds of script. Small screens and high contrast are tested in Chromium alone, and no test listens to the sound.

## Working on it

    stet test           # checks the code and runs its tests, which need Node 22.15 or later
    stet test --scripts # also measures the built server's memory, and looks at high contrast
    stet prove          # proves the claims
    stet accept         # records the stored types, after they change
    stet release        # writes a release of the server, with the page in it, to out/

- **The game** starts in share/, which the page and the server both use: knots.stet has tying and scoring, and board_shape.stet what a player is sent. In src/, design.stet deals a round, round.stet plays it, sight.stet says what each seat may know, credits.stet whom a rug names, and commission.stet adds rounds up toward a goal.
- **The server** keeps its data in src/state.stet, and workshop_rules.stet, round_rules.stet and commission_rules.stet say how that may change. access.stet says who may see and do what, and pace.stet how fast an address may add to memory. workshops.stet, hosting.stet, game.stet, rugs.stet and commissions.stet export what the page calls.
- **The proofs** that don't stand beside their code are in fairness.stet, secrecy.stet and reply_secrecy.stet, in truth.stet for what queries show, and in acceptance.stet for what mutations accept. apprentice_sight.stet and vacating.stet define what other claims promise, and main.stet says which code may look inside a round.
- **The tests** are in src/, by subject. hosting.tests calls the server, for instance, and hosting_screens.tests goes through the page. What they share is in src/helpers/. slow/ has two long scripts, which `stet test` doesn't run.
- **The page** starts in site/src/app.stet, and site/style.css lists its style sheets. It uses Stet's look, dialog, menus, toasts, icons, avatar, relative_time and data_table. It leaves out shortcuts, since a turn is a tap or three, and a stray key would give an answer that can't be taken back. Past commissions are a list and not a data_table, since each is a heading over a row of links, in one fixed order.

## Putting it online
Stet's pages are experimental, and `stet doc KNOWN.pages` lists their known bugs.

For a hosting service, run `stet release --verify --target x86_64-linux-gnu` and then `stet deploy docker`, which adds a Dockerfile and out/backup. Ship everything in out/, and give it these settings. `stet doc DEPLOY BACKUPS` has the rest.
- HOST=0.0.0.0 serves other machines, and PORT is 8080 by default. HOSTS lists the names that people call it by, separated by commas, such as notes.example.com or a router's nas.lan or nas.fritz.box. The server refuses any other, apart from an address or a local name such as localhost.
- STET_BEHIND_PROXY=https says that a proxy in front of it handles TLS. With no proxy, as on a local network, set it to `none`. Passwords and cookies then travel unencrypted.
- DATA is the folder that it saves in, which has to be on a disk that lasts. After the first start, set DATA_THERE=1, so that it won't start empty if that disk is missing. Back it up with `out/backup --from FOLDER --to NEW_FOLDER`, and never with cp.
- SMTP is the mail relay's HOST:PORT, and SMTP_LOGIN is user:password@HOST if it needs a login. MAIL_FROM is the sender's address, and SITE_URL is where a mail's links lead. Without them nobody can create an account, but guests can still play.
- PACE multiplies the limit on an address, below, and the one on starting rounds that NOTES.md gives, by up to 1000. Raise it if over about 50 people play alone behind one address.
- Anyone who can reach the server can become a guest, and nothing removes old ones. To cap them, set `max_guests` in src/state.stet, but it counts every guest there has ever been. Rugs, commissions and workshops are kept in memory, with no total limit, and once memory is full nobody can play.

**One address can add a first burst of 5 MB, and then 72 MB an hour,** whatever it calls and however many guests it uses.
- The limit is 3 MB at once, and then 20,000 bytes a second. The other 2 MB allow for how much memory varies from one start to the next. Past the limit, a change gets a 429. Behind a proxy, set STET_BEHIND_PROXY, or everyone shares the proxy's limit.
- A line or an answer is charged 350 bytes, opening a workshop or starting a round 2,600, and any other change 1,000. Those include the rug that they'll become, whoever finishes it.
- **The worst that was measured is 63 MB in an hour,** burst included, with an hour's allowance spent in 225 seconds at PACE=10. With the default settings, the worst in three minutes was 7 MB that outlasted a restart. While a script kept 200 calls going at once, the server used up to 8 MB more. `slow/memory.sh` measures these again.
