# One Song, Three Looms

A cooperative pattern game for up to four friends, each on their own screen. The caller sees three rows of colored knots, and sings lines such as "three red". Every knotter hears every line, knows just a few knots of their own row, and secretly ties it or sits out. There are too few lines to serve each loom separately.

Friends meet in a workshop, by a link or a code, as guests or with an account. Apprentices fill empty seats, so you can also play alone, and a friend who comes late or comes back can take an apprentice's seat in mid-round. Each finished round hangs in the workshop as a rug, with a replay. To play for a win, the host takes a commission: four rugs whose scores add up toward a goal, with one second chance. NOTES.md has the rules.

**A member can take over while the host is away.** Any of them can ask to host, and can take the host's place if that goes unanswered for two minutes. Nothing can tell a lost host from a sleeping one, and the new host can remove the old one, so invite people you trust.

    stet run --watch    # serves it at http://127.0.0.1:8081, with no settings, and prints any mail
    stet test           # checks the code and runs its tests, which need Node 22.15 or later
    stet test --scripts # also measures the built server's memory, and looks at high contrast
    stet prove          # proves the claims
    stet accept         # records the stored types, after they change
    stet release        # writes a release of the server, with the page in it, to out/

## What's proved, and what's tested
No proof rules out a panic, or says how long a reply takes. They all trust Stet's store, and that sign-in found the right person. To a proof, each guest or account is a different person. So nothing stops a player from joining again as a new guest to see a second seat, or friends from telling each other what they see.

**Proved of every change that the server saves,** even by code that's added later (src/state.stet):
- Only the caller sings, and only a loom's knotter answers for it, apart from the apprentices' moves. A pattern, a line or an answer is never changed.
- Only the host starts a round, with the next number and a fair deal, and not while one is under way. Only the host calls one off.
- Whoever has a seat in a round that's under way is a member. A person's seat only passes to an apprentice, by its holder or the host.
- During a round, only you can put yourself in a seat, and only in an apprentice's. Taking one changes no line or answer, and so no knot.
- A seat's count of how often it has changed hands goes up whenever it does, and at no other time.
- Whoever leaves a seat stays on record as having had it, and can sit in no other in that round.
- A finished round gets its rug, which is a copy of it, is kept under its number, and never changes. A round that's called off never becomes one. Rugs are deleted when their workshop is, and not before. That a workshop lasts until its last member leaves is only tested.
- Nobody is put in a workshop by someone else, or has their name set by someone else. Members stay in the order that they joined, and a name that's saved for one is kept for as long as they stay.
- The host changes only by leaving, by letting an asker host, or when an asker whose request is two minutes old takes over. One who leaves is followed by whoever has been there longest.
- A request to host is made by its asker, and keeps the time at which it was. It ends when its asker goes or the host changes, and otherwise only the asker or the host can end it. The minutes are by the server's clock.
- Only the host removes someone else, or changes the invitation. Removing someone else always changes it.

**Proved of every change to a commission** (src/commission_rules.stet):
- Only the host takes one, sets its latest rug aside or gives it up, and only between rounds. One is open at a time, and it starts empty.
- A round that starts while one is open has the size of its next place. When that round finishes, its rug fills that place, once, with its true score. If it's called off, that spends the second chance, or else fills the place with 0. Nothing else fills a place.
- There's one second chance, and no place is emptied or changed after it's spent.
- A commission stands still while a round is under way, and never changes once it has ended. One that had a round is then recorded, and is deleted when its workshop is, and not before.

**Joining takes the invitation.** `join` is proved to change only the workshop whose invitation it was given, and today it's the only way in. No proof stops later code from adding another, in src/workshop.stet or by passing a saved invitation to `join`, though src/access.tests fails if a stranger can get in by a workshop's id. It's only tested that a good invitation gets you in, that the host can change it, and that it's too long to guess.

**Proved of the game:**
- Tying adds exactly the called knots, up to the row's end, and sitting out adds none.
- A round's score is the number of positions in its three rows that match, and that's the score that a rug shows. Only a perfect rug gets full marks.
- A round is finished just when all three looms have answered, and either that was the last line or all three rows are full.
- While a round is under way, the caller's line is accepted just when it's the next one, it's in the rug's colors, and all three looms have answered. A knotter's answer is accepted just when it's their loom's first to the latest line. The server saves each as it was made.
- In a round that's under way, a member is offered a seat, and gets it by asking, just when it's an apprentice's, they have no seat, and they're not on record as having had a different one.
- In a round that's under way, a hand-over is accepted just when it's by the host or the seat's holder, and brings that seat's present count, which is the one that members are sent. It gives that seat to an apprentice, and no other. So one that's late unseats nobody who came since. That the page sends the count that it showed is only tested.
- In a fair deal, the rows differ and are the same length, and each knotter's hints are true and cover less than half of their row. A perfect rug can be made with lines that the caller may sing, but only if two looms tie the same line (src/fairness.stet).
- An apprentice never peeks. Each of their moves follows from only what that seat could see at the time, whatever code made it and however the seat passed (src/apprentice_sight.stet).
- Once the apprentices have played, nobody is waiting for one. That they get to play after every move and hand-over is only tested.

**Proved of a commission's outcome and turns:**
- It's delivered just when its four places are filled and their total meets the goal. Otherwise it ends only if the host gives up, or all four are filled and the second chance is spent. Whether that reads "Fell short" or "Given up" is only tested.
- The turn to call goes to the member with the fewest turns so far, and in a tie to whoever has been there longest. Counting those turns, and offering that member to the host, are only tested.
- Neither taking a seat nor handing it over changes whom the host is remembered to have picked as caller.

**Proved of hosting and names:** a member who asks for the requests to host is sent every one that a member has standing, in all of their workshops. That every screen asks, and shows them with the right names and times, is only tested. An asker whose request is two minutes old is never refused, and becomes the host. Naming a member never gives them another member's name or an apprentice's, and leaves the others' alone (src/member_names.stet). That it picks the lowest number, and that every screen shows those names, are only tested.

**Proved of what people are sent:**
- Nothing that a knotter or a listener is sent about a round that isn't finished depends on a pattern, on another loom's hints, or on whether another loom tied or sat out. Nothing that the caller is sent depends on a hint, or on who has tied a line that's still waiting. Once a round is called off, nobody is sent anything that depends on its deal or on who tied (src/reply_secrecy.stet).
- That covers every reply and refusal from the thirteen requests that can look inside a round, and the compiler checks that no other can, except through one of them. Each is proved by itself, which doesn't rule out every way for one request to save a secret where a later one shows it.
- Who has had each seat isn't a secret. Players also learn what the game means them to, from the song, from a seat that they take, from an apprentice's moves, and from a round's finishing early.
- Reading a commission never looks inside a round that isn't finished, and what calling a round off does to a commission doesn't depend on its deal or on who tied.
- A member who is sent the latest commission gets its true places, and a total that's their sum (src/truth.stet).
- What someone is sent of a round doesn't depend on who hosts, or who is asking to.
- Every member is sent the true song, seats and who has answered. The caller is sent the true patterns and looms, a knotter their own true hints and loom, and a member the true patterns, hints and answers of a rug that they ask for (src/truth.stet).
- A rug reads the same, names included, whoever has come or gone since. That proof leaves out rugs from before twins were numbered, which show account names, but those never change.
- A stranger who asks for a workshop's people, round, rugs or commissions gets the same refusal whether or not it exists.

**Proved of the page,** for every screen (site/src/app.stet): it signs in with a password only after the server has said that this browser isn't a guest's, and signs out only after that or a yes in a dialog. That trusts Stet's experimental model of a page. That the server is asked and answers rightly, and what the dialog says, are only tested. Creating an account and becoming a guest aren't covered, and rely on Stet's server to refuse them in a guest's browser.

**Checked as it runs:** dealing tries again until it has a fair deal, so it's only tested that it ever finds one. Every save checks that nobody has two seats, that a workshop holds four at most and its one host is among them, and that only a finished round becomes a rug. The rules in src/state.stet are checked on every save too.

**Only tested,** besides what's named above:
- That a stranger's changes are refused, what an invitation shows, and that a guest who signs out leaves their workshops.
- That starting, calling off, leaving, and making or answering a request to host do what was asked.
- That the host's decisions about a commission are accepted, and refused from a screen that's out of date.
- Whether a commission's goal is within reach, the best totals, and the list of ended commissions.
- The limit of 20 workshops, and the limit on starting rounds, though the compiler checks that every start goes through src/pace.stet.
- The limit on an address. That a change adds no more than it's charged is measured, by test/memory.mjs, for ten kinds of script.
- Whom a rug credits, the shape of a dealt pattern, and how well apprentices play.
- Accounts, races, lost replies, crashes, and everything else on the page. Small screens and high contrast are tested in Chromium alone. No test listens to the sound.

## Reading the code
- share/knots.stet has tying and scoring. In src/, design.stet deals a round, round.stet plays it, sight.stet says what each seat may know, and commission.stet adds rounds up toward a goal.
- src/state.stet has the saved data, rules.stet and commission_rules.stet how it may change, access.stet who may see and do what, and pace.stet how fast an address may add to memory. workshops.stet, hosting.stet, game.stet, rugs.stet and commissions.stet export what the page calls.
- src/fairness.stet, secrecy.stet, reply_secrecy.stet, truth.stet, vacating.stet and apprentice_sight.stet are only for proofs, and main.stet says which code may look inside a round.
- site/src/app.stet is where the page starts. It uses Stet's look, dialog, menus, toasts, icons, avatar, relative_time and data_table. It leaves out shortcuts, since a turn is a tap or three, and a stray key would give an answer that can't be taken back. Past commissions are a list and not a data_table, since each is a heading over a row of links, in one fixed order.

## Putting it online
Stet's pages are experimental, and `stet doc KNOWN.pages` lists their known bugs.

For a hosting service, run `stet release --verify --target x86_64-linux-gnu` and then `stet deploy docker`, which adds a Dockerfile and out/backup. Ship everything in out/, and give it these settings. `stet doc DEPLOY BACKUPS` has the rest.
- HOST=0.0.0.0 serves other machines, and PORT is 8080 by default. HOSTS lists the names that people call it by, separated by commas, such as notes.example.com or a router's nas.lan or nas.fritz.box. The server refuses any other, apart from an address or a local name such as localhost.
- STET_BEHIND_PROXY=https says that a proxy in front of it handles TLS. With no proxy, as on a local network, set it to `none`. Passwords and cookies then travel unencrypted.
- DATA is the folder that it saves in, which has to be on a disk that lasts. After the first start, set DATA_THERE=1, so that it won't start empty if that disk is missing. Back it up with `out/backup --from FOLDER --to NEW_FOLDER`, and never with cp.
- SMTP is the mail relay's HOST:PORT, and SMTP_LOGIN is user:password@HOST if it needs a login. MAIL_FROM is the sender's address, and SITE_URL is where a mail's links lead. Without them nobody can create an account, but guests can still play.
- PACE multiplies the limit on an address, below, and the one on starting rounds that NOTES.md gives, by up to 1000. Raise it if over about 50 people play alone behind one address.
- Anyone who can reach the server can become a guest, and nothing removes old ones. To cap them, set `max_guests` in src/state.stet, but it counts every guest there has ever been. Rugs, commissions and workshops are kept in memory, with no total limit, and once memory is full nobody can play.

**One address can add a first burst of 5 MB, and then 72 MB an hour,** whatever it calls and however many guests it uses.
- The limit is 3 MB at once, and then 20,000 bytes a second. The other 2 MB allow for how much memory varies from one start to the next. Past the limit, a change gets a 429. Behind a proxy, set STET_BEHIND_PROXY, or everyone shares the proxy's limit.
- A line or an answer is charged 350 bytes, opening a workshop or starting a round 2,600, and any other change 1,000. Those include the rug that they'll become, whoever finishes it.
- **The worst that was measured is 62 MB in an hour,** burst included, with an hour's allowance spent in 225 seconds at PACE=10. With the default settings, the worst in three minutes was 7 MB that outlasted a restart. While a script kept 200 calls going at once, the server used up to 8 MB more. `slow/memory.sh` measures these again.
