# One Song, Three Looms

A cooperative pattern game for up to four friends, each on their own screen. The caller sees three rows of colored knots, and sings lines such as "three red". Every knotter hears every line, knows just a few knots of their own row, and secretly ties it or sits out. There are too few lines to serve each loom separately.

Friends meet in a workshop, by a link or a code, as guests or with an account. Apprentices fill empty seats, so you can also play alone, and a friend who comes late or comes back can take an apprentice's seat in mid-round. Each finished round hangs in the workshop as a rug, with a replay. To play for a win, the host takes a commission: four rugs whose scores add up toward a goal, with one second chance. NOTES.md has the rules.

**A member can take over while the host is away.** Any of them can ask to host, and can take the host's place if that goes unanswered for two minutes. Nothing can tell a lost host from a sleeping one, and the new host can remove the old one, so invite people you trust.

    stet run --watch    # serves it at http://127.0.0.1:8081, with no settings, and prints any mail
    stet test           # checks the code and runs its tests, which need Node 22.15 or later
    stet prove          # proves the claims
    stet accept         # records the stored types, after they change
    stet release        # writes a release of the server, with the page in it, to out/

## What's proved, and what's tested
Each proof is about the calls that return, so none rules out a panic or says how long a reply takes. They trust Stet's store, and that sign-in found the right person.

**Proved for every mutation,** including any that's added later (src/state.stet):
- Only the caller sings, and only a loom's knotter answers for it, apart from the apprentices' moves. A pattern, a line or an answer is never changed.
- Only the host starts a round, with the next number and a fair deal, and not while one is under way. Only the host calls one off.
- Whoever has a seat in a round that's under way is a member. A person's seat only passes to an apprentice, by its holder or the host.
- During a round, only your own call puts you in a seat, and only in an apprentice's. Taking one changes no line or answer, and so no knot.
- Whoever leaves a seat stays on record as having had it, and can sit in no other in that round.
- A finished round gets its rug, which is a copy of it, is kept under its number, and never changes. A round that's called off never becomes one. The latest round and the rugs are deleted when their workshop is, and not before.
- Nobody is put in a workshop by someone else, or has their name set by someone else. Members stay in the order that they joined, and a name that's saved for one is kept for as long as they stay.
- The host changes only by leaving, by letting an asker host, or when an asker whose request is two minutes old takes over. One who leaves is followed by whoever has been there longest.
- A request to host is made by its asker, and keeps the time at which it was. It ends when its asker goes or the host changes, and otherwise only the asker or the host can end it. The minutes are by the server's clock.
- Only the host removes someone else, or changes the invitation. Removing someone else always changes it.

**Proved of commissions, for every mutation too** (src/commission_rules.stet):
- Only the host takes one, sets its latest rug aside or gives it up, and only between rounds. One is open at a time, and it starts empty.
- A round that starts while one is open has the size of its next place. When that round finishes, its rug fills that place, once, with its true score. If it's called off, that spends the second chance, or else fills the place with 0. Nothing else fills a place.
- There's one second chance, and no place is emptied or changed after it's spent.
- A commission stands still while a round is under way, and never changes once it has ended. One that had a round is then recorded, and is deleted when its workshop is, and not before.

**Joining takes the invitation.** A saved rule can't see a request, so this is kept another way. The compiler checks that only `join` can add someone to a workshop, and `join` is proved to change only a workshop whose invitation it was given. No proof stops a new mutation from passing a saved invitation to `join`, though src/access.tests fails for one that lets a stranger in by a workshop's id. It's only tested that a good invitation gets you in, that the host can change it, and that it's too long to guess.

**Proved of the game:**
- Tying adds exactly the called knots, up to the row's end, and sitting out adds none.
- A round's score is the number of positions in its three rows that match, and that's the score that a rug shows. Only a perfect rug gets full marks.
- A round is finished just when all three looms have answered, and either that was the last line or all three rows are full.
- A line is accepted just when it's the next one, in the rug's colors, in a round that's under way, and all three looms have answered. An answer is accepted just when it's that loom's first to the latest line of such a round. The server saves each as it was made.
- In a round that's under way, a member is offered a seat, and gets it by asking, just when it's an apprentice's, they have no seat, and they're on record for no other.
- In a fair deal, the rows differ and are the same length, and each knotter's hints are true and cover less than half of their row. A perfect rug can be made with lines that the caller may sing, but only if two looms tie the same line (src/fairness.stet).
- Every line or answer that's saved for an apprentice follows from only what that seat could see at the time, whatever code made it and however the seat passed (src/apprentice_sight.stet). That's required by `game.put_round`, and the compiler checks that nothing else makes a round's row. `apprentices.play` leaves nobody waiting for an apprentice.

**Proved of a commission's sums:** it's delivered just when its four places are filled and their total meets the goal. It ends in no other way unless the host gives up, or all four are filled and the second chance is spent. The turn goes to the longest-standing of the members who have the fewest of its rugs to their name. Neither taking a seat nor handing it over changes who is remembered as the round's picked caller. That a rug goes under the name of whoever the host picked, whether the goal is within reach, and the best totals are only tested.

**Proved of hosting and names:** an asker whose request is two minutes old is never refused, and becomes the host. Naming a member never gives them another member's name or an apprentice's, and leaves the others' alone (src/member_names.stet). That it picks the lowest number, and that every screen shows those names, are only tested.

**Proved of what people are sent:**
- Nothing that a knotter or a listener is sent about a round that isn't finished depends on a pattern, on another loom's hints, or on whether another loom tied or sat out. Nothing that the caller is sent depends on a hint, or on who has tied a line that's still waiting. Once a round is called off, nobody is sent anything that depends on its deal or on who tied (src/reply_secrecy.stet).
- That covers the replies and refusals of the two queries and eleven mutations that can look inside a round, and the compiler checks that no other export can, except by calling one of them. It's about one call at a time, and takes it as no secret who has had each seat. Players still learn what the game means them to, from the song, from a seat that they take, from an apprentice's moves, and from a round's finishing early.
- The queries about commissions aren't among those that can, and what calling a round off does to a commission doesn't depend on its deal or on who tied.
- A member who is sent the latest commission gets its true places, and a total that's their sum (src/truth.stet).
- What someone is sent of a round doesn't depend on who hosts, or who is asking to.
- Every member is sent the true song, seats and who has answered. The caller is sent the true patterns and looms, a knotter their own true hints and loom, and a member the true patterns, hints and answers of a rug that they ask for (src/truth.stet).
- A rug reads the same, names included, whoever has come or gone since. That proof leaves out rugs from before twins were numbered, which show account names, and no mutation can change those.
- A stranger who asks for a workshop's people, round, rugs or commissions gets the same refusal whether or not it exists.

**Proved of the page,** for every screen (site/src/app.stet): it signs in only after the server has said that this browser isn't a guest's, and signs out only after that or a yes in a dialog. That trusts Stet's experimental model of a page. That the server is asked and answers rightly, and what the dialog says, are only tested.

**Checked as it runs:** dealing tries again until it has a fair deal, so it's only tested that it ever finds one. Every save checks that nobody has two seats, that a workshop holds four at most and its one host is among them, and that only a finished round becomes a rug. The rules in src/state.stet are checked on every save too.

**Only tested:** that a stranger's mutations are refused, what an invitation shows, that a guest who signs out leaves their workshops, the limit of 20 workshops, the limits on starting rounds (though the compiler checks that none starts without passing through src/pace.stet), that starting, handing over, calling off, leaving, and making or answering a request to host do what was asked, that the host's decisions about a commission are accepted, and refused from a screen that's out of date, the list of ended commissions, whom a rug credits, the shape of a dealt pattern, accounts, how well apprentices play, races, lost replies, crashes, and everything else on the page. No test listens to the sound, and nothing stops friends from telling each other what they see, or one of them from joining again as a new guest to take a second seat.

## Reading the code
- share/knots.stet has tying and scoring. In src/, design.stet deals a round, round.stet plays it, sight.stet says what each seat may know, and commission.stet adds rounds up toward a goal.
- src/state.stet has the saved data, rules.stet and commission_rules.stet how it may change, access.stet who may see and do what, and pace.stet how fast rounds may start. workshops.stet, hosting.stet, game.stet, rugs.stet and commissions.stet export what the page calls.
- src/fairness.stet, secrecy.stet, reply_secrecy.stet, truth.stet and apprentice_sight.stet are only for proofs, and main.stet says which code may look inside a round.
- site/src/app.stet is where the page starts. It uses Stet's look, dialog, menus, toasts, icons, avatar, relative_time and data_table. It leaves out shortcuts, since a turn is a tap or three, and a stray key would give an answer that can't be taken back. Past commissions are a list and not a data_table, since each is a heading over a row of links, in one fixed order.

## Putting it online
Stet's pages are experimental, and `stet doc KNOWN.pages` lists their known bugs.

For a hosting service, run `stet release --verify --target x86_64-linux-gnu` and then `stet deploy docker`, which adds a Dockerfile and out/backup. Ship everything in out/, and give it these settings. `stet doc DEPLOY BACKUPS` has the rest.
- HOST=0.0.0.0 serves other machines, and PORT is 8080 by default. HOSTS lists the names that people call it by, separated by commas, such as notes.example.com or a router's nas.lan or nas.fritz.box. The server refuses any other, apart from an address or a local name such as localhost.
- STET_BEHIND_PROXY=https says that a proxy in front of it handles TLS. With no proxy, as on a local network, set it to `none`. Passwords and cookies then travel unencrypted.
- DATA is the folder that it saves in, which has to be on a disk that lasts. After the first start, set DATA_THERE=1, so that it won't start empty if that disk is missing. Back it up with `out/backup --from FOLDER --to NEW_FOLDER`, and never with cp.
- SMTP is the mail relay's HOST:PORT, and SMTP_LOGIN is user:password@HOST if it needs a login. MAIL_FROM is the sender's address, and SITE_URL is where a mail's links lead. Without them nobody can create an account, but guests can still play.
- PACE multiplies the limits on starting rounds that NOTES.md gives, by up to 1000. Raise it if over about 50 people play alone behind one address.
- Anyone who can reach the server can become a guest, and nothing removes old ones. To cap them, set `max_guests` in src/state.stet, but it counts every guest there has ever been. Rugs, commissions and workshops are kept in memory, with no total limit. A script at one address can add about 10 MB an hour, mostly as guests' workshops, and once memory is full nobody can play.
