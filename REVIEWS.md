# Reviews

## 2027-01-09, of 8d0d2ba

### What I tried
- **The built server against a model of NOTES.md:** 60,000 random steps by six guests, members and strangers, with six `kill -9`s. That made 1,962 rugs and 262 ended commissions. Every refusal, offer, credit, score, total and turn agreed, and nothing panicked.
- Three people pressing for one loom at once, 200 times. Data from the build at 37aa791, with twins and a round under way. Odd and longest names.
- **The page,** in scenes and in Chromium at phone sizes: reload and Back on the host's form, lost and late requests, ten minutes offline, and leaving in mid-round. Sign-in, sign-up and guest forms that were left open never replaced a guest.

### Bugs, worst first

**1. A script at one address adds about 60 MB in three minutes, where README.md says 10 MB an hour.**
- *Input:* with the default settings, make 600 guests, each with a name of 27 emoji and three digits. Sixteen of them open a workshop, and each repeats this: start a doormat as its caller; have each of the other 584 call `workshops.join`, `game.take_seat` for loom 1 and `workshops.leave`; then hand over the caller's seat, which finishes the rug.
- *Right answer:* about 10 MB an hour. An operator sizes the machine by that figure, since "once memory is full nobody can play". None of the 584 made a move, so the rugs show nothing of them.
- *What it did:* it refused none of those calls. After 184 seconds there were 384 rugs, the server's memory had gone from 9 MB to 77 MB, and its data from 2 MB to 137 MB. After a restart it still used 70 MB. That's about 160 KB a rug, so the allowed round a second would come to over 500 MB an hour.

**2. A host who is looking at a rug isn't told of a request to host, and can lose the workshop.**
- *Input:* Ann hosts Bo, and they finish a round. She presses "See how it went". Bo presses "Ask to host". For two minutes Ann moves the replay's slider, and then Bo presses "Take over".
- *Right answer:* Ann is shown the request, and can answer it. NOTES.md says "Every member's screen shows who is asking and the time left", and taking over is meant for a host who is away. The ticket said only "the workshop's screen", but this one is where friends talk a round over.
- *What it did:* neither her screen nor its title mentioned the request at any time. Bo became the host and removed her, and the first that she saw was "You aren't in that workshop." "Your workshops" doesn't show a request either.

**3. A name can turn the warning to the host backwards.** This one is small.
- *Input:* a guest whose name is U+202E (right-to-left override) followed by "Marie" joins, and asks to host.
- *Right answer:* the name may look odd, but the page's own words stay readable.
- *What it did:* in Chromium the host's screen reads "uoY .tsoh ot gniksa si eiraM", and the time left, 1:54, reads "45:1".

**4. A long name with no spaces runs off a phone's screen.** This one is only untidy.
- *Input:* a knotter whose name is 30 W's has yet to answer, on a screen of 390 by 800.
- *Right answer:* the name wraps, as it does above their loom.
- *What it did:* "Waiting for …" ran out of its card, and the page became 508 wide. "Your workshops" became 404 wide.

### For the owner to decide
I saw each of these. The first three are gaps that README.md or NOTES.md names.
- **Should one player be able to peek unseen?** Ann knots while an apprentice calls. She joins again as a new guest, takes the caller's seat, reads all three patterns and leaves. The rug credits "Apprentice Lark" alone. It needs only a spare place in the workshop.
- **Should a late hand-over unseat someone else?** Ann's hand-over of Bo's loom takes eight seconds to arrive. Meanwhile Bo hands it over himself, Cy takes it, and a line is sung. Cy is then unseated, and the apprentice answers that line for good.
- **Are two minutes enough, given what a new host can do?** They can remove the old host, who then loses all of the workshop's rugs. A host whose tab is hidden gets no sign in its title, as they do when it's their turn.
- **Should a rug tell two Sams apart?** If Sam leaves in mid-round and another Sam joins and takes that loom, it credits "Sam, then Sam from line 2".
- **Should a rug's screen say when it's your turn?** If a round starts while Bo is reading the last one's replay, nothing tells him, and everyone waits.
- **Should a form that was left open say why it's refused?** Once another tab has become a guest, "Play as a guest" and "Join" say only "The server refused that." The sign-in form explains.

## 2027-01-09, a second look, of 97a821b
The code is the same as in the review above, so its bugs stand. I looked where it didn't, and found nothing that breaks a rule of the game, gives a secret away or loses data.

### What I tried
- **Accounts,** in Chromium: joining from an invitation, a wrong code, an address that's taken, a reset while another browser is in the workshop, and a guest's signing out offline. A mail relay that was down, with a `kill -9` before it came back.
- **Running it:** a release behind a proxy, with forged and IPv6 addresses against the limit on rounds. Each data file cut short, changed and removed, after which it either kept all 800 rugs or refused to start. Tabs of the builds at 13e596a and d678d91 left open through an upgrade in mid-round, and going back to those builds. 480 requests waiting for changes while another workshop saved. I couldn't try `stet deploy docker`, out/backup or what `--verify` adds, since this copy of Stet lacks their tools.
- **Input:** another workshop's cursor and broken ones, huge numbers and ids, and paging through 800 rugs and 200 commissions.
- **The page,** in Chromium: double taps, a held Enter, a button that moves under a finger, Back and Forward between rugs, a picked caller who leaves, the notes that it plays, short screens and high contrast.

### Bugs, worst first

**1. A script that only repeats "I'm here" adds about 110 MB in two minutes, and can get other people's moves refused.** It breaks the same sentence of README.md as the first bug above, but starts no round and takes no seat.
- *Input:* with the default settings, 32 guests at one address each open a workshop. They call `hosting.stay` over and over, with a new Idempotency-Key each time. Nobody is asking to host, so no call changes anything.
- *Right answer:* "A script at one address can add about 10 MB an hour", which an operator sizes the machine by.
- *What it did:* it accepted all 407,542 calls in 120 seconds. Its memory went from 17 MB to 128 MB, and was 127 MB after a restart. `stet doc saved_state.Options.idempotency_key_ttl` suggests that this lasts a day, which I didn't wait for.
- *When it's full:* with STET_MEMORY=256M, and a new guest in place of each that was refused (576 in all), it took 82 seconds. Bo, in another workshop, then answered a line and got "This site has no room to save that." Opening a workshop got the same. Both worked 70 seconds after the script had stopped. With just the first 32 guests, only the script was refused.

**2. On a phone that's held sideways, the caller's controls cover the patterns.**
- *Input:* be the caller of a palace carpet on your turn, on a screen of 740 by 280, 667 by 331 or 750 by 342.
- *Right answer:* the caller can compare the rows, since the game is to "look for a stretch that looms share". Upright, at 375 by 553, all three patterns show at once.
- *What it did:* the controls stay over the looms however far you scroll, and no two patterns can be read at once. At 740 by 280 they leave a slit of under 30 pixels, which is less than one row of knots, so a pattern never shows with its loom. At 750 by 342 that happens too while someone is asking to host, and a caller who isn't the host can't dismiss that.

**3. In high contrast, the host's form doesn't show what's picked.**
- *Input:* with forced colors on, as Windows' contrast themes have it and Chromium can emulate, press Bo under "Who calls?" and Runner under "Which rug?".
- *Right answer:* those two are marked, as the caller's count and color are in that mode.
- *What it did:* all four callers and all three rugs look the same. The caller's looms also lose the crosses on wrong knots.

**4. "Older rugs" and "Older commissions" seem to do nothing but jump to the top.** This one is small.
- *Input:* in a workshop with 800 rugs and 200 commissions, on a screen of 390 by 800, scroll down and press either. A workshop with 31 rugs did the same.
- *Right answer:* the older ones are in view.
- *What it did:* it showed the top of the workshop's screen, with the latest result as before. The older commissions were 3,000 pixels down and the older rugs 3,700, so each further page takes that scroll again.

### For the owner to decide
I saw each of these, and none breaks a rule in NOTES.md.
- **Should a commission be won with no move made?** A host who is alone can start each rug as its caller, and hand over at once. In 200 tries of each, with no second chance used, that delivered the inn 165 times, the merchant's house 81 and the sultan's hall 24. Those totals count as the workshop's best, and the list doesn't show that nobody played.
- **Should "Let them host" ask first?** On a phone, Ann is about to press "I'm here" when a second request arrives, and its "Let them host" takes that very spot. A tap after 0.6 seconds was dropped, but one after 0.9 made Cy the host, who can then remove her.
- **Should "Invitation code" accept the link?** The link is what the page offers to copy. Pasted there, a good one gets "No workshop has that invitation. Ask its host for a new one."
