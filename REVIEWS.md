# Reviews

## 2027-01-09, of 8d0d2ba

### What I tried
- **The built server against a model of NOTES.md:** 60,000 random steps by six guests, members and strangers, with six `kill -9`s. That made 1,962 rugs and 262 ended commissions. Every refusal, offer, credit, score, total and turn agreed, and nothing panicked.
- Three people pressing for one loom at once, 200 times. Data from the build at 37aa791, with twins and a round under way. Odd and longest names.
- **The page,** in scenes and in Chromium at phone sizes: reload and Back on the host's form, lost and late requests, ten minutes offline, and leaving in mid-round. Sign-in, sign-up and guest forms that were left open never replaced a guest.

### Bugs, worst first

**1. A script at one address adds about 60 MB in three minutes, where README.md says 10 MB an hour.**
- *Input:* with the default settings, make 600 guests, each with a name of 27 emoji and three digits. Sixteen of them open a workshop, and each repeats this: start a doormat as its caller; have each of the other 584 call `workshops.join`, `game.take_seat` for loom 1 and `workshops.leave`; then hand over the caller's seat, which finishes the rug.
- *Right answer:* about 10 MB an hour. An operator sizes the machine by that figure, since "once memory is full nobody can play". None of the 584 made a move, so the rugs show nothing of them.
- *What it did:* it refused none of those calls. After 184 seconds there were 384 rugs, the server's memory had gone from 9 MB to 77 MB, and its data from 2 MB to 137 MB. After a restart it still used 70 MB. That's about 160 KB a rug, so the allowed round a second would come to over 500 MB an hour.

**2. A host who is looking at a rug isn't told of a request to host, and can lose the workshop.**
- *Input:* Ann hosts Bo, and they finish a round. She presses "See how it went". Bo presses "Ask to host". For two minutes Ann moves the replay's slider, and then Bo presses "Take over".
- *Right answer:* Ann is shown the request, and can answer it. NOTES.md says "Every member's screen shows who is asking and the time left", and taking over is meant for a host who is away. The ticket said only "the workshop's screen", but this one is where friends talk a round over.
- *What it did:* neither her screen nor its title mentioned the request at any time. Bo became the host and removed her, and the first that she saw was "You aren't in that workshop." "Your workshops" doesn't show a request either.

**3. A name can turn the warning to the host backwards.** This one is small.
- *Input:* a guest whose name is U+202E (right-to-left override) followed by "Marie" joins, and asks to host.
- *Right answer:* the name may look odd, but the page's own words stay readable.
- *What it did:* in Chromium the host's screen reads "uoY .tsoh ot gniksa si eiraM", and the time left, 1:54, reads "45:1".

**4. A long name with no spaces runs off a phone's screen.** This one is only untidy.
- *Input:* a knotter whose name is 30 W's has yet to answer, on a screen of 390 by 800.
- *Right answer:* the name wraps, as it does above their loom.
- *What it did:* "Waiting for …" ran out of its card, and the page became 508 wide. "Your workshops" became 404 wide.

### For the owner to decide
I saw each of these. The first three are gaps that README.md or NOTES.md names.
- **Should one player be able to peek unseen?** Ann knots while an apprentice calls. She joins again as a new guest, takes the caller's seat, reads all three patterns and leaves. The rug credits "Apprentice Lark" alone. It needs only a spare place in the workshop.
- **Should a late hand-over unseat someone else?** Ann's hand-over of Bo's loom takes eight seconds to arrive. Meanwhile Bo hands it over himself, Cy takes it, and a line is sung. Cy is then unseated, and the apprentice answers that line for good.
- **Are two minutes enough, given what a new host can do?** They can remove the old host, who then loses all of the workshop's rugs. A host whose tab is hidden gets no sign in its title, as they do when it's their turn.
- **Should a rug tell two Sams apart?** If Sam leaves in mid-round and another Sam joins and takes that loom, it credits "Sam, then Sam from line 2".
- **Should a rug's screen say when it's your turn?** If a round starts while Bo is reading the last one's replay, nothing tells him, and everyone waits.
- **Should a form that was left open say why it's refused?** Once another tab has become a guest, "Play as a guest" and "Join" say only "The server refused that." The sign-in form explains.
