# Notes

## Rules that must always hold

### Who may see what
- Only a workshop's members see its people, its invitation, its round, its rugs and its commissions. Someone who has the invitation sees its name, its host's name and whether there's room.
- Every member hears every line of the song, and sees who has answered it.
- The caller sees all three patterns, and each loom as it stood after the last line that all three answered. The caller never sees a knotter's hints while the round lasts.
- A knotter sees only their own hints and their own loom, with all the answers that were given for it. They don't see their pattern, another loom, or another loom's answers.
- A member with no seat sees no pattern, loom or hint. Being the host, or asking to be, shows you nothing more, and nor does a commission.
- An apprentice knows only what a person in that seat would, however the seat came to them.
- When a round is finished, the members see all of it. A round that's called off is never shown.

### Who may do what
- Anyone who is signed in can open a workshop, and is then its host.
- A workshop always has exactly one host, who loses that place only by leaving, by agreeing, or by letting a request to host stand for two minutes.
- A host who has the page open and online is shown every request to host, on any screen.
- Nobody is put in a workshop by someone else. You join with its invitation, while it has fewer than four members.
- Only the host starts a round, picks its caller, calls it off, removes someone else, or changes the invitation. A workshop plays one round at a time.
- Only the host takes a commission, sets one of its rugs aside, or gives it up, and only between rounds. A workshop has one open at a time.
- Only the caller sings, and only a loom's knotter answers for it.

### Seats
- Nobody has two seats in a round, even one after the other, and even if they made no move in the first.
- While a round is under way, whoever has a seat is a member.
- A person's seat only ever passes to an apprentice, and only the host or the person in it can pass it.
- A hand-over unseats only the person it was pressed for. It's refused if that seat has changed hands since its screen was drawn, even back to the same person. Moves, and other seats' passing, don't count.
- During a round, only your own press puts you in a seat, and only in an apprentice's. Taking one never changes a line, an answer or a knot.

### The game
- The three rows are all different, and all the same length.
- A knotter knows fewer than half of their row's knots, and every hint is true.
- There are too few lines to sing each row separately, but enough for a perfect rug.
- The next line waits until all three looms have answered, and there's no line after the last.
- A pattern, a line or an answer is never changed or taken back.
- Tying adds exactly the called knots, up to the row's end. Sitting out adds none.
- The score is the number of positions whose knot matches the pattern. An empty position scores nothing.
- Every finished round is kept as a rug, under its own number, and a rug never changes, its names included.
- A commission's total is exactly the sum of the scores in its places. Each rug there was woven for that place, and counts once.
- A commission has one second chance at most, and once it has ended it never changes.

### The server's memory
- One address can't add memory faster than README.md says, and its limit never refuses another address.
- Fifty people at one address, each moving every two seconds, never meet that limit.

## Other rules

### Guests and workshops
- A guest can't sign back in or be turned into an account. One who signs out leaves their workshops, so the page asks them first, and won't sign in over them.
- A guest who is gone without signing out stays in their workshops until a host removes them. That's so if they clear their cookies, if their session expires after 400 idle days, or if they go round the page to sign in to an account.
- A person can be in 20 workshops at once.
- Removing someone changes the invitation, so that they can't come back with the old one. Leaving doesn't, but the host can change it whenever there's room for someone to use it.
- If the host leaves, whoever has been there longest becomes the host. When the last person leaves, the workshop, its rugs and its commissions are deleted. Nothing is deleted for its age.

### Names
- Whoever opens or joins a workshop under a name that a member or one of the four apprentices is shown by gets the lowest number from 2 that makes it different, as in "Sam (2)". That can take it past 30 characters.
- Names are compared without case or spaces at the ends, and an accented letter is the same however it was typed. How a name looks doesn't count, so one that looks blank is numbered only if a member has that very name.
- A member keeps their name for as long as they stay. One who comes back is named afresh.
- Twins in a workshop that was saved without numbers are numbered in the order that they joined, though not on its older rugs.

### Asking to host
- Any other member can ask to host. A member has one request at most, and asking again doesn't restart it.
- A request shows its workshop, its asker and the time left, at the top of the window. The host also sees it inside "How to play" and "People". A yes-or-no question leaves it in view behind, to be answered afterward. Other members see it on that workshop's screen and its rugs.
- The host's tab names each request in its title, before "Your turn" or the screen's name, even while it's hidden.
- The host can answer "I'm here", which ends every request in that workshop, or let an asker host at once.
- Once a request is two minutes old and still stands, its asker can take over, by a press of their own.
- A request also ends when its asker withdraws it or stops being a member, or when the host changes for any reason. It survives a restart.
- When an asker becomes the host, nothing else changes: the old host stays a member and keeps any seat, and the round, the rugs, the invitation and the order of joining stand.

### Rounds
- A line is one to four knots of one of the rug's colors.
- A pattern is made of stretches of two to four knots, and neighboring stretches differ in color. No stretch has more than one hint.
- A knotter with a full row still answers, or the others could tell that it's full.
- There's no timer on a move. If someone stops answering, the host can hand their seat over, or call the round off.
- A round finishes when its last line has been answered, or sooner if all three rows are full.
- A line or an answer from a screen that's out of date is refused, and never counts for a later line.
- Rounds are numbered as they're started, so one that's called off leaves a gap among the rugs.

### Handing a seat over, and taking one
- The seat of someone who leaves or is removed goes to an apprentice.
- If a seat changes hands while the host is being asked to confirm handing it over, the question is dropped. A tab that's too old to send which holder it showed is told to reload.
- Someone who joins during a round listens, until they take a seat or the next round starts.
- A member with no seat can take an apprentice's, at a loom or as the caller, without asking the host. Their screen shows "Take this seat" beside each one that they can take. The press is refused if a person has the seat by then, or that round is over.
- They get that seat's usual screen, and make its next move. An apprentice's answer to the line that's still waiting stays, and a new caller's screen says "Sung before you sat down" of that line.
- A seat can be handed over and taken again, any number of times, by the same person or another.
- A seat that passed before hand-overs were recorded doesn't count as its holder's one seat.

### Credits
- A rug names just those who made a move in each seat, in order, as in "Bo, then Apprentice Pip from line 3, then Bo from line 5", whether the person handed over, left or was removed. Moves from before hand-overs were recorded are credited to the apprentice who got the seat.
- One player's unbroken run of moves is one credit, under the name that they began it with, even if the seat passed away and back between two moves.

### Commissions
- The village inn is two doormats and two runners, for 135 of 150. The merchant's house is a doormat, two runners and a palace carpet, for 158 of 171. The sultan's hall is a runner and three palace carpets, for 190 of 204.
- Every round that's started while one is open is for its next place, at that size, and its rug fills that place whoever played it. It carries on through joining, leaving, a new host and a restart.
- The turn to call goes to the member who was picked to call the fewest of its finished rounds, and in a tie to whoever has been there longest. A round counts even if its caller handed over, or left and came back, or its rug was set aside. Taking the caller's seat doesn't count. The host's form offers that member, and the host may pick another.
- Whenever its next round can start, the host has a button at the top of the commission that leads to that form. It shows on a phone without scrolling, and stands out more than "Use the second chance" and "Give up".
- The host can spend the second chance to set the commission's latest rug aside. That rug stops counting at once and stays in the gallery, and its place is woven again.
- Calling a round off spends the second chance too, and that place is woven again. If it's already spent, the place is filled with 0. The host is told which before confirming.
- With all four places filled, it's "Delivered" if the total is at least the goal. Otherwise it "Fell short", unless the second chance is unspent. Then no round can start until the host spends it or gives up. It never ends early by itself.
- Giving up is "Fell short" if all four places are filled, and otherwise "Given up". One in which no round was started leaves no record.
- The goal is shown as within reach if perfect rugs in the empty places would meet it, with the latest rug woven again if the second chance is left.
- Ended commissions are listed newest first, with their outcomes, totals and rugs, any set aside included. The choice of commissions shows the best delivered total for each.
- An ending is shown at the top of the workshop's screen, until the workshop goes on to another round or commission. If its last round was called off, it stays through later rounds that are called off too.
- Taking a commission, setting a rug aside, giving up, starting a round and calling one off are each refused if a commission has been taken, moved on or ended since the screen was drawn. An ordinary round, or someone's coming or going, doesn't count. An ordinary round is never refused that way if no commission is open and the screen shows none.

### Small screens and high contrast
- The caller can scroll all three patterns and looms into view together, on a phone that's held either way. In a short window, requests that they can't answer scroll away, and a long name above a loom is cut short.
- With forced colors on, whatever is picked or current has a thick border, a wrong knot is crossed out, and a field that was refused has a dashed border.

### Limits
- A host can try to start 60 rounds at once, and then one every 30 seconds. Past that, they're told to try again in a minute.
- Past the limit on an address, a change saves nothing, and its sender is told to try again shortly. Reading and signing out are never refused by it.
- Every try at a change counts toward that limit, even one that's refused for another reason. Everyone in one IPv6 /48 counts as one address.
