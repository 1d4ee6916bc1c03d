# Notes

## Open questions
The brief leaves these open. Each says what the app does until the owner decides otherwise.

- **What if there aren't exactly four friends?** A workshop holds four at most. Apprentices, whom the server plays, take the seats that are left, and the host may pick one as the caller.
- **When does the caller see an answer?** Once all three looms have answered that line. Until then, everyone sees only who has answered.
- **Does a knotter with a full row still answer?** Yes, or the others could tell that it's full.
- **What if someone stops answering?** There's no timer. The host can hand their seat to an apprentice, or call the round off.
- **What if it's the host who is gone?** Nobody can take their place unless they leave. The others have to open a new workshop.
- **What if a guest is gone without signing out?** They stay in their workshops until a host removes them, and if they were the host, nobody can. That's so if they clear their cookies, if their session expires after 400 idle days, or if they go round the page to sign in to an account. The server could sweep out guests with no session, but it can't tell cleared cookies from a quiet friend. Letting the others replace a silent host would cover them all.
- **How much may strangers store?** There's no total limit, and no rug or guest is removed for its age. A script at one address can add about 10 MB an hour, mostly as guests' workshops, and once memory is full nobody can play. Stopping that takes a cap on guests and rugs, or deleting idle workshops.

## Rules that must always hold

### Who may see what
- Only a workshop's members see its people, its invitation, its round and its rugs. Someone who has the invitation sees its name, its host's name and whether there's room.
- Every member hears every line of the song, and sees who has answered it.
- The caller sees all three patterns, and each loom as it stood after the last line that everyone answered. The caller never sees a knotter's hints while the round lasts.
- A knotter sees only their own loom and their own hints. They don't see their pattern, another loom, or anyone else's answer.
- A member with no seat sees no pattern, loom or hint. Being the host shows you nothing more.
- When a round is finished, the members see all of it. A round that's called off is never shown.

### Who may do what
- Anyone who is signed in can open a workshop, and is then its host.
- Nobody is put in a workshop by someone else. You join with its invitation, while there's room.
- Only the host starts a round, picks its caller, calls it off, removes someone else, or changes the invitation.
- A seat only ever passes to an apprentice, and only the host or the person in it can pass it.
- Only the caller sings, and only a loom's knotter answers for it.
- A workshop plays one round at a time, and nobody has two seats in it. While it's under way, whoever has a seat is a member.

### The game
- The three rows are all different, and all the same length.
- A knotter knows fewer than half of their row's knots, and every hint is true.
- There are too few lines to sing each row separately, but enough for a perfect rug.
- The next line waits until all three looms have answered, and there's no line after the last.
- A pattern, a line or an answer is never changed or taken back.
- Tying adds exactly the called knots, up to the row's end. Sitting out adds none.
- The score is the number of positions whose knot matches the pattern. An empty position scores nothing.
- Every finished round is kept as a rug, under its own number, and a rug never changes.

## Other rules
- A line is one to four knots of one of the rug's colors.
- A pattern is made of stretches of two to four knots, and neighboring stretches differ in color. No stretch has more than one hint.
- A round finishes when its last line has been answered, or sooner if all three rows are full.
- A line or an answer from a screen that's out of date is refused, and never counts for a later line.
- Rounds are numbered as they're started, so one that's called off leaves a gap among the rugs.
- An apprentice knows only what a person in that seat would.
- Someone who joins during a round listens until the next one.
- The seat of someone who leaves or is removed goes to an apprentice.
- Removing someone changes the invitation, so that they can't come back with the old one. Leaving doesn't, but the host can change it whenever there's room for someone to use it.
- If the host leaves, whoever has been there longest becomes the host. When the last person leaves, the workshop and its rugs are deleted.
- Anyone can play as a guest, with just a name. Only that browser remembers a guest, who can't sign back in or be turned into an account. A guest who signs out leaves their workshops, so the page asks them first, and won't sign in over them.
- A person can be in 20 workshops at once.
- A host can try to start 60 rounds at once, and then one every 30 seconds. Everyone at one network address shares 300 at once, and then one a second. Past that, they're told to try again in a minute.
