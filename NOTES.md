# Notes

## Open questions
There are none.

## Rules that always hold

### Who may see and do what
- A **visitor** can only sign in, create an account or become a guest.
- **Anyone who is signed in** can open a town, and is its host. With a town's link or code, they can see its name, its settings, who is in it, whether its last parade has started, and whether a festival is under way and would leave them a parade, and take a free seat unless the seats are locked. They see nothing else of it, not even who is sitting out. They're told of the twentieth parade even if it's a festival's, though they can then work out that the festival is in its last.
- A **player** has a seat. They see the town's parades and festivals, their own errands, the scores and who is sitting out. They can sit out or leave, and in a parade they can take their turn and skip someone whose time is up.
- The **host** is a player who can also start a parade, start or call off a festival, remove a player, lock the seats and close the town. They see no more than any other player.
- Nobody is in charge of the site as a whole.

### The route
- It starts at the western edge, marches its first block east by itself, and grows by one block east, north or south at a time.
- It never reuses a corner, and never runs along the town's boundary, nor touches its northern or southern side.
- It can always go on until it reaches the eastern edge, and it ends there.
- When it has ended, every house is on exactly one side.

### Turns
- Only the current player can extend the parade, and then the turn passes to the next.
- A legal move by the current player is accepted. The block goes the way that they asked, and the turn is recorded as that.
- Nobody loses their turn before their time is up, and then only someone else in that parade can skip it. A watcher can't, and nobody ever moves for them.
- A block is never taken back, and a parade that has ended never changes.
- Only the host can start a parade, and a town has one under way at a time.
- A parade starts with its town's grid and pace, and with just those who have seats and aren't sitting out. Turns follow the seats, and the first turn moves one seat on with each parade. If whoever had it has left, it goes to the next of that parade's players who hasn't, or to the first seat if they all have. It then passes along the seats, over anyone who is sitting out. A festival's later parades have their own players and order, below.
- Nobody goes first twice running.

### Festivals
- Only the host starts one, when no parade or festival is under way. It has one, two or three rounds, each with a parade for every player, and has to fit in the town's 20 parades.
- Its players are those who are seated and not sitting out when it starts, at least two, and its first parade begins at once. The host starts each later one, and no other parade comes in between.
- Nobody who was sitting out when it started, or sat down after that, is dealt in. They watch until it's over.
- Its first parade has the usual order of play. The first turn then moves one place along that order with each parade, passing over anyone who has withdrawn. A skipped first turn counts.
- It finishes once no parade is under way and every remaining player has gone first once per round. They were then in all its parades, and went first no more often than that.
- A player who leaves or is removed between its parades has withdrawn, even if they sit down again, and the parades that they had yet to lead are dropped.
- It's called off if fewer than two players remain, even if it would have finished, or by the host between parades. It then has no champion.
- Nobody withdraws from it, and no withdrawal calls it off, unless whoever pressed "Leave" or "Remove" was told so and agreed, however out of date their page or late their request. An answer holds only for the festival that it was about.
- Its table counts only its finished parades. It goes by points, then parades won or shared, then points in the latest parade, the one before, and so on. Players still level share their place.
- A parade that a withdrawn player won isn't anyone else's win, so the table's wins are the same as the standings'.
- Whoever is top at the finish is champion, if they have a point. A champion never withdrew, and no remaining player outranks them.
- Once it's over, its result never changes. It lasts as long as its town, and goes with it.
- It gives away nothing about anyone's errands before their parade ends.

### Errands
- Everyone in a parade is dealt three errands, each naming two different houses. Hands are dealt as it starts, and to nobody else.
- Nobody can learn another player's errands until the parade ends. Then every player sees them all.
- Errands never change once they're dealt.
- A player scores a point for each errand that came true, and for nothing else. Players who tie share the win, and nobody wins without a point.

### Seats
- Nobody is given a seat by someone else, and nobody has two.
- Seats stay in the order that people sat down.
- Nobody gains a seat while the town is locked. It starts unlocked, and its host, and nobody else, can lock or unlock it at any time.
- Only a player or their host can give up that player's seat.
- Nobody who is in a parade can leave or be removed until it ends.
- Nobody can open a town while hosting ten. Those who already host more keep them.
- Only the host can change a town's name, grid or pace, though the page has no way to yet.
- Only the host can close a town, even mid-parade, and its parades, festivals, hands and scores go with it, with no errand revealed. An idle town is the one exception.

### Sitting out
- Only a player decides whether they sit out. Any player can, or can be dealt in again, at any time, even while the seats are locked.
- They're left out of the parades that start meanwhile, except those of a festival that they're already in. They play the rest of that festival, their page says so, and they're left out once it's over.
- It never costs anyone their seat, its place in the order, their powers as host or the points they've scored. It never changes a parade that has started, or withdraws anyone from a festival.
- The choice survives a restart, and is forgotten when the seat is given up. Nobody is sitting out in a town that an earlier release saved.

### Idle towns and guests
- A town is deleted, as if closed, 90 days after its latest parade start or marched block, even mid-parade. One that never had a parade goes 14 days after it was opened. Looking, sitting down, sitting out and skipping don't postpone that.
- A guest who has had no seat anywhere for 30 days is removed. Their name stays in any remaining parades and standings. Accounts are never removed.
- For towns and guests that an earlier release saved, these times count from when this one first runs.
- No town or guest is removed before its time, except by the town's host closing it, and deleting an idle town reveals no errand.

### Names
- No new seat or rename makes two seated players' names match. Two names match if they're equal once spaces at either end and the case of A to Z are ignored. That means all of Unicode's spaces, such as a no-break space.
- A refused name is never said to be taken in a town where it's free.
- A new name holds no control character, and none of U+2028 to U+202E or U+2066 to U+2069. Nor is it only blanks, counting U+115F, U+1160, U+2800, U+3164, U+FE0F and U+FFA0. A name that's already saved stays usable.

### Mail
- No address can have more codes to join mailed than its allowance, which README.md gives. A request counts the same whether or not its email address has an account.
- Running out doesn't stop anyone from entering a code that they already have, signing in, recovering a password or playing as a guest.

## Other rules
- Someone whose name matches a player's is refused a seat, and can change it on the invitation. That changes it in all their towns.
- A name that's taken is refused with the town where it is, as in "Someone in Ambridge already has this name.", for a seat and a rename alike. If it's taken in several of their towns, just one is named.
- A newcomer may take the name of someone who has left. The standings then have two lines with that name.
- Guests and accounts share an address's 60 sign-ups, and a try with a wrong code counts too. Asking for a code doesn't.
- A request for a code counts toward its own allowance even if nothing is mailed, as for a mistyped email address. A visitor who is refused one is told to try later, and is offered the field for a code that they already have.
- Players whose names already matched keep their seats and their names, and can still change a name's case or spaces.
- A hand names six different houses, and has at least one errand of each kind. An errand's houses are at most three steps apart.
- No errand is decided before the first turn, and some route makes all three of a hand come true. Different players' errands may agree or clash.
- A hand's errands are decided in three different columns, at least one of them among the last two.
- A short parade can end before everyone has had a turn. In a city it can't.
- A town seats up to six, and one person can be in up to 50 towns.
- In its last seven days, a town's page warns its players how long is left, and that playing keeps it. Once its twentieth parade has ended nothing can, so it tells them to open a new town.
- The host can't leave, and nobody takes their place. If they never return, the others can finish the parade, and then open a new town.
- Closing a town deletes it for everyone.
- Removing a player frees their seat, and isn't a ban: the link still works for them, unless the seats are locked.
- While the seats are locked, the invitation says so in place of its button. Players see that they're locked, and play and leave as before.
- A single parade or a festival needs two players who aren't sitting out, and a town holds up to 20 parades.
- Everyone seated sees "Sitting out" by a name in the list of players. That player's own page says what it means for them, and promises them no later parade. Their seat still counts toward the six.
- Someone who joins during a single parade watches it, and is dealt into the next. Once the twentieth has started, the invitation and a watcher's page say that it's the town's last, and people may still sit down to watch it and read the scores.
- During a festival, the invitation and a watcher's page say that a newcomer watches until it's over. They promise a later parade only if the festival, as it now stands, leaves the town one.
- A festival that wouldn't fit is refused with the number of parades that are left. The host is asked before one is called off.
- "Leave" and "Remove" ask first just when the player would withdraw from a festival. The question says that they couldn't be champion, and whether the festival would be called off. If the seat would cost more than that by the time the request arrives, nothing changes and they're told why, and their next press asks afresh. If it would cost the same or less, it goes ahead.
- Everyone seated sees which of a festival's parades it has reached, and between parades who goes first next. Its finish names the champions and any tie-break that decided it, and stays on the page until the next parade starts. If several are level on points, the tie-break named is the one that puts the champions ahead of the player who is next in the table.
- Each of a festival's parades ends with its table, below the parade's result and map, and the scores keep every festival's. Looking back at one of its parades shows the table as it is now.
- After a shared place the next is left out, as in 1, 1, 3. Those who withdrew are at the foot, marked "Withdrew", with their points and no place.
- A turn's time is a minute or a day, as the host chose. After that, the player can still move until someone skips them.
- Turns can be skipped any number of times, but the order of play shows only the latest 200.
- Standings go by points, and then by wins, and count a festival's parades like any others. They also count titles, which don't affect their order. Someone who has left keeps their line.
- A removed guest's name is deleted within 30 days of the last parade that shows it.
- A guest can do all that an account can, but only from one browser. They can't sign in again or become an account, so they're asked before they're signed out.
- Errands that a player has hidden are shown again if the page is reloaded.
- "How to play" opens at its heading on any screen, with "Got it" always in sight.
- The keys N, E and S steer while the parade is on the screen, even with the focus in the top bar, but never while a dialog is open. A key that's held counts once.
