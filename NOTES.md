# Notes

## Open questions
There are none.

## Rules that always hold

### Who may see and do what
- A **visitor** can only sign in, create an account or become a guest.
- **Anyone who is signed in** can open a town, and is its host. With a town's link or code, they can take a free seat, and see its name, its settings, who is in it, whether its twentieth parade has started, and whether a festival is under way and would leave them a parade. They see nothing else of it, though those last facts can show that a festival is in its final parade.
- A **player** has a seat. They see the town's parades and festivals, their own errands, the scores and who is sitting out.
- The **host** is a player, and sees no more than any other. Only they can start a parade, start or call off a festival, remove a player, lock or unlock the seats, close the town, or change its name, grid or pace, though the page has no way to change those yet.
- Nobody is in charge of the site as a whole.

### Names
- No new seat or rename makes two seated players' names match. Two names match if they're equal once the case of A to Z, and any of Unicode's spaces at either end, are ignored. Players whose saved names already match keep their seats and names, and can still change a name's case or spaces.
- A name that's taken is refused with a town where it really is, as in "Someone in Ambridge already has this name." If there are several, just one is named.
- A new name holds no control character, and none of U+2028 to U+202E or U+2066 to U+2069. Nor is it only blanks, counting U+115F, U+1160, U+2800, U+3164, U+FE0F and U+FFA0. A name that's already saved stays usable.

### Towns and seats
- Nobody is given a seat by someone else, nobody has two, and seats stay in the order that people sat down.
- A town starts unlocked, and its host can lock or unlock it at any time. While it's locked, nobody gains a seat and the invitation says so in place of its button. Its players see that it's locked, and can still play, sit out and leave.
- Only a player or their host can give up that player's seat, and not while they're in a parade that's under way.
- Nobody can open a town while hosting ten. Those who already host more keep them.
- The host can close a town at any time, even mid-parade. It's deleted for everyone, with its parades, festivals, hands and scores, and no errand is revealed.

### Sitting out
- Only a player decides whether they sit out, and they can choose either way at any time. The choice survives a restart, and is forgotten when the seat is given up. Nobody is sitting out in a town that was saved before there was that choice.
- They're left out of the parades that start meanwhile, except the rest of a festival that they're already in.
- It never costs anyone their seat, its place in the order, their powers as host or the points they've scored. It never changes a parade that has started, or withdraws anyone from a festival.

### Starting a parade
- A town has one parade under way at a time, with the town's grid and pace.
- A single parade, or a festival's first, has just those who have seats and aren't sitting out, and needs two of them.
- Its turns follow the seats, and the first turn moves one seat on with each parade. If whoever had it has no seat now, it goes to the next of that parade's players who has one, or to the first seat if none has. It then passes along the seats, over anyone who is sitting out.
- Nobody goes first twice running, in a festival or out of one.

### The route and the turns
- The route starts at the western edge, and marches its first block east by itself. It can always go on until it reaches the eastern edge, and it ends there.
- It never reuses a corner, runs along the town's boundary, or touches its northern or southern side. So when it has ended, every house is on exactly one side.
- Only the current player can extend it, by one block east, north or south, and then the turn passes to the next. Their legal move is accepted, goes the way that they asked, and is recorded as that.
- Nobody loses their turn before their time is up. They can then still move until they're skipped, which only someone else in that parade can do. Nobody ever moves for them.
- A block is never taken back, and a parade that has ended never changes.

### Errands
- Everyone in a parade, and nobody else, is dealt three errands as it starts, and those never change.
- Nobody can learn another player's errands until the parade ends, not even from a festival's table. Then every player sees them all.
- A player scores a point for each errand that came true, and for nothing else. Players who tie share the win, and nobody wins without a point.

### Festivals
- A festival starts only when no parade or festival is under way, and its first parade begins at once. It has one, two or three rounds, each with a parade for every player, and has to fit in the town's 20 parades.
- Its players are those in its first parade. Anyone else, whether they were sitting out or sat down later, watches until it's over.
- The host starts each later parade, and no other comes in between. The first turn moves one place along the first parade's order each time, passing over anyone who has withdrawn. A skipped first turn counts.
- It finishes once no parade is under way and every remaining player has gone first once per round. They were then in all its parades, and went first no more often than that.
- A player who leaves or is removed between its parades has withdrawn, even if they sit down again, and the parades that they had yet to lead are dropped.
- It's called off if fewer than two players remain, even if it would have finished, or by the host between parades. It then has no champion.
- Nobody withdraws, and no withdrawal calls it off, unless whoever pressed "Leave" or "Remove" agreed to that for this festival, however out of date their page or late their request. Those buttons ask first just when the player would withdraw, and say that they couldn't be champion and whether it would be called off. If the seat costs more by the time the request arrives, nothing changes, they're told why, and their next press asks afresh. Otherwise it goes ahead.
- Its table counts only its finished parades. It goes by points, then parades won or shared, then points in the latest parade, the one before, and so on. A parade that a withdrawn player won isn't anyone else's win.
- Whoever is top at the finish is champion, if they have a point. A champion never withdrew, and no remaining player outranks them.
- Once it's over, its result never changes, and it lasts as long as its town.

### Idle towns and guests
- No town or guest is removed before the time that README.md gives, unless the town's host closes it. For those that an earlier release saved with no time, it counts from the first start that gives them one.
- An idle town goes as if it were closed, even mid-parade. Looking, sitting down, sitting out and skipping don't postpone that.
- A removed guest's name stays in any remaining parades and standings, and is deleted within 30 days of the last of those.

### Mail
- No address can have more codes to join mailed than the allowance in README.md. Every request counts, even if its email address has an account or is mistyped.
- Running out doesn't stop anyone from signing in, recovering a password, playing as a guest or entering a code that they already have. They're told to try later, and are offered the field for a code.

## Other rules

### Guests and names
- A guest can do all that an account can, but only from one browser. They can't sign in again or become an account, so they're asked before they're signed out.
- A guest who signs out keeps their seat and name until the host removes them.
- Guests and accounts share an address's sign-ups, and a try with a wrong code counts too. Asking for a code doesn't.
- Someone who is refused a seat for their name can change it on the invitation, which changes it in all their towns.
- A name entered on an invitation is saved even if the seat is refused.
- A newcomer may take the name of someone who has left. The standings then have two lines with that name.
- Someone who has left can still change their name in the scores.

### Coming and going
- The host can't leave, and nobody takes their place. If they never return, the others can finish the parade, and then open a new town.
- If all the marchers walk away, a host who sits out can do nothing but close the town.
- Removing a player isn't a ban, and the link still works for them.
- Leaving and sitting down again can pass over the next player's first turn.
- A newcomer watches until the parade or festival that's under way is over. The invitation and their page say so, and promise them a later parade only if the town, as things stand, will have one left. Once the twentieth has started, both say that it's the town's last, and people may still sit down to watch it and read the scores.
- Everyone seated sees "Sitting out" by a name in the list of players, and that seat still counts toward the six. The player's own page says what they're still in, and promises them no later parade.
- In a town's last seven days, its players are told how long is left, and that playing keeps it. Once its twentieth parade has ended nothing can, so they're told to open a new town.
- Only a town's own page warns of its deletion.

### Hands and turns
- A hand names six different houses, and has at least one errand of each kind. An errand's houses are at most three steps apart.
- No errand is decided before the first turn, and some route makes all three of a hand come true. Different players' errands may agree or clash.
- A hand's errands are decided in three different columns, at least one of them among the last two.
- A short parade can end before everyone has had a turn. In a city it can't.
- A turn's time is a minute or a day, as the host chose. Turns can be skipped any number of times, but the order of play shows only the latest 200.
- Errands that a player has hidden are shown again if the page is reloaded.
- The keys N, E and S steer while the parade is on the screen, even with the focus in the top bar, but never while a dialog is open. A key that's held counts once.
- "How to play" opens at its heading on any screen, with "Got it" always in sight.

### Festivals and scores
- A festival that wouldn't fit is refused with the number of parades that are left. The host is asked before one is called off.
- Everyone seated sees which of a festival's parades it has reached, and between parades who goes first next. Its finish names the champions, and stays on the page until the next parade starts. If several were level on points, it names the tie-break that puts the champions ahead of the player who is next in the table.
- Each of a festival's parades ends with its table, below the parade's result and map, and the scores keep every festival's. Looking back at one of its parades shows the table as it is now.
- Players who are still level after every tie-break share their place, and the next is left out, as in 1, 1, 3. Those who withdrew are at the foot, marked "Withdrew", with their points and no place.
- Standings go by points, and then by wins, and count a festival's parades like any others. They also count titles, which don't affect their order. Someone who has left keeps their line.
