# Notes

## Open questions
Each has an answer for now.

- **Which spaces are ignored at the ends of a name?** All of Unicode's, so "Bo" matches "Bo" with a no-break space after it.
- **May a newcomer take the name of someone who has left?** Yes, since only seated players' names are compared. The standings then have two lines with that name.
- **Do guests and accounts share an address's 60 sign-ups?** Yes, and a try with a wrong code counts too. Asking for a code doesn't.

## Rules that always hold

### Who may see and do what
- A **visitor** can only sign in, create an account or become a guest.
- **Anyone who is signed in** can open a town, and is its host. With a town's link or code, they can see its name, its settings, who is in it and whether its last parade has started, and take a free seat unless the seats are locked. They see nothing else of it.
- A **player** has a seat. They see the town's parades, their own errands and the scores. They can leave, and in a parade they can take their turn and skip someone whose time is up.
- The **host** is a player who can also start a parade, remove a player, lock the seats and close the town. They see no more than any other player.
- Nobody is in charge of the site as a whole.

### The route
- It starts at the western edge, marches its first block east by itself, and grows by one block east, north or south at a time.
- It never reuses a corner, and never runs along the town's boundary, nor touches its northern or southern side.
- It can always go on until it reaches the eastern edge, and it ends there.
- When it has ended, every house is on exactly one side.

### Turns
- Only the current player can extend the parade, and then the turn passes to the next.
- A legal move by the current player is accepted. The block goes the way that they asked, and the turn is recorded as that.
- Nobody loses their turn before their time is up, and then only someone else in that parade can skip it. A watcher can't, and nobody ever moves for them.
- A block is never taken back, and a parade that has ended never changes.
- Only the host can start a parade, and a town has one under way at a time.
- A parade starts with its town's grid and pace, and with just those who have seats. Turns follow the seats, and the first turn moves one seat on with each parade, so nobody has it twice running. If whoever had it has left, it goes to the next of that parade's players who hasn't.

### Errands
- Everyone in a parade is dealt three errands, each naming two different houses. Hands are dealt as it starts, and to nobody else.
- Nobody can learn another player's errands until the parade ends. Then every player sees them all.
- Errands never change once they're dealt.
- A player scores a point for each errand that came true, and for nothing else. Players who tie share the win, and nobody wins without a point.

### Seats
- Nobody is given a seat by someone else, and nobody has two.
- Seats stay in the order that people sat down.
- Nobody gains a seat while the town is locked. It starts unlocked, and its host, and nobody else, can lock or unlock it at any time.
- Only a player or their host can give up that player's seat.
- Nobody who is in a parade can leave or be removed until it ends.
- Nobody can open a town while hosting ten. Those who already host more keep them.
- Only the host can change a town's name, grid or pace, though the page has no way to yet.
- Only the host can close a town, even mid-parade, and its parades, hands and scores go with it, with no errand revealed. An idle town is the one exception.

### Idle towns and guests
- A town is deleted, as if closed, 90 days after its latest parade start or marched block, even mid-parade. One that never had a parade goes 14 days after it was opened. Looking, sitting down and skipping don't postpone that.
- A guest who has had no seat anywhere for 30 days is removed. Their name stays in any remaining parades and standings. Accounts are never removed.
- For towns and guests that an earlier release saved, these times count from when this one first runs.
- No town or guest is removed before its time, except by the town's host closing it, and deleting an idle town reveals no errand.

### Names
- No new seat or rename makes two seated players' names match. Two names match if they're equal once spaces at either end and the case of A to Z are ignored.
- A new name holds no control character, and none of U+2028 to U+202E or U+2066 to U+2069. Nor is it only blanks, counting U+115F, U+1160, U+2800, U+3164, U+FE0F and U+FFA0. A name that's already saved stays usable.

## Other rules
- Someone whose name matches a player's is refused a seat, and can change it on the invitation. That changes it in all their towns.
- Players whose names already matched keep their seats and their names, and can still change a name's case or spaces.
- A hand names six different houses, and has at least one errand of each kind. An errand's houses are at most three steps apart.
- No errand is decided before the first turn, and some route makes all three of a hand come true. Different players' errands may agree or clash.
- A hand's errands are decided in three different columns, at least one of them among the last two.
- A short parade can end before everyone has had a turn. In a city it can't.
- A town seats up to six, and one person can be in up to 50 towns.
- In its last seven days, a town's page warns its players how long is left, and that playing keeps it. Once its twentieth parade has ended nothing can, so it tells them to open a new town.
- The host can't leave, and nobody takes their place. If they never return, the others can finish the parade, and then open a new town.
- Closing a town deletes it for everyone.
- Removing a player frees their seat, and isn't a ban: the link still works for them, unless the seats are locked.
- While the seats are locked, the invitation says so in place of its button. Players see that they're locked, and play and leave as before.
- A parade needs two players, and a town holds up to 20 parades.
- Someone who joins during a parade watches it, and is dealt into the next. Once the twentieth has started, the invitation and a watcher's page say that it's the town's last, and people may still sit down to watch it and read the scores.
- A turn's time is a minute or a day, as the host chose. After that, the player can still move until someone skips them.
- Turns can be skipped any number of times, but the order of play shows only the latest 200.
- Standings go by points, and then by wins. Someone who has left keeps their line.
- A removed guest's name is deleted within 30 days of the last parade that shows it.
- A guest can do all that an account can, but only from one browser. They can't sign in again or become an account, so they're asked before they're signed out.
- Errands that a player has hidden are shown again if the page is reloaded.
- The keys N, E and S steer while the parade is on the screen, even with the focus in the top bar, but never while a dialog is open. A key that's held counts once.
