# Reviews

## 2027-01-08, of bc661e0

Two bugs, both in the question that "Leave" and "Remove" ask during a festival. I found none in the route, the scores or the secrecy of errands.

### Bugs
**1. The question doesn't say that the festival would be called off, if someone else leaves while it's open.**
- Input: Ann, Bo and Cy end the first parade of a one-round festival. Bo presses "Leave" under Players. While he reads the question, Cy leaves. A few seconds later Bo presses "Leave and withdraw". It's the same if Ann presses "Remove" by Bo, Cy leaves, and she presses "Remove them".
- Right answer: he's told that the festival would be called off before he can agree to it. NOTES.md says that the question says "whether the festival would be called off", and that can't be undone.
- What it did: the list behind the question dropped Cy, but the question still read only "You'd withdraw from the festival for good, and couldn't be champion." The festival was then called off, with no champion. Seen in Chromium, and in a scene.

**2. One click on "Leave" still withdraws a player with no question, if their page has missed the festival's start.**
- Input: Ann, Bo, Cy, Di and Ed sit in a new village, and Ed's tab goes offline. Ann starts a one-round festival, and its first parade goes east four times, so it ends before Ed's turn. Ed presses "Leave", and his connection returns two seconds later.
- Right answer: he's asked first, or refused. NOTES.md says that "Leave" asks first "when the player would withdraw from a festival", and neither it nor README.md makes an exception.
- What it did: his page said that it couldn't be brought up to date, but asked nothing, and he had withdrawn for good. Seen in Chromium, and with three players in a scene.

### For the owner to decide
I tried each of these. They look deliberate, or the rules allow them, but they could hurt a player.
- **Sitting out doesn't get anyone out of a festival.** Bo sits out after its first parade, and is dealt into the second, and goes first. The ticket leaves him out. This is the open question in NOTES.md.
- **A host who sits out can be left with a parade that nobody can end.** If Bo and Cy both walk away from it, Ann can't skip them, remove them or start another. She can only close the town, and lose its scores. In its last week her page still tells her to "start a parade or march a block".
- **A host can make themself champion.** With one parade to go, Cy had 6 points, Ann 4 and Bo 3. Ann removed Cy, who was due to go first, and was champion at once. The question on "Remove" doesn't say when it would finish the festival.
- **A guest who signs out keeps their seat,** though they're told that they'll lose it. They're dealt into later parades until the host removes them, and if they come back as a new guest, their own name is refused. If they were the host, nobody can start a parade in that town or close it.
- **Names can still be invisible, or look just like a player's.** A name that's only U+200E or U+00AD is accepted, and "Bo" followed by U+200B can sit beside Bo. A town's name can hold a line break, U+0000 or U+202E.
- **Someone who has left can still change their name in a town's scores,** even once it's locked. Bo left and renamed himself Ann, and the standings had two Anns.
- **Leaving and sitting down again can pass over the next player's first turn.** After the parades Ann, Bo, Cy and then Bo, Cy, Ann, Bo leaves and comes back. The next is Ann, Cy, Bo. NOTES.md can be read as giving it to Cy, since Bo "has left".

### What I tried, and found right
- About 34,000 random calls to the built server by up to seven people, with repeats and 70 kills, checked against a separate model of NOTES.md that finds the two halves by flood fill. They made 958 parades and 251 festivals, in all three grids. Every acceptance, order of play, hidden hand, score, place, tie-break, title and outsider's view agreed.
- Calls that race for the last seat, a start, a move and the tenth town. Also a visitor, the 50-town limit, extreme numbers and odd addresses.
- The data of a release from before festivals (f78abfa), saved mid-parade with matching names. It opened unchanged and played on. With its log cut in half, the server starts without the later changes, and the store logs that it found a torn line.
- In Chromium: double clicks, the keys after a reload and behind a dialog, hidden errands, and an 18-parade festival of six on a phone. A name of 30 Ws makes that page scroll sideways a little.
- In scenes: lost, late and repeated requests to sit out, remove a player and open a town, and a session that ends mid-parade.
