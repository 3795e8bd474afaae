# Reviews

## 2027-01-08, of bc661e0

Two bugs, both in the question that "Leave" and "Remove" ask during a festival. I found none in the route, the scores or the secrecy of errands.

### Bugs
**1. The question doesn't say that the festival would be called off, if someone else leaves while it's open.**
- Input: Ann, Bo and Cy end the first parade of a one-round festival. Bo presses "Leave" under Players. While he reads the question, Cy leaves. A few seconds later Bo presses "Leave and withdraw". It's the same if Ann presses "Remove" by Bo, Cy leaves, and she presses "Remove them".
- Right answer: he's told that the festival would be called off before he can agree to it. NOTES.md says that the question says "whether the festival would be called off", and that can't be undone.
- What it did: the list behind the question dropped Cy, but the question still read only "You'd withdraw from the festival for good, and couldn't be champion." The festival was then called off, with no champion. Seen in Chromium, and in a scene.

**2. One click on "Leave" still withdraws a player with no question, if their page has missed the festival's start.**
- Input: Ann, Bo, Cy, Di and Ed sit in a new village, and Ed's tab goes offline. Ann starts a one-round festival, and its first parade goes east four times, so it ends before Ed's turn. Ed presses "Leave", and his connection returns two seconds later.
- Right answer: he's asked first, or refused. NOTES.md says that "Leave" asks first "when the player would withdraw from a festival", and neither it nor README.md makes an exception.
- What it did: his page said that it couldn't be brought up to date, but asked nothing, and he had withdrawn for good. Seen in Chromium, and with three players in a scene.

### For the owner to decide
I tried each of these. They look deliberate, or the rules allow them, but they could hurt a player.
- **Sitting out doesn't get anyone out of a festival.** Bo sits out after its first parade, and is dealt into the second, and goes first. The ticket leaves him out. This is the open question in NOTES.md.
- **A host who sits out can be left with a parade that nobody can end.** If Bo and Cy both walk away from it, Ann can't skip them, remove them or start another. She can only close the town, and lose its scores. In its last week her page still tells her to "start a parade or march a block".
- **A host can make themself champion.** With one parade to go, Cy had 6 points, Ann 4 and Bo 3. Ann removed Cy, who was due to go first, and was champion at once. The question on "Remove" doesn't say when it would finish the festival.
- **A guest who signs out keeps their seat,** though they're told that they'll lose it. They're dealt into later parades until the host removes them, and if they come back as a new guest, their own name is refused. If they were the host, nobody can start a parade in that town or close it.
- **Names can still be invisible, or look just like a player's.** A name that's only U+200E or U+00AD is accepted, and "Bo" followed by U+200B can sit beside Bo. A town's name can hold a line break, U+0000 or U+202E.
- **Someone who has left can still change their name in a town's scores,** even once it's locked. Bo left and renamed himself Ann, and the standings had two Anns.
- **Leaving and sitting down again can pass over the next player's first turn.** After the parades Ann, Bo, Cy and then Bo, Cy, Ann, Bo leaves and comes back. The next is Ann, Cy, Bo. NOTES.md can be read as giving it to Cy, since Bo "has left".

### What I tried, and found right
- About 34,000 random calls to the built server by up to seven people, with repeats and 70 kills, checked against a separate model of NOTES.md that finds the two halves by flood fill. They made 958 parades and 251 festivals, in all three grids. Every acceptance, order of play, hidden hand, score, place, tie-break, title and outsider's view agreed.
- Calls that race for the last seat, a start, a move and the tenth town. Also a visitor, the 50-town limit, extreme numbers and odd addresses.
- The data of a release from before festivals (f78abfa), saved mid-parade with matching names. It opened unchanged and played on. With its log cut in half, the server starts without the later changes, and the store logs that it found a torn line.
- In Chromium: double clicks, the keys after a reload and behind a dialog, hidden errands, and an 18-parade festival of six on a phone. A name of 30 Ws makes that page scroll sideways a little.
- In scenes: lost, late and repeated requests to sit out, remove a player and open a town, and a session that ends mid-parade.

## 2027-01-08, second review, of 6b3e06a

The code is as it was for the review above, so its two bugs are still open. I looked where it didn't: accounts and mail, deploys and outages, idle towns, and small screens. I found two small bugs in what the page shows, and no lost data, wrong score or leaked errand.

### Bugs
**1. On a short screen, "How to play" opens at its end, with the basic rules out of sight.**
- Input: sign in with a window of 375 by 553, as on a small phone, and press "How to play".
- Right answer: it opens at its heading and first rule. It's the only place on a town's page where a newcomer can read them.
- What it did: it opened scrolled down to "Got it". The heading and the first two rules were hidden, and it began partway through the third, followed by the festivals. The rest is there if they think to scroll up. At 844 by 390 all three rules were hidden, at 360 by 640 the first was, and at 1366 by 650 the first was cut. It's right at 390 by 800 and 1280 by 800. Seen in Chromium.

**2. An invitation says that a name is taken in its town, when nobody there has it.**
- Input: Bo plays with Cy in one town. He follows a link to another, which seats only Xi and a different Bo. He presses "Take a seat", is asked for another name, enters "Cy" and presses it again.
- Right answer: he's refused, as NOTES.md requires, and told that the name is taken in another of his towns.
- What it did: it said "Someone in that town already has this name.", just above a list of players that had only Xi and Bo. Those are the words that it had just used about this town, and nothing says which other one is meant. Seen in Chromium.

### For the owner to decide
I tried each of these. The rules allow them, but they could hurt someone.
- **A name that's refused on an invitation can still be saved everywhere.** In bug 2, Bo next enters "xi". He gets the same refusal and no seat, but is now "xi" in his first town and its scores.
- **A tab that was left at the welcome screen doesn't notice a sign-in to an account in another tab,** though it does notice a new guest. "Play as a guest" there says only "The server refused that." Nothing is lost.
- **Only a town's own page warns that it will be deleted.** With three days left, its host's "Your towns" said just "Parade over". Meanwhile Bo was told to "start a parade or march a block", and between parades he could do neither.
- **A visitor can have the server mail hundreds of strangers.** Asking for a code doesn't count toward the 60 sign-ups. From one IP address, 300 requests in a few seconds sent 300 mails, each to a different email address. Any one of those gets only five. It could harm the relay's reputation.
- **"Town code" refuses a pasted invitation link,** or a code with a hyphen or a no-break space, and says that the town "may have been closed".

### What I tried, and found right
- Accounts, in Chromium against the built server and a mail relay of my own: joining from an invitation, a wrong code, a weak password, a reload while waiting for the code, an address that has an account, and a forgotten password. Also refused and stalled mail among good mail, and a kill with mail waiting.
- Two people on one browser: signing out and going Back, and a session that ends behind an open dialog, followed by the same person or another. Neither saw the other's errands. A guest survived Back, a second tab and a frozen tab.
- Open tabs through a turn's real minute, a restart, a 100-second outage with a move pending, and the closing of their town.
- An upgrade from the release before sitting out (792b739), in mid-festival and with its tab left open. A second server on the same data, and DATA_THERE with no data, both refuse to start.
- The 60 sign-ups behind a proxy, with forged forwarding headers and within one IPv6 /48, and a game over plain HTTP on a local name.
- Six people in 50 cities of 20 longest parades each. A town or the list of towns came in under 10 ms, the server held 60 MB, and it restarted in 0.2 s.
- Names that are markup, emoji or right-to-left, odd addresses, standings of 41 lines, tables left open as a festival goes on, a screen 320 wide, and the dark theme. An outsider's page isn't woken when someone sits out.
- In a scene: a town that goes idle in mid-festival, with a withdrawn guest who comes due while the server is down. In the end no town, parade, hand, festival or name was left.

I couldn't try README.md's Docker image or out/backup, or the verifying step of `stet release --verify`, since this toolchain lacks the extra tools for them. The release itself passed.
