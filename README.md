# Where the Parade Goes

This is a route-drawing game that two to six friends play in their browsers. Each player is dealt three secret errands, to keep two houses together or cut them apart, and they take turns steering one parade across town. When it reaches the eastern edge, the two halves are colored, and each errand that came true scores a point.

A town keeps standings over its parades. It can also play a festival, which is a match in which everyone takes turns going first and the top player is champion. Anyone who needs a break can sit out and watch. NOTES.md has the rules in full.

## Your first parade
The game is written in Stet, and needs no settings. With Node 22.15 or later installed, start it from this folder:

    stet run --watch

You can play both sides yourself, at http://127.0.0.1:8081.

1. Enter the name Ann, and press "Play as a guest".
2. Enter the town name Ambridge, choose "Village, with 20 houses", and press "Open the town".
3. Press "Copy link", and open that link in a private window. Enter the name Bo there, press "Play as a guest", and then press "Take a seat".
4. As Ann, press "Start the parade". Each window now shows its own three errands, and the parade has marched its first block.
5. Take turns with the buttons above the map, or the keys N, E and S. Ann goes north, Bo east, Ann south, Bo south, Ann east, Bo east, Ann north and Bo east.

The parade has now taken this route, and both windows say "11 houses north" and "9 houses south".

    Bakery   Library   Florist   Barber     School
           +---------+
    Bank   | Clinic  | Forge     Gallery    Theater
    -------+         |                    +-------->
    Chapel   Mill    | Garage    Tailor   | Grocer
                     +--------------------+
    Vet      Museum    Post      Pizzeria   Jeweler

Errands are dealt at random, so your scores will vary. On this route, "Cut Mill and Garage apart" would score a point, and "Keep Clinic and Forge together" wouldn't.

A guest can only play from one browser. To play from several, create an account. That needs a mailed code, which the server prints instead if mail isn't set up.

## Limits
- A town seats up to six, and holds up to 20 parades.
- Nobody can open a town while hosting ten, or be in more than 50.
- One address gets 60 sign-ups at once, and 60 more each hour. A whole IPv6 /48 is one address, and a restart begins the count afresh.
- One address, counted in the same way, also gets 60 requests for a code to join at once, and 60 more each hour. Beyond that, no mail is sent.
- A town is deleted 90 days after its latest parade start or marched block, or 14 days after it was opened if it never had a parade. Its page warns its players for the last seven.
- A guest who has had no seat anywhere for 30 days is removed. Accounts never are.
- Two players in a town can't have names that differ only by spaces at either end or the case of A to Z. Other look-alikes are allowed, such as "Bo" with a Cyrillic о, or "Zoë" and "ZOË", and so are some invisible characters, such as a soft hyphen.

## What's proved
These are the main things that `stet prove --thorough` proves about the server, for every input.

- **The route is legal.** It never reuses a corner or runs along the boundary, and it can always go on to the eastern edge. Every house is then on exactly one side.
- **Turns are fair.** Only the host starts a parade, and nobody goes first twice running. Only the current player can extend it, and their legal move is accepted and goes the way that they asked. Only another of its players can skip them, once their time is up.
- **Hands are fair.** Everyone in a parade is dealt three errands, which never change, and some route makes all three come true.
- **Errands stay secret.** Until a parade ends, another player's errands make no difference to what you're sent of a town, or to the server's other replies and refusals. That leaves out opening a town and the calls about accounts, though only the code that shows a town can read a hand.
- **Scores are right.** At the end, everyone with a seat is sent every hand. Each scores a point for each errand that came true, and the winners are just those who have a point and whom nobody beat.
- **Festivals are fair.** In one that has finished, everyone who stayed was in all its parades and went first once per round. Its champions are the best of them, if they have a point, and its result never changes. Nobody withdraws from one, and no withdrawal calls it off, unless the request agreed to that.
- **Your seat is yours.** Nobody else can seat you or choose whether you sit out. While the town lasts, only you or your host can give up your seat, and not while you're marching. Nobody gains a seat while the town is locked, and no new seat or rename makes two players' names match.
- **Nothing is deleted early.** Only its host can close a town before its time. A guest is only removed if they have no seat, and never within 30 days of losing one. The app never removes an account.
- **Each mailed code to join is counted** against the address that asked for it.

The proofs end at the server's replies, and say nothing of the page, of how long a reply takes, or of what an earlier release saved. They trust Stet's store, its sign-in and its rate limits. Most of them don't rule out a panic, which would fail the call and save nothing. The rules on who may change what also cover any call that's added later, and are checked again on every change as the server runs. That a town has at most six seats, and nobody has two, is only checked in that way. Secrecy is proved call by call, so a new call needs a proof of its own.

## What's only tested
`stet test --thorough --scripts` runs the tests, many of which play the real server and page on a simulated network and clock.

- Everything on the page is only tested. That includes what a newcomer is promised, and that "Leave" and "Remove" send just what they asked about.
- Signing up and signing in are only tested, and so are calls that race, lost replies, crashes and restarts.
- The standings and the list of your towns are only tested. So is the rest of what's shown of a festival, such as its players' names, the places below first, the tie-break that's named and who goes first next.
- It's only tested that hands are hard to guess and spread along the route, and that the dealer never runs out of errands.
- Someone with no seat is proved to be sent no parades or festivals. That the rest of their reply gives nothing more away is only tested.
- That no request panics is only tested, on generated requests. Those can't repeat a mailed code, so they never set a forgotten password.
- Which names match, and which count as legible, is only tested.
- The limits of 50 towns and 60 sign-ups or codes are only tested, and so is that idle towns and guests really go once their time has come.

## Where things are
- share/ has the game itself: the grid, the route, the errands and the rules for names. Start at share/route.stet.
- src/ is the server. state.stet has the saved data and lists its rules, rules.stet checks them, access.stet says who may see and do what, and secrecy.stet proves that errands stay private.
- site/ is the page, which starts in site/src/app.stet. A town's screen is put together in town_screen.stet, and promises.stet says what a newcomer or a watcher is told.
- The tests are in the .tests files, and AGENTS.md lists the helpers that they share.

The page uses Stet's look, data table, tabs, dialogs, toasts, shortcuts, avatars and icons. The map is plain SVG and leaves out extra/zoomable, since a player needs to see the whole town at once.

## Putting it online
Stet's pages are experimental, and `stet doc KNOWN.pages` lists their known bugs.

If a release from before sitting out has saved data, back that up first, since it can't read what this one adds. If it's from before towns had times, the first start gives each town and guest their time, which takes more memory. If there isn't enough, the log says so, and the rest wait for a start that has more.

For a hosting service, run `stet release --verify --target x86_64-linux-gnu` and then `stet deploy docker`, which adds a Dockerfile and out/backup. Ship everything in out/, and give it these settings. `stet doc DEPLOY BACKUPS` has the rest.
- HOST=0.0.0.0 serves other machines, and PORT is 8080 by default. HOSTS lists the names that people call it by, separated by commas, such as notes.example.com or a router's nas.lan or nas.fritz.box. The server refuses any other, apart from an address or a local name such as localhost.
- STET_BEHIND_PROXY=https says that a proxy in front of it handles TLS. With no proxy, as on a local network, set it to `none`. Passwords and cookies then travel unencrypted.
- DATA is the folder that it saves in, which has to be on a disk that lasts. After the first start, set DATA_THERE=1, so that it won't start empty if that disk is missing. Back it up with `out/backup --from FOLDER --to NEW_FOLDER`, and never with cp.
- SMTP is the mail relay's HOST:PORT, and SMTP_LOGIN is user:password@HOST if it needs a login. MAIL_FROM is the sender's address, and SITE_URL is where a mail's links lead.
