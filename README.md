# Where the Parade Goes

A route-drawing game for two to six friends, written in Stet. Each player is dealt three secret errands, to keep two houses together or cut them apart, and they take turns steering one parade across town. When it reaches the eastern edge, the two halves are colored, and each errand that came true scores a point. A town keeps standings over its parades, and can play a festival: a match of one to three rounds, in which everyone goes first once per round and the top player is champion. Anyone who needs a break can sit out and watch, without giving up their seat.

    stet run --watch    # serves it at http://127.0.0.1:8081, and needs Node 22.15 or later
    stet test
    stet prove

It needs no settings. Open a town and send its link to your friends, who can play as guests with just a name. To try it alone, open the link in a private window too. An account needs a mailed code, which is printed instead if mail isn't set up.

Two players in a town can't have names that differ only by spaces at either end or the case of A to Z. Other look-alikes are allowed, such as "Bo" with a Cyrillic о, or "Zoë" and "ZOË", and so are some invisible characters, such as a soft hyphen.

NOTES.md has the rules in full, and the choices made where the brief is silent.

## Limits
- A town seats up to six, and holds up to 20 parades.
- Nobody can open a town while hosting ten, or be in more than 50.
- One address gets 60 sign-ups at once, and 60 more each hour. A whole IPv6 /48 is one address, and a restart begins the count afresh.
- One address, counted in the same way, also gets 60 requests for a code to join at once, and 60 more each hour. Beyond that, no mail is sent.
- A town is deleted 90 days after its latest parade start or marched block, or 14 days after it was opened if it never had a parade. Its page warns its players for the last seven.
- A guest who has had no seat anywhere for 30 days is removed. Accounts never are.

## What's proved
**The route**
- It only goes a block east, north or south, and never reuses a corner or runs along the boundary. It can always go east until it has ended.
- Once it has ended, it crosses each column once, and every house is north or south of that crossing.

**Starting a parade**
- Only the host starts one, and only once the one before has ended. A town never has two under way.
- It has the town's grid and pace.
- A single parade, or a festival's first, has just the players who aren't sitting out, and needs two. They play in seat order, and whoever went first last time goes last, if they're playing.
- Nobody goes first twice running, whoever has joined or left, in a festival or out of one.
- Everyone in it is dealt three errands, which never change. No hand is dealt at any other time, or to anyone else.
- A hand names six of the town's houses and has both kinds of errand, and some route makes all three come true. An errand's houses are at most three steps apart.

**Turns**
- Only the current player can extend a parade, by one block. No block is taken back, and a parade that has ended doesn't change.
- Their move isn't refused if it's legal and is for this turn. The block goes the way that they asked, and the turn is recorded as that.
- A turn can be skipped just when its time is up, by anyone else in that parade and nobody outside it. A skip adds no block.

**Secrets**
- Until a parade ends, another player's errands make no difference to what the server shows you of a town, including its festivals.
- Once a hand is dealt, only the code that shows a town can read it.
- Nobody's errands make a difference to the server's other replies and refusals, or to the names, towns, parades and festivals that it saves. This leaves out opening a town, and the calls about accounts, such as signing in.
- The dealer is given eight fresh random bytes for each hand. That it uses them well, so that hands are hard to guess, is only tested.
- Someone with no seat in a town is sent none of its parades or festivals, and an empty list of who is sitting out. That the rest of what they're sent gives nothing more away is only tested.

**The end**
- Everyone with a seat is then sent every hand, each with the name of the player who held it and its score.
- A score is the number of that hand's errands that came true. The winners are just those who have a point, and whom nobody beat. Before the end there are no scores or winners.

**Festivals**
- A festival has one to three rounds. The host can start one whenever no parade or festival is under way, two players aren't sitting out, and it fits in the town's 20 parades. It can't be started at any other time, or by anyone else.
- Only the host starts each later parade, and no other comes in between.
- Each later parade has just its remaining players, even any who have since chosen to sit out, with the first turn moved one place on. Nobody who was sitting out when it started, or sat down after that, is dealt in.
- A player who loses their seat while it has parades yet to start has withdrawn for good, and nobody else has.
- Leaving or being removed changes no festival but the one that the request agreed to withdraw from, and only calls that off if the request agreed to that too. That the page sends just what it asked about is only tested.
- It's called off if fewer than two remain. Otherwise only the host can call it off, and only between its parades.
- It's shown as finished just when it wasn't called off, its parades have ended, and everyone who remains has gone first exactly once per round. They were then in all its parades.
- Its table has a line for each of its players, which adds up their points and wins in its own parades that have ended.
- Its champions are the best of those who didn't withdraw, if they have a point. That goes by points, then wins, then points in the latest parade, the one before, and so on. There are none until it has finished.
- Once it's over, its players, parades and hands never change, so nor does its result.
- The rest of what's shown of a festival is only tested: the names in its table and of its champions, the places below first, the order of the lines, the tie-break that's named and the count of titles. So is whether it's shown as under way or called off, how many parades it has to come, and who goes first next.

**Towns and seats**
- Nobody is seated by someone else. While a town lasts, only you or your host can give up your seat, and not while you're marching. At any other time, anyone but the host can leave or be removed, if the request agrees to what that would cost them in a festival.
- Nobody gains a seat while the town is locked. A town starts unlocked, and its host, and nobody else, can lock or unlock it at any time.
- Seats stay in the order that people sat down, and a town is sent with its players in that order.
- Nobody opens a town while hosting ten.
- Only the host can change a town's name, grid or pace, or close it before its time. Its parades, festivals and hands are deleted with it.

**Sitting out**
- Anyone with a seat can sit out or be dealt in again, at any time. While they keep that seat, nobody else can change their choice.
- Choosing changes nothing else that's saved of the game: no seat, host, parade, hand or festival, and so no score.
- Someone who joins a town isn't sitting out, even if they were when they last had a seat there.
- Everyone with a seat is sent the list of who is sitting out.

**Idle towns and guests**
- Unless its host closes it, a town is kept for 14 days after it's opened, and for 90 after its latest parade start or marched block. Nothing else changes that date. A town that an earlier release saved without a date gets its full 14 or 90 days.
- Deleting an idle town reveals no errand.
- A guest is only removed if they have no seat, and never within 30 days of losing one. The app never removes an account.
- Nobody's name is deleted while they have a seat, or are in a parade that's still saved.
- That the towns and guests really go once their time has come is only tested.

**Players' names**
- No new seat or rename makes two seated players' names match.
- No sign-up or rename saves a name that has a control character or is only blanks.
- A name that's refused as taken is said to be so in a town where someone else has a matching one. That it's the town they're joining, or one of their own, is only tested.
- Which names match, and which characters count as control characters or blanks, is only tested.

**Codes to join**
- A call has at most one queued for mailing, and only after the caller's address has been charged for it. The size of the allowance, and that it refills, are only tested.

### Where the proofs stop
- They end at the server's replies, and say nothing of the page, or of how long a reply takes. They trust Stet's store, its sign-in and its rate limits.
- Apart from starting and extending a route, and moving a festival's order on, they don't rule out a panic, which would fail the call and save nothing.
- The rules on who may change what are proved for every call, even one that's added later. They say nothing of what an earlier release saved.
- That a reply doesn't depend on a hand is proved call by call, so a new call needs a proof of its own.

## What's checked as it runs
- Each named rule in `State.rules`, on every change, as well as being proved.
- That a town has at most six seats, that nobody has two, and that its host and anyone who is sitting out have one. A value that breaks those can't be made.
- That a town has at most one festival with parades to start.

## What's only tested
- That the dealer never runs out of errands, and that each errand could come true or be missed. These try every case in all three grids.
- That a house is only given a side partway when no route could change it, for every route in all three grids.
- That a hand is spread along the route, and that hands seldom repeat, on sampled seeds.
- That no reply, even from an export that's added later, tells a watcher, a stranger or a visitor what was dealt.
- That no generated request panics. Those can't repeat a mailed code, so they never set a forgotten password.
- Standings, the order in which parades are listed, and the list of your towns.
- That a town can be opened, joined and closed, the limits of 50 towns and 60 sign-ups, and the words of the other refusals.
- The warning in a town's last seven days, what a newcomer is told about its last parade, and that an earlier release's towns and guests are given their times, with nobody sitting out.
- Calls that race, lost replies, crashes and restarts.
- Accounts, guests and everything on the page, including how it draws the end, where its dialogs open on a small screen, and the question before someone withdraws from a festival.
- That a guest is warned before signing out. The compiler only checks that the page has just one way to sign out.

## Where things are
- share/ has the game itself: the grid, the route, the errands and the rules for names. Start at share/route.stet.
- src/ is the server. state.stet and rules.stet have the saved data and its rules, access.stet says who may see and do what, and secrecy.stet proves that errands stay private. order_of_play.stet says who is in a new parade, festival.stet has a festival's later orders, and festival_table.stet its ranking. idle_towns.stet and idle_guests.stet remove what nobody uses.
- site/ is the page, which starts in site/src/app.stet.

The page uses Stet's look, data table, tabs, dialogs, toasts, shortcuts, avatars and icons. The map is plain SVG and leaves out extra/zoomable, since a player needs to see the whole town at once.

## Putting it online
Stet's pages are experimental, and `stet doc KNOWN.pages` lists their known bugs.

If a release from before sitting out has saved data, back that up first, since it can't read what this one adds. If it's from before towns had times, the first start gives each town and guest their time, which takes more memory. If there isn't enough, the log says so, and the rest wait for a start that has more.

For a hosting service, run `stet release --verify --target x86_64-linux-gnu` and then `stet deploy docker`, which adds a Dockerfile and out/backup. Ship everything in out/, and give it these settings. `stet doc DEPLOY BACKUPS` has the rest.
- HOST=0.0.0.0 serves other machines, and PORT is 8080 by default. HOSTS lists the names that people call it by, separated by commas, such as notes.example.com or a router's nas.lan or nas.fritz.box. The server refuses any other, apart from an address or a local name such as localhost.
- STET_BEHIND_PROXY=https says that a proxy in front of it handles TLS. With no proxy, as on a local network, set it to `none`. Passwords and cookies then travel unencrypted.
- DATA is the folder that it saves in, which has to be on a disk that lasts. After the first start, set DATA_THERE=1, so that it won't start empty if that disk is missing. Back it up with `out/backup --from FOLDER --to NEW_FOLDER`, and never with cp.
- SMTP is the mail relay's HOST:PORT, and SMTP_LOGIN is user:password@HOST if it needs a login. MAIL_FROM is the sender's address, and SITE_URL is where a mail's links lead.
