# Where the Parade Goes

A route-drawing game for two to six friends, written in Stet. Each player is dealt three secret errands, to keep two houses together or cut them apart, and they take turns steering one parade across town. When it reaches the eastern edge, the two halves are colored, and each errand that came true scores a point. A town keeps standings over its parades.

    stet run --watch    # serves it at http://127.0.0.1:8081, and needs Node 22.15 or later
    stet test
    stet prove

It needs no settings. Open a town and send its link to your friends, who can play as guests with just a name. To try it alone, open the link in a private window too. An account needs a mailed code, which is printed instead if mail isn't set up.

NOTES.md has the rules in full, and the choices made where the brief is silent.

## What's proved
- A route only goes a block east, north or south, and never reuses a corner or runs along the boundary. It can always go east until it has ended.
- A route that has ended crosses each column once, and every house is north or south of that crossing.
- Only the current player can extend a parade, by one block. No block is taken back, a parade that has ended doesn't change, and nobody's turn is skipped before its time is up.
- Only the host starts a parade, and only once the one before has ended. Everyone in it is dealt three errands, which never change.
- Until a parade ends, another player's errands make no difference to what the server shows you of a town. Only one function can read a saved hand, and until then it gives it only to its owner.
- A hand's score is the number of its errands that came true. Matching that score to its player is only tested.
- Nobody is seated by someone else. Only you or your host can give up your seat, and only the host can close a town.

The rules about saved data are proved for every mutation, and are also checked on each one as it runs. The proofs trust Stet's store and its sign-in.

## What's only tested
- That the server accepts a fair call, such as a legal move, and the words with which it refuses the rest.
- Who may skip a turn, that nobody leaves mid-parade, that outsiders see no parades, and that every hand is revealed at the end.
- That a hand can be won, and that an errand is only called decided when no route could change it.
- Winners and standings.
- Stale screens, calls that race, lost replies, crashes and restarts.
- Accounts, guests and everything on the page.

## Where things are
- share/ has the game itself: the grid, the route and the errands. Start at share/route.stet.
- src/ is the server. state.stet and rules.stet have the saved data and its rules, and access.stet says who may see and do what.
- site/ is the page, which starts in site/src/app.stet.

The page uses Stet's look, data table, tabs, dialogs, toasts, shortcuts, avatars and icons. The map is plain SVG and leaves out extra/zoomable, since a player needs to see the whole town at once.

## Putting it online
Stet's pages are experimental, and `stet doc KNOWN.pages` lists their known bugs.

For a hosting service, run `stet release --verify --target x86_64-linux-gnu` and then `stet deploy docker`, which adds a Dockerfile and out/backup. Ship everything in out/, and give it these settings. `stet doc DEPLOY BACKUPS` has the rest.
- HOST=0.0.0.0 serves other machines, and PORT is 8080 by default. HOSTS lists the names that people call it by, separated by commas, such as notes.example.com or a router's nas.lan or nas.fritz.box. The server refuses any other, apart from an address or a local name such as localhost.
- STET_BEHIND_PROXY=https says that a proxy in front of it handles TLS. With no proxy, as on a local network, set it to `none`. Passwords and cookies then travel unencrypted.
- DATA is the folder that it saves in, which has to be on a disk that lasts. After the first start, set DATA_THERE=1, so that it won't start empty if that disk is missing. Back it up with `out/backup --from FOLDER --to NEW_FOLDER`, and never with cp.
- SMTP is the mail relay's HOST:PORT, and SMTP_LOGIN is user:password@HOST if it needs a login. MAIL_FROM is the sender's address, and SITE_URL is where a mail's links lead.
