# Fresh Horse, Honest

A racing and bluffing game for two to six riders, in a browser. The host lays out a trail and its relay posts, and sends friends a link. Only you see your horse's strength. At a post you can leave it with a boast, true or not, and take another, and whoever takes yours can call you honest or cry foul. Play at a minute a turn or a day a turn, and hire computer riders to fill the saddles. NOTES.md has the rules.

    stet run --watch    # serves it at http://127.0.0.1:8081
    stet test           # checks the code and runs its tests
    stet prove          # proves its claims
    stet accept         # records the stored types, after they change

It needs no settings, but does need Node 22.15 or later. Create an account with the code that the server prints in place of a mail, press "Host a race", and hire a rider to try it alone.

## What's proved
These hold for every input, given that Stet's store does what it says.

- **A ride** of one, two or three spaces costs one, three or six, and is refused only if the horse can't pay, it would pass the finish, or the race is over. An exhausted horse can always walk one space. The rider who reaches the finish is the winner. The only other horses that change are those that are waiting, which gain one when a round ends, up to 18 (src/game.stet).
- **A swap** works just when that horse is waiting at the rider's space, they haven't swapped this turn, and the race is on. It leaves their horse there with their boast, and never gives a horse two riders (src/game.stet).
- **The race screen's query shows you your own horse's strength,** and nothing in its reply depends on any other's. Whether a swap is accepted doesn't depend on any strength (src/secrecy.stet). The compiler checks that only four functions can read a strength at all (src/main.stet). Players can still guess from how a horse is ridden, and from what's said of it, which is the game.
- **No call or job** can take a swap back, take over someone's saddle, move anything once the race is won, or change a trail unless it's the host's call before the start. Nobody else plays your turn before its deadline (src/state.stet). Setting that deadline is only tested.

## What's checked on every change
A change that would break one of these isn't saved: no horse is in a race twice, a trail's posts are between its ends, each strength moves by just what was ridden or rested, and only a race's riders talk in it.

## What's only tested
The page, the deal, the hired riders, the clock, invitations, rematches, the standings, and that strangers and admins can't see a race by any route. The tests include stale screens, simultaneous calls, lost replies and crashes.

## Finding your way
- share/ has what both sides know, such as the costs and the open state of a race. src/ is the server, and src/access.stet says who may do what. site/ is the page, which starts in site/src/app.stet.
- Of Stet's parts, the page uses the look, data_table, dialog, toasts, menus, relative_time, avatar and icons. It leaves zoomable, since the map redraws with shorter rows on a phone, sortable, since a post's place is a space on the map and not a position in a list, and shortcuts, since one stray key would make a move that can't be undone.
- Staff can invite members and disable them. Admins also give roles, and can demote or disable each other.
- Races are kept for good, in memory and on disk, which suits a circle of friends and not a large public site.

## Putting it online
Stet's pages are experimental.

For a hosting service, run `stet release --verify --target x86_64-linux-gnu` and then `stet deploy docker`, which adds a Dockerfile and out/backup. Ship everything in out/, and give it these settings. `stet doc DEPLOY BACKUPS` has the rest.
- HOST=0.0.0.0 serves other machines, and PORT is 8080 by default. HOSTS lists the names that people call it by, separated by commas, such as notes.example.com or a router's nas.lan or nas.fritz.box. The server refuses any other, apart from an address or a local name such as localhost.
- STET_BEHIND_PROXY=https says that a proxy in front of it handles TLS. With no proxy, as on a local network, set it to `none`. Passwords and cookies then travel unencrypted.
- DATA is the folder that it saves in, which has to be on a disk that lasts. After the first start, set DATA_THERE=1, so that it won't start empty if that disk is missing. Back it up with `out/backup --from FOLDER --to NEW_FOLDER`, and never with cp.
- ADMIN_EMAIL and ADMIN_PASSWORD add an admin. Use an address that's yours, since its mail can reset the password. If no admin can sign in, a new address adds another.
- SMTP is the mail relay's HOST:PORT, and SMTP_LOGIN is user:password@HOST if it needs a login. MAIL_FROM is the sender's address, and SITE_URL is where a mail's links lead.
