# Fresh Horse, Honest

This is a racing and bluffing game for two to six friends, who each play in a browser. You carry the mail along a trail, and galloping tires your horse, whose strength only you can see. At a relay post you can leave it with a boast, true or not, and take a horse that's waiting there. The first rider to the end wins.

A race can run at a minute a turn or at a day a turn, and the host can hire computer riders to fill the saddles. The page's "How to play" teaches the game, and NOTES.md has the rules in full.

## Your first race
You need Stet, and Node 22.15 or later. Start the server from this folder:

    stet run --watch

1. Open http://127.0.0.1:8081 and press "Create an account". Fill in the form with any email address, and press "Join". The server prints a code in place of mailing it. Enter that, and press "Join" again.
2. Press "Host a race", and then "Open the race" to accept the trail as it is.
3. Press "Hire a rider", choose "Honest Abe", and press "Start the race". You have a minute for each turn.
4. Press "Gallop 3" in your first turn, and "Gallop 2" in your second. That costs 9 strength, and brings you to the post at Dry Gulch.
5. In your third turn, press "Take" beside a waiting horse. If Abe left it there, choose "Take their word" or "Call the bluff". Move the slider to boast about your own horse, and press "Swap for good". Only now do you see what you've taken.
6. Ride on to the finish, where the page lists every boast and what came of it.

To race friends, put the game online as below, and send them the link from "Copy link" before you start.

## What's proved
The prover shows that the following hold for every input, given that Stet's store does what it says. The proofs are about calls that return, so they don't rule out a panic or say how long a call takes. They don't vouch for rows that another release saved.

- **Moves follow the rules.** A ride, a swap or a verdict is accepted just when it's legal, it's your turn and your screen showed that turn. The move that's saved is the one that you sent. An exhausted horse can always walk, and a swap is final and never gives a horse two riders. The first rider to the finish wins, and nothing moves after that.
- **Strength adds up.** It's dealt within the ranges that players are told, and then changes by just what was ridden, rested or staked. A staked boast that's taken is settled once, by the table in NOTES.md.
- **Turns come in order.** Each round after the first goes from last place to first, and no turn is skipped. Unless you hand over the reins, you get the whole time limit, and all that anyone can do for you after it is to take you one space.
- **Strength is secret.** Only a race's riders are sent that race or its talk. The race that you're sent has your own horse's strength and your own stakes' outcomes, and nothing in it depends on anyone else's. What everyone sees of a person's swap, verdict or ride of one space is the same whatever the strengths are, so nobody can tell a walk from a gallop of one. A longer gallop shows only that the horse could pay for it, and a stake doesn't show you the other rider's strength.
- **The story is true.** It has every ride and swap as it happened, and is only ever added to. A boast stays as it was made, and only whoever takes its horse can judge it.
- **The list of boasts follows from the story.** Each boast has one row, with its maker, the next rider to take its horse, and their choice. How a stake came out, and who bluffed best, go by your own outcomes and never by a verdict. Which verdict a row has, and the page's part in making the list, are only tested.
- **Computer riders don't cheat.** They know only what a person in their saddle would, choose only legal moves, and give fair verdicts.
- **Only the host arranges a race.** Nobody else changes the trail or the stakes, removes a rider or starts it, and it's run as they chose. A person enters only by their own call, and once. Removing a person changes the invitation, and a new one has at least 12 characters. No host starts more than 100 races in 24 hours.
- **No account is given a name that's taken,** apart from "Admin" for an admin's own. Which names count as the same or as the game's own, and that a free one is accepted, are only tested.

Several of these depend on who held the reins at the time. That a handover is recorded at the right point in the story is only tested, and a slip there could show someone their stand-in's stakes, or put a boast under the wrong name.

`stet prove --list-claims` prints the claims in their exact words.

## What's only tested
Anything that isn't listed above should be taken as only tested. That includes:
- Everything that the page shows, such as the countdown, the tab's title and the name beside a boast.
- That the lots and the invitations are drawn fairly, and that the seats and horses drawn at the start say nothing of their strengths.
- That you need an invitation to join, and that strangers and admins can't see a race by any other route.
- That a new export in src/riding.stet or src/watching.stet doesn't peek at a horse. A test fails until someone has vouched for it.
- That the server does move when a deadline comes, how well the computer plays, and whose record it goes by.
- Who is offered which rematch, whose starts count against a host, the list of races and the standings.

A few rules aren't proved, but are checked on every change, and a change that breaks one isn't saved. No horse is in a race twice, a trail's posts are between its ends, and a race that has started has its strengths. Only its riders talk in a race, no account is given an invisible name, and only staff set someone else's name.

The tests include stale screens, simultaneous calls, lost replies and crashes. src/model.tests plays random races on the server and on a plain model, and compares what every rider is sent. It makes up for Stet's own request search, which never gets a swap or a verdict saved, and says so in each report.

## Limits
- Posts that are added on two devices can be said not to fit when they do, as with an unsaved post at space 7 and a saved one at 8. The editor then offers only to start the trail again.
- A rematch whose host has gone blocks any other, so the rest have to host a new race. Removing a rider from a rematch can split the rest, since those who haven't joined yet are no longer offered it.
- On a small phone, a second tap after "Take" or "Keep" can make a move for good, since "Swap for good" or "Gallop 1" may appear in the same place.
- A computer rider's moves can give a secret away. Their verdict is always fair, so it tells everyone how that stake came out.
- The best bluffer goes by the stakes that you were in. With three riders or more, or after a handover, riders can be shown different ones, and yours may not be the race's real best.
- The countdown can be off until the connection has been good, and the device's clock left alone, for 15 seconds. After that it's within two seconds. The deadline itself is always the server's.
- A name can pass for another by a look-alike letter, such as a Cyrillic "А". Older accounts keep their names, even if those are shared or invisible. Any visitor can find out whether a name is taken.
- Wrong tries at an invitation aren't limited. An older race keeps its code of eight characters, which is easier to guess, until its invitation is changed.
- Races are kept for good, in memory and on disk, which suits a circle of friends and not a large public site. Someone with many accounts could fill the store.
- Stet's pages are experimental, and this one has been tried only in Chromium.

## Working on it
The server is in src/, the page is in site/, and what both use is in share/. AGENTS.md says what to watch for when you change them.

    stet test           # checks the code and runs its tests
    stet prove          # proves its claims
    stet accept         # records the stored types, after they change
    slow/peeks.sh       # plants two leaks of a horse's strength, which the tests have to catch
    slow/in_chromium.py # after `stet build`, tries a wrong clock, and measures where letters are drawn

Of Stet's parts, the page uses the look, data_table, drafts, dialog, toasts, menus, relative_time, avatar and icons. It leaves out zoomable, since the map redraws to fit a phone, and sortable, since a post's place is a space on the map. It leaves out shortcuts, since one stray key would make a move that can't be undone. The stakes aren't a data_table, since each choice's terms go beside its button. The boasts are one, but with two-line rows in place of its tall cards.

## Putting it online
For a hosting service, run `stet release --verify --target x86_64-linux-gnu` and then `stet deploy docker`, which adds a Dockerfile and out/backup. Ship everything in out/, and give it these settings. `stet doc DEPLOY BACKUPS` has the rest.
- HOST=0.0.0.0 serves other machines, and PORT is 8080 by default. HOSTS lists the names that people call it by, separated by commas, such as notes.example.com or a router's nas.lan or nas.fritz.box. The server refuses any other, apart from an address or a local name such as localhost.
- STET_BEHIND_PROXY=https says that a proxy in front of it handles TLS. With no proxy, as on a local network, set it to `none`. Passwords and cookies then travel unencrypted.
- DATA is the folder that it saves in, which has to be on a disk that lasts. After the first start, set DATA_THERE=1, so that it won't start empty if that disk is missing. Back it up with `out/backup --from FOLDER --to NEW_FOLDER`, and never with cp.
- ADMIN_EMAIL and ADMIN_PASSWORD add an admin. Use an address that's yours, since its mail can reset the password. If no admin can sign in, a new address adds another.
- SMTP is the mail relay's HOST:PORT, and SMTP_LOGIN is user:password@HOST if it needs a login. MAIL_FROM is the sender's address, and SITE_URL is where a mail's links lead.
