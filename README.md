# Fresh Horse, Honest

A racing and bluffing game for two to six riders, in a browser. The host lays out a trail and its relay posts, and sends friends a link. Only you see your horse's strength. At a post you can leave it with a boast, true or not, and take another, and whoever takes yours can call you honest or cry foul. Unless the host makes boasts just talk, they first take your word or call your bluff, and strength rides on that. The finish lists every boast, and what came of it. Play at a minute a turn or a day a turn, and hire computer riders to fill the saddles. NOTES.md has the rules.

    stet run --watch    # serves it at http://127.0.0.1:8081
    stet test           # checks the code and runs its tests
    stet prove          # proves its claims
    stet accept         # records the stored types, after they change
    slow/peeks.sh       # plants two leaks of a horse's strength, which the tests have to catch
    slow/in_chromium.py # after `stet build`, tries a wrong clock, and measures where letters are drawn

It needs no settings, but does need Node 22.15 or later. Create an account with the code that the server prints in place of a mail, press "Host a race", and hire a rider to try it alone.

## What's proved
These hold for every input, given that Stet's store does what it says. Each is about a call that returns, so none rules out a panic or says how long a call takes.

Several of them depend on who held the reins at the time. That a handover works, and is recorded at the right point in the story, is only tested. A slip there could show someone their stand-in's stakes, or put a boast under the wrong name.

**The moves** (src/game.stet, src/riding.stet)
- **A ride** of one, two or three spaces costs one, three or six, and is refused only if the horse can't pay, it would pass the finish, or the race is over. An exhausted horse can always walk one space. The rider who reaches the finish is the winner. The only other horses that change are those that are waiting, which gain one when a round ends, up to 18.
- **A ride ends the turn.** The next rider may swap, and the chance to judge has gone. A new round goes from last place to first, and of two who are level, the one who rode later goes first.
- **A swap** works just when that horse is waiting at the rider's space, they haven't swapped this turn, the race is on, and it comes with a choice if and only if that horse has a staked boast. It leaves their horse there with their boast, and never gives a horse two riders.
- **A stake** is paid by the table in NOTES.md, going by what the horse was really left with, and changes no third horse. Taking someone's word costs nobody anything, and nor does a boaster lose by the exact truth.
- **A ride, a swap or a verdict that you send** is accepted just when it's legal, it's your turn, and your screen showed that turn. So the limit on starts never stops a running race. The pace, the horse, the boast, the choice or the verdict that's saved is the one that you sent.
- **A hired rider or a stand-in** chooses only legal moves, and judges a boast by what the horse had before any stake. They never cry foul on one that was within one, and see through any other unless the horse has rested to 18 and they can't tell. In a staked race, their own boast is the truth or two to five off it (src/computer.stet). How readily they call, and whose record they go by, is only tested.

**Gathering** (src/hosting.stet, src/rematch.stet)
- **Removing a person** leaves them out of the race and changes its invitation, even if they had just left.
- **Starting a race** works just when you're its host, it hasn't started, it has two riders or more, and fewer than 100 starts are counted against you in the last 24 hours. That only your own starts are counted, once each, is only tested.
- **Asking for a rematch** of your finished race is never refused, unless you're hosting 20, and takes you to a race that you're in. That this is the rematch, with the same trail and stakes, and that the others are offered it, is only tested. If you've already ridden that rematch, you're taken to its finish.

**The boasts at the finish** (share/recap.stet). The page works these out from the story and your own outcomes. That it passes those in, and puts the answer into the right words, is only tested.
- **Every boast in the story has one row,** oldest first, with its round, horse and number, and whoever held the reins when it was made. The row has the next rider to take that horse, if there was one, and their choice. Which verdict a row has is only tested.
- **How a stake came out** is taken from your own outcome of that swap, and never from a verdict. If you have none, the row doesn't say.
- **The best bluffers** are just those with the most rows where a lie was believed, in the order of their first boasts, and there are none if there's no such row. Verdicts don't come into it. Only the stakes that you were in are counted, so yours may not be the race's real best bluffer, and riders can be shown different ones.

**The secret** (src/secrecy.stet)
- **The race that your screen is sent has your own horse's strength,** and nothing in it depends on another horse's. Only those who entered a race are sent it, or its talk (src/watching.stet, src/talk.stet).
- **It has just your own stakes' outcomes,** from while you held the reins, and nothing else in it depends on any outcome.
- **A stake doesn't show you the other rider's strength.** What you see after a swap depends only on the horse that you then ride and, if you're the boaster, on whether you were honest. You can work out what the table gave the other rider, but aren't told whether it stopped at 0 or 18.
- **A person's swap, verdict, ride of one space or timeout** gets the same answer and looks the same to the others, whatever the strengths and the outcomes are. So nobody can tell a walk from a gallop of one space. A longer gallop shows only that the horse could pay for it, and no refusal depends on a horse that isn't yours.
- **A hired rider or a stand-in** knows only what a person in their saddle would, and the others are shown only the move that they chose (also src/turn_clock.stet). But that move can give a secret away. Their verdict is always fair, so it tells everyone whether the boast was honest, and so how its stake came out.
- **Only four functions can read the saved strengths and outcomes,** and only listed code can call those. No other file can try a ride or a swap, or compare a guess with the saved strengths. Lots are only drawn from a fresh secret. The compiler checks all this (src/main.stet).
- **Where that stops.** That the seats and horses drawn at the start say nothing of their strengths is only tested (src/lots.stet). A new export in src/riding.stet or src/watching.stet could peek by swapping on a copy of the store, so a test fails until someone has shown that it's safe and listed it (src/secrecy.tests). Players can still guess from how a horse is ridden, and from what's said of it, which is the game.

**Every call and job,** including any that's added later (src/state.stet, src/race_rules.stet). These are also checked on every change. They say nothing of rows that another release saved.
- **Names.** No account is given a name that's taken, apart from "Admin" for an admin's own. Which names count as the same, which ones the game keeps for itself (src/user_names.stet), and that a free name is accepted are only tested.
- **The trail.** Only the host changes it, and only before the start. Only the host starts the race, with everyone level, the trail's own finish, and each post's horses at that post. The finish and the stalls never move. The same goes for whether boasts are staked: only the host changes that, before the start, and the race is run as they chose.
- **Starts.** No host starts more than 100 races in 24 hours, by the server's clock.
- **Riders.** A race keeps its host. A person enters a race only by their own call, and once, and only the host removes another, hires or changes the invitation. After the start, nobody takes their saddle unless they hand it over. That you need an invitation to get in is only tested.
- **Invitations.** A race's new invitation has at least 12 characters. That they're drawn fairly is only tested. Races from before that rule keep their codes of eight, which are easier to guess.
- **Turns.** Only the rider whose turn it is moves, no turn is skipped, and nothing moves once the race is won. A turn begins with no swap made and no boast to judge. Nobody else plays a person's turn before its deadline, and then they go one space and keep their horse.
- **The deadline** is the race's whole time limit from when the turn begins. Nothing moves it, unless that rider hands over the reins.
- **Swaps** are made at the rider's own post, once in a turn, and can't be taken back. One is never saved in the same change as a ride.
- **Boasts and the story.** A boast stays with its horse as it was made, and only whoever takes the horse can judge it, once. The story has every ride and swap as it happened, and is only ever added to, so a verdict stays as it was given. It says that a person ran out of time whenever their move was made for them, and never before their deadline.
- **Strength** is dealt within the ranges that players are told, and then moves by just what was ridden, rested or staked.
- **Stakes.** In a staked race, each boast that's taken is settled once, by the table, in the same change as the swap and its choice. No other boast changes a strength. Each of its two riders gets one outcome, with what their own horse really gained or lost, and that's never changed or removed.

## What's checked on every change
These aren't proved, but a change that would break one isn't saved: no horse is in a race twice, a trail's posts are between its ends, a race that has started has its strengths, only a race's riders talk in it, no account is given a name that's wholly invisible, and only staff set someone else's name.

## What's only tested
The page, including the countdown, the tab's title, that nothing typed reorders the words around it, that a new race begins as Staked and where a private line is shown, that the lots are fair, how well the hired riders play, that the server does move when a deadline comes, the rest of invitations and rematches, the list of races, the standings, whether the story and the posts show a boast as a person's or their stand-in's, and that strangers and admins can't see a race by any other route. The tests include stale screens, simultaneous calls, lost replies and crashes.

src/model.tests plays random races on the server and on a plain model, and compares what every rider sees after each step, and their list of boasts at the finish, in both kinds of race. src/stakes.tests has the cases of a stake, with exact strengths, and src/boast_list.tests has those of the list. A scene's page shares the server's clock and can't see where a letter is drawn, so slow/in_chromium.py tries those two on the built server. Stet's own request search never gets a swap or a verdict saved, and says so in each report, since it replays old requests and every race is dealt afresh. So the model's test is the search for those.

## Finding your way
- share/ has what both sides know, such as the costs and the open state of a race. src/ is the server, and src/access.stet says who may do what. site/ is the page, which starts in site/src/app.stet.
- Of Stet's parts, the page uses the look, data_table, drafts, dialog, toasts, menus, relative_time, avatar and icons. It leaves zoomable, since the map redraws with shorter rows on a phone, sortable, since a post's place is a space on the map and not a position in a list, and shortcuts, since one stray key would make a move that can't be undone. The stakes aren't drawn as a table, since each choice's terms go beside its button. The boasts are a data_table, but with two-line rows from site/styles/race.css, since its own cards take eight lines each.
- Staff can invite members and disable them. Admins also give roles, and can demote or disable each other.
- A new account needs a name that nobody else has. Capitals, the dot on a Turkish i, a curly apostrophe and invisible characters don't make a name different. Older accounts keep their names, even if those are shared or invisible, and each admin that the server adds is called "Admin". Other look-alikes aren't caught, so a name with a Cyrillic "А" can pass for one with a Latin "A". Any visitor can find out whether a name is taken.
- The countdown is checked against the server's clock as it appears, and then every five seconds. It can be off until the connection has been good, and the device's clock left alone, for 15 seconds. After that it's within two seconds of the real time left. The deadline itself is always the server's.
- Races are kept for good, in memory and on disk, which suits a circle of friends and not a large public site. A host may start 100 races in any 24 hours, so someone with many accounts is only slowed, and could still fill the store.

## Putting it online
Stet's pages are experimental.

For a hosting service, run `stet release --verify --target x86_64-linux-gnu` and then `stet deploy docker`, which adds a Dockerfile and out/backup. Ship everything in out/, and give it these settings. `stet doc DEPLOY BACKUPS` has the rest.
- HOST=0.0.0.0 serves other machines, and PORT is 8080 by default. HOSTS lists the names that people call it by, separated by commas, such as notes.example.com or a router's nas.lan or nas.fritz.box. The server refuses any other, apart from an address or a local name such as localhost.
- STET_BEHIND_PROXY=https says that a proxy in front of it handles TLS. With no proxy, as on a local network, set it to `none`. Passwords and cookies then travel unencrypted.
- DATA is the folder that it saves in, which has to be on a disk that lasts. After the first start, set DATA_THERE=1, so that it won't start empty if that disk is missing. Back it up with `out/backup --from FOLDER --to NEW_FOLDER`, and never with cp.
- ADMIN_EMAIL and ADMIN_PASSWORD add an admin. Use an address that's yours, since its mail can reset the password. If no admin can sign in, a new address adds another.
- SMTP is the mail relay's HOST:PORT, and SMTP_LOGIN is user:password@HOST if it needs a login. MAIL_FROM is the sender's address, and SITE_URL is where a mail's links lead.
