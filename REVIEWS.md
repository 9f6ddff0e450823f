# Reviews

## 2027-01-09, at 2fd7c8b
I found three small bugs. I found no lost data, no panic, and no wrong strength or payout.

### Bugs, worst first
1. **A tab's title doesn't say that it's your turn, except on that race's screen and the list of races.**
   - Input: join a race with a minute a turn, and press "How to play" while you wait in its lobby. The host starts the race, and your turn comes.
   - Right answer: the title says so. NOTES.md has "A tab's title says when it's your turn", with no exception.
   - What it did: the title stayed "How to play", nothing on the screen told of the turn, and a minute later it was lost as "ran out of time". Nor does the title say so on Standings, Your account, Host a race, or another race's screen.
2. **A hired rider holds a person's record against their stand-in, when choosing a horse.**
   - Input, staged with `play_staged`: a race of Just talk, on 20 spaces. Cy cries foul on Ann's only boast, and she hands over the reins. In round 4 her stand-in makes its first boast, leaving Cricket with 15 at a post with one horse and boasting 15. In round 5 Honest Abe is at that post, on a horse with 3.
   - Right answer: Abe does the same whatever was said of Ann. NOTES.md says that a stand-in begins with no record, and the owner has settled that each answers for their own boasts.
   - What it did: Abe passed Cricket by in 10 races of 10. When Cy had called Ann honest instead, he took Cricket in 10 of 10.
3. **Two accounts can have Turkish names that differ only in their capitals.**
   - Input: join as "Işık", and then as "IŞIK". Or "İpek", and then "ipek".
   - Right answer: the second is refused as taken. NOTES.md compares names "without regard to capitals, in any alphabet".
   - What it did: all four got accounts. "STRASSE" after "Straße" was rightly refused, as was a Greek pair.

### For the owner to decide
These are known gaps or follow from the rules, but could hurt a player.
- **Riders are shown different best bluffers** (the open question in NOTES.md). Cy fooled Ann twice, and Ann fooled Bo once. Ann and Cy saw "Best bluffer: Cy (2)", and Bo saw "Best bluffer: Ann (1)", with a small note under it. It's common: in 12 of my 21 random staked races of three riders or more, someone's line wasn't the true one.
- **A hired rider's verdict tells everyone how a stake came out,** though rule 16 keeps that to its two riders. They always judge, and always fairly, and so does a stand-in. When Abe took Ann's horse, Cy's row had a dash for the stake, and beside it "Cried foul" if she had lied, or "Called honest" if she hadn't.
- **A name can pass for another.** With "Ann" taken, I joined as "Ann" with a zero-width space, and with a Cyrillic "А". "Bo’s stand-in" was accepted too, with the curly apostrophe that many phones type by default. So were "Nobody took it" and "Ann, Bo", which read as something else in the list of boasts.
- **Removing one rider from a rematch splits the rest.** Ann opened a rematch, Cy joined, and she removed him. Bo, who hadn't joined yet, was no longer offered hers. "Ride again" gave him a new lobby, which Cy could then join.
- **An outage costs a rider their turn.** With a minute a turn and the server down for two, the story said that the rider ran out of time, and they went one space.

### What I tried
- **Random races.** I played 40 on the built server, of both kinds, with 2 to 6 riders and up to 40 spaces, and compared the mover's strength at each turn with a model of my own. In Chromium, all 165 riders' lists of boasts and best bluffers followed NOTES.md, with no scrolling sideways at 390 wide. One rider's standings were compared too.
- **The server.** A visitor, a stranger and an admin on someone else's race. Values out of range, and huge ids and codes. Sixteen swaps at once, eight rematches at once, a repeated call, and `kill -9` just after a stake. Joining with an invited address, and ADMIN_EMAIL set to a member's. Names with markup, a NUL, or 100 characters that expand.
- **An upgrade.** Data saved by the build of c062882, with a finished race, one in the middle of a turn, and a lobby. All went on, and their boasts were listed.
- **The page.** Double clicks on a gallop at the end of a round, a swap, a verdict, Remove and "Ride again". Enter held down, Back after opening a race, unsaved trails for two races, typing as the race starts, and standings with 76 riders.
- **Not tried:** a real mail relay or proxy, a full disk, backups, and browsers other than Chromium.

## 2027-01-09, a second look, at 5c0ad0e
I looked where the review above didn't, and found three more small bugs, all in the page. I found no lost race, no panic, and no leaked strength. The code hasn't changed since that review, so its findings stand.

### Bugs, worst first
1. **The countdown can show more time than is left, turn after turn, until the page is reloaded.**
   - Input: wait in the lobby of a race with a minute a turn. Have Chromium hold each reply for 8 seconds as the race starts, and then mend the connection. Without reloading, go to the list of races, open a new race in which it's your turn, and watch its countdown.
   - Right answer: it runs out when the turn does, as it did with no slow spell. It's all that a rider has to go by, and the connection was good for the whole of that race.
   - What it did: it still showed 0:09 when the time was up, and the story said "Bo ran out of time." It also goes wrong if the device's clock is put right while the page is open. When `Date.now` had been two minutes fast and was corrected, the next one-minute turn began at 2:59.
2. **Two changes to a trail that fit are said not to, and the unsaved one can't be kept.**
   - Input: open "Change the trail" for a Mail run on two devices. On the first, add a post at space 7. On the second, add one at space 8, and save.
   - Right answer: the first shows both posts, since that's a legal trail. It does so when the unsaved post is the further one, as with 3 on the first device and 2 on the second.
   - What it did: the editor gave way to "These changes don't fit with those that you made elsewhere." Its "Start the trail again" puts a plain Mail run there, with neither post. It was the same for 2 and 3, and for 21 and 22.
3. **A rider's name can turn the game's own words and numbers backward, on everyone's screen.**
   - Input: join as "Eve" followed by the invisible U+202E. In a staked race, leave a horse and boast 10. Ann then presses "Take" on it.
   - Right answer: Ann reads "Eve says 10", since a boast stays as it was made (rule 12), or else the name is refused.
   - What it did: she saw "Eve01 syas", and Eve's rides in the story read like "Eve.9 ecaps ot tnew". An ordinary Hebrew name does a little of this too. For "דן", the −4 in the terms of a call was drawn as "4−", on the wrong side of the name.

### For the owner to decide
- **A rematch whose host has gone blocks any other.** Max opened one, and an admin then disabled him. The other two were still offered only "Max's rematch", which only its host can start or call off. Leaving it didn't help. They have to lay the trail out again, and send a new invitation.
- **A name can be wholly invisible.** I joined as the single blank character U+3164. README.md mentions invisible characters only as a way to copy a name.
- **On a small phone, a second tap can make a move for good.** At 375 by 553, "Swap for good" opens just where the second horse's "Take" was. At 390 by 664, "Gallop 1" is under the dialog's "Keep" button. A quick double tap is ignored, but a second tap 0.6 seconds later made the swap, or the gallop.

### What I tried
All of this was on the built server, with Chromium for the page.
- **Mail and accounts.** A relay on the loopback address, with refused and deferred mail among good mail. Joining with, or inviting, a member's address. Staff acting on an invited admin, and an invitation that's sent again or disabled. A session that ends in a race, someone else signing in there, and Back after signing out.
- **A disk that refuses writes,** by a limit on file size, in the middle of a race of hired riders. A move was refused with a clear message, and the race went on once there was room. It also went on through six of `kill -9`.
- **Size.** With 327 finished races, nearly all of six riders, someone's list and standings each took about 20 ms. Two people sent 160 remarks at once, and the last 100 were kept.
- **The page.** Twelve screen sizes for the swap dialog, dark mode, eight posts in a row, and 48 boasts on a desktop. A swap by keyboard, a reload in its dialog, and talk on a slow connection or as the race ends. A trail edited on two devices, and its draft after a closed tab.
- **A release.** `stet release` passed, in a copy.
- **Not tried:** `stet deploy docker`, backups and the release's verification, whose tools aren't on this machine. Nor a relay with TLS, a proxy, or other browsers.
