# Reviews

## 2027-01-09, at 2fd7c8b
I found three small bugs. I found no lost data, no panic, and no wrong strength or payout.

### Bugs, worst first
1. **A tab's title doesn't say that it's your turn, except on that race's screen and the list of races.**
   - Input: join a race with a minute a turn, and press "How to play" while you wait in its lobby. The host starts the race, and your turn comes.
   - Right answer: the title says so. NOTES.md has "A tab's title says when it's your turn", with no exception.
   - What it did: the title stayed "How to play", nothing on the screen told of the turn, and a minute later it was lost as "ran out of time". Nor does the title say so on Standings, Your account, Host a race, or another race's screen.
2. **A hired rider holds a person's record against their stand-in, when choosing a horse.**
   - Input, staged with `play_staged`: a race of Just talk, on 20 spaces. Cy cries foul on Ann's only boast, and she hands over the reins. In round 4 her stand-in makes its first boast, leaving Cricket with 15 at a post with one horse and boasting 15. In round 5 Honest Abe is at that post, on a horse with 3.
   - Right answer: Abe does the same whatever was said of Ann. NOTES.md says that a stand-in begins with no record, and the owner has settled that each answers for their own boasts.
   - What it did: Abe passed Cricket by in 10 races of 10. When Cy had called Ann honest instead, he took Cricket in 10 of 10.
3. **Two accounts can have Turkish names that differ only in their capitals.**
   - Input: join as "Işık", and then as "IŞIK". Or "İpek", and then "ipek".
   - Right answer: the second is refused as taken. NOTES.md compares names "without regard to capitals, in any alphabet".
   - What it did: all four got accounts. "STRASSE" after "Straße" was rightly refused, as was a Greek pair.

### For the owner to decide
These are known gaps or follow from the rules, but could hurt a player.
- **Riders are shown different best bluffers** (the open question in NOTES.md). Cy fooled Ann twice, and Ann fooled Bo once. Ann and Cy saw "Best bluffer: Cy (2)", and Bo saw "Best bluffer: Ann (1)", with a small note under it. It's common: in 12 of my 21 random staked races of three riders or more, someone's line wasn't the true one.
- **A hired rider's verdict tells everyone how a stake came out,** though rule 16 keeps that to its two riders. They always judge, and always fairly, and so does a stand-in. When Abe took Ann's horse, Cy's row had a dash for the stake, and beside it "Cried foul" if she had lied, or "Called honest" if she hadn't.
- **A name can pass for another.** With "Ann" taken, I joined as "Ann" with a zero-width space, and with a Cyrillic "А". "Bo’s stand-in" was accepted too, with the curly apostrophe that many phones type by default. So were "Nobody took it" and "Ann, Bo", which read as something else in the list of boasts.
- **Removing one rider from a rematch splits the rest.** Ann opened a rematch, Cy joined, and she removed him. Bo, who hadn't joined yet, was no longer offered hers. "Ride again" gave him a new lobby, which Cy could then join.
- **An outage costs a rider their turn.** With a minute a turn and the server down for two, the story said that the rider ran out of time, and they went one space.

### What I tried
- **Random races.** I played 40 on the built server, of both kinds, with 2 to 6 riders and up to 40 spaces, and compared the mover's strength at each turn with a model of my own. In Chromium, all 165 riders' lists of boasts and best bluffers followed NOTES.md, with no scrolling sideways at 390 wide. One rider's standings were compared too.
- **The server.** A visitor, a stranger and an admin on someone else's race. Values out of range, and huge ids and codes. Sixteen swaps at once, eight rematches at once, a repeated call, and `kill -9` just after a stake. Joining with an invited address, and ADMIN_EMAIL set to a member's. Names with markup, a NUL, or 100 characters that expand.
- **An upgrade.** Data saved by the build of c062882, with a finished race, one in the middle of a turn, and a lobby. All went on, and their boasts were listed.
- **The page.** Double clicks on a gallop at the end of a round, a swap, a verdict, Remove and "Ride again". Enter held down, Back after opening a race, unsaved trails for two races, typing as the race starts, and standings with 76 riders.
- **Not tried:** a real mail relay or proxy, a full disk, backups, and browsers other than Chromium.
