# Notes

## Rules that must always hold
1. A horse has at most one rider, and a horse that's waiting at a post has none.
2. Only a horse's current rider sees its strength. The host doesn't, and nor does an admin. It
   stays secret after the finish.
3. You see a horse's strength only once you've taken it and made your choice about its boast, and
   neither can be taken back.
4. Galloping one, two or three spaces costs one, three or six strength, and no horse spends more
   than it has.
5. An exhausted horse can always walk one space, so nobody is ever stuck. Only an exhausted horse
   walks free.
6. You can only swap at the post where you stand, for a horse that's waiting there, and once in a
   turn. The horse that you leave waits there with your boast.
7. A waiting horse recovers one strength at the end of each round, up to 18. No other horse gains
   any, and only riding spends any. A stake is the one exception.
8. Nobody plays your turn, unless your time has run out or you've handed over the reins. You get
   the race's whole time limit from when your turn begins, and nobody can skip your turn.
9. The first rider to the end wins, and nothing moves after that, even in the middle of a round.
10. Only the host lays out the trail and chooses whether boasts are staked, and both are fixed once
    the race has started. The race is run just as they chose, and everyone starts level.
11. Only a race's riders can see it, apart from what its invitation shows. It keeps its host, and
    nobody else removes a rider. Nobody is entered by someone else, or has two saddles.
12. A boast or a verdict stays as it was made, in the name of the rider who made it. The race's story
    tells what was done, and is never rewritten.
13. No new account gets a name that's taken, even when two people ask at once. Taken are the names of
    all other accounts, invited and disabled ones too, the hired riders', "Admin", and any that ends
    in "'s stand-in". The admins that the server adds are still all called "Admin".
14. No host starts more than 100 races in 24 hours, and that never stops a running race.
15. In a staked race, each boast that's taken is settled exactly once, with the swap, by the table
    below. No other boast changes a strength, and no verdict does.
16. Only its two riders are shown a stake's outcome, and it tells neither anything new about the
    other's horse. That goes for after the finish, for the standings, and for the list of boasts and
    its best bluffer.
17. Once a race is won, every boast is listed once, as it was made, with the rider who really took
    its horse next.
18. A verdict never changes how a row of that list says that a stake came out, or who is the best
    bluffer.
19. Nothing that a person types changes the order of the words and numbers around it, whenever it
    was saved. Characters that only steer direction are left out of what's shown.
20. A person and their stand-in each answer only for their own boasts. Whatever a hired rider or a
    stand-in makes of a boast goes by the record of whoever made it.

## Stakes
Whoever takes a horse with a boast, in a staked race, chooses as part of the swap. Nothing is chosen
for them, and the swap is refused without a choice. It's also refused with one, if there's no stake.

| | Honest | A lie |
|-|-|-|
| Take their word | taker +2, boaster +2 | boaster +4 |
| Call the bluff | taker -2, boaster +4 | taker +4, boaster -4 |

- A boast is honest if it was within one of what the horse was left with. If the horse has rested to
  18, it's honest if it could have been. Any other is a lie, too high or too low.
- The taker's change goes to the horse just taken, and counts for that turn's ride. The boaster's goes
  to the horse that they, or their stand-in, ride now. Each stops at 0 and 18 by itself.
- Everyone's story has the choice. Each of the two riders has a private line there, for good, which
  says whether the boast was honest and what their own horse really gained or lost. The boaster's also
  show beside their horse until they next ride, or their time runs out. Someone who hands over the
  reins keeps the lines that they had, and gets no more.
- Until they judge the boast or ride on, the taker is shown the strength that they found.
- A new race begins as Staked, and a rematch keeps the choice. Races from before stakes are Just talk.
- The host of a staked lobby with two riders or more is told if every post has a horse for each, since
  few boasts will be tested. They can still start.
- A hired rider or a stand-in calls 10 times in 100, and 3 more for each point of the boast. It's 25
  more if the boaster has more foul verdicts than honest ones. In a staked race their lies are two
  to five off the truth.

## The boasts, at the finish
- Every race that's been won lists its boasts under the winner and the rematch button, oldest first,
  or says "Nobody boasted." A row has the round, the boaster, the horse, the number, who took that
  horse next or "Nobody took it", and the verdict. In a staked race it also has the choice, and how
  the stake came out. A dash stands for nothing to show.
- You're shown how a stake came out just when your story has a private line for it. If any is kept
  from you, a note above the rows says why.
- The best bluffer is whoever has the most of your rows with both "Took their word" and "A lie". All
  who tie are named, in the order of their first boasts of any kind. A person and their stand-in
  count separately, as do two people who share a name. With no such row, there's no line. So with
  three riders or more, or after a handover, two people can be shown different best bluffers.
- Riders are named as the story names them. If a taker hands over the reins before judging, their
  stand-in's verdict says whose it is, as in "Cried foul (Bo's stand-in)".

## Who may do what
- **A visitor** can read the rules, create an account and sign in.
- **Anyone who is signed in** can host a race. With an invitation's link or code, they can see its
  trail and who has joined, and join until it starts or is full.
- **A rider** sees where everyone is, the waiting horses, the boasts and the talk, and their own
  horse's strength and stakes. They can leave before the start, or hand over the reins after it.
- **The host** is a rider too. Before the start they can change the trail and the stakes, hire riders,
  remove a rider, call the race off or start it. After that they have no more power than anyone else.
- **Staff and admins** look after accounts, and have no power over races.

## Other rules that a player would notice
- Names are compared without regard to capitals, in any alphabet, or to spaces at the ends, and a run
  of spaces of any kind counts as one. The letters i, I, ı and İ are one, but other accents count.
  ’ and ‘ are the straight apostrophe. Invisible characters, which Unicode calls default-ignorable,
  count for nothing, and a name with only those and spaces is refused as an empty one is.
- A name is shown as it was typed, apart from rule 19. An account keeps its name, even if that now
  counts as another's, or as empty.
- A visitor is told that a name is taken before a code is mailed, whatever their address. Asking for
  a code doesn't hold the name. If it has gone when they use the code, they can choose another and
  use the same code.
- Withdrawing a staff invitation frees its name. Sending one again can keep the name, even a shared
  one, or change it to one that's free.
- A race has 2 to 6 riders. A trail has 10 to 40 spaces and 1 to 8 posts, each with 1 to 3 horses.
- A trail that isn't saved yet stays on the host's device until they save, cancel or discard it.
- Riders set off on horses with 10 to 16 strength. The posts' horses begin with 0 to 8, and rest
  from the first round.
- The first round's order is drawn by lot. After that, riders go from last place to first, and of
  two who are level, the one who rode later goes first.
- A turn is an optional swap, and then a ride. To swap, you have to have stopped on the post's own
  space. You may gallop past a post, but not past the end.
- Other riders can't tell a walk from a gallop of one space.
- A boast is a number from 0 to 18, with a few words if you like. It needn't be true.
- You can judge a boast only between taking its horse and riding on. A verdict is only your word.
- When your time runs out, you go one space and keep your horse. A move that arrives before the
  server has done that still counts. If the server was down, only the turn in progress is lost.
- While it's your turn in any race, every screen's title counts those races, as in "(1) Your turn ·
  Fresh Horse, Honest". The screen of such a race has "Your turn · Mail run" instead. With no turn
  waiting, or once your session has ended, a title tells of none. In the background a tab looks every
  10 seconds, though a browser may slow or stop that. A visitor's title is "How to play" at the
  rules' own address, and the game's name wherever else they're asked to sign in.
- Hired riders and stand-ins know only what a person in their saddle would. They may lie in a
  boast, but their verdict is fair. It says whether the boast was honest, as a stake does, whatever
  the stake did to the horse. Everyone sees it, though they can tell from it how the stake went.
- Handing over the reins is for good. You can still watch and talk, but you no longer see the
  horse's strength, and the race can't count as your win. What your stand-in says and does is shown
  as theirs, and they begin with no record.
- A new invitation has 12 characters, shown in three groups of four. One from before has eight, in two
  groups, until it's changed. Capitals, spaces and hyphens don't matter when it's typed. It never runs
  out, and wrong tries aren't limited.
- Removing a person from a race changes its invitation, so the old one stops working, even if they
  had just left.
- You can be the host of up to 20 races that haven't finished.
- A start counts against its host's 100 until it's exactly 24 hours old, and through a restart.
  Rematches count, but races that others host don't, and nor do those started before the limit came
  in. A race whose start is refused waits as it was. Finished races are never dropped.
- The first rider to ask for a rematch is its host. It has the same trail and hired riders, and the
  other people join if they choose. If it's called off, its invitation changes, or it starts or fills
  up without you, asking opens another, which is then the one that everyone is offered.
- A race keeps the last 100 things that its riders have said.
- Your standings cover the finished races that you were in. One that someone handed over counts
  as a race for them, with the boasts that they made themselves and the verdicts on those.
- Your list of races has every unfinished one, and the 12 that finished last.
