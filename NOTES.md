# Notes

## Rules that must always hold
1. A horse has at most one rider, and a horse that's waiting at a post has none.
2. Only a horse's current rider sees its strength, and only once they've taken it and made any
   choice about its boast, neither of which can be taken back. Nobody else does, not even the host
   or an admin, or after the finish.
3. Galloping one, two or three spaces costs one, three or six strength, and no horse spends more
   than it has. Only an exhausted horse walks one space free, and it always can.
4. You can only swap at the post where you stand, for a horse that's waiting there, and once in a
   turn. The horse that you leave waits there with your boast.
5. A waiting horse recovers one strength at the end of each round, up to 18. No other horse gains
   any, and only riding spends any. A stake is the one exception.
6. In a staked race, each boast that's taken is settled exactly once, with the swap, by the table
   under Stakes. No other boast has a stake.
7. Only its two riders are ever shown a stake's outcome, on any screen, and it tells neither
   anything new about the other's horse.
8. Nobody plays your turn, unless your time has run out or you've handed over the reins. You get
   the race's whole time limit from when your turn begins, and nobody can skip your turn.
9. The first rider to the end wins, and nothing moves after that, even in the middle of a round.
10. Only the host lays out the trail and chooses whether boasts are staked, and both are fixed once
    the race has started. The race is run just as they chose, and everyone starts level.
11. Only a race's riders can see it, apart from what its invitation shows. It keeps its host, and
    nobody else removes a rider. Nobody is entered by someone else, or has two saddles.
12. The story tells what was done and is never rewritten, so a boast or a verdict stays as it was
    made, in the name of whoever made it. A person and their stand-in each answer only for their
    own, and a computer rider weighs a boast by its own maker's record.
13. Once a race is won, every boast is listed once, as it was made, with the rider who really took
    its horse next.
14. A verdict is only a rider's word. It never changes a strength, how the list of boasts says that
    a stake came out, or who is the best bluffer.
15. No new account gets a name that's taken, as Names defines that, even when two people ask at once.
16. No host starts more than 100 races in 24 hours, and that never stops a running race.
17. Nothing that a person types changes the order of the words and numbers around it, whenever it
    was saved. Characters that only steer direction are left out of what's shown.

## Who may do what
- **A visitor** can read the rules, create an account and sign in.
- **Anyone who is signed in** can host a race. With an invitation's link or code, they can see its
  trail and who has joined, and join until it starts or is full.
- **A rider** sees where everyone is, the waiting horses, the boasts and the talk. They can leave
  before the start, or hand over the reins after it.
- **The host** is a rider too. Before the start they can change the trail and the stakes, hire riders,
  remove a rider, call the race off or start it. After that they have no more power than anyone else.
- **Staff** can invite members and disable them. **Admins** also give roles, and can demote or
  disable each other. Neither has any power over races.

## Names
- Taken are the names of all other accounts, invited and disabled ones too, the hired riders',
  "Admin", and any that ends in "'s stand-in". Each admin that the server adds is called "Admin".
- Names are compared without regard to capitals, in any alphabet, or to spaces at the ends, and a run
  of spaces of any kind counts as one. The letters i, I, ı and İ are one, but other accents count.
  ’ and ‘ are the straight apostrophe. Invisible characters, which Unicode calls default-ignorable,
  count for nothing, and a name with only those and spaces is refused as an empty one is. A name
  is shown as it was typed, apart from rule 17.
- A visitor is told that a name is taken before a code is mailed, whatever their address. Asking for
  a code doesn't hold the name. If it has gone when they use the code, they can choose another and
  use the same code.
- Withdrawing a staff invitation frees its name. Sending one again can keep the name, even a shared
  one, or change it to one that's free.

## Hosting
- A trail has 10 to 40 spaces and 1 to 8 posts, each with 1 to 3 horses. One that isn't saved yet
  stays on the host's device until they save, cancel or discard it.
- A new invitation has 12 characters. Any is shown in groups of four, and never runs out. Capitals,
  spaces and hyphens don't matter when it's typed. Removing a person replaces it, even if they had
  just left.
- You can be the host of up to 20 races that haven't finished.
- A start counts against its host's 100 until it's exactly 24 hours old, and through a restart.
  Rematches count, but races that others host don't.
- The first rider to ask for a rematch is its host. It has the same trail, stakes and hired riders,
  and the other people join if they choose. If it's called off, its invitation changes, or it starts
  or fills up without you, asking opens another, which is then the one that everyone is offered. If
  you've already ridden it, you're taken to its finish.

## Riding
- Riders set off on horses with 10 to 16 strength. The posts' horses begin with 0 to 8, and rest
  from the first round.
- The first round's order is drawn by lot. In later rounds, of two riders who are level, the one who
  rode later goes first.
- A turn is an optional swap, and then a ride. You may gallop past a post, but not past the end.
- A boast is a number from 0 to 18, with a few words if you like. You can judge one just once,
  between taking its horse and riding on.
- When your time runs out, you go one space and keep your horse. A move that arrives before the
  server has done that still counts. If the server was down, only the turn in progress is lost.

## Stakes
Whoever takes a horse with a boast, in a staked race, chooses as part of the swap. Nothing is chosen
for them, and the swap is refused without a choice. It's also refused with one, if there's no stake.

| | Honest | A lie |
|-|-|-|
| Take their word | taker +2, boaster +2 | boaster +4 |
| Call the bluff | taker -2, boaster +4 | taker +4, boaster -4 |

- A boast is honest if it was within one of what the horse was left with. If the horse has rested to
  18, it's honest if it could have been. Any other is a lie, too high or too low.
- The taker's change goes to the horse just taken, and counts for that turn's ride. The boaster's goes
  to the horse that's now ridden from their seat. Each stops at 0 and 18 by itself.
- Everyone's story has the choice. Each of the two riders has a private line there, for good, which
  says whether the boast was honest and what their own horse really gained or lost. The boaster's also
  show beside their horse until they next ride, or their time runs out.
- Until they judge the boast or ride on, the taker is shown the strength that they found.
- A new race begins as Staked. Races from before stakes are Just talk.
- The host of a staked lobby with two riders or more is told if every post has a horse for each, since
  few boasts will be tested. They can still start.

## Stand-ins and hired riders
- Handing over the reins to a stand-in is for good. You can still watch and talk, and keep the
  private lines that you had. But you get no more, and no longer see the horse's strength.
- A stand-in begins with no record, and is named as "Bo's stand-in". If it judges a boast that Bo
  took, the list of boasts says so, as in "Cried foul (Bo's stand-in)". The race counts in Bo's
  standings, with his own boasts and the verdicts on those, but can't be his win.
- The computer plays both kinds of rider. They may lie, and in a staked race their lies are two to
  five off the truth. They judge every boast that they take, and say whether it was honest as a
  stake does, whatever the stake did to the horse.
- They call 10 times in 100, and 3 more for each point of the boast. It's 25 more if the boaster has
  more foul verdicts than honest ones.

## The boasts, at the finish
- The list is under the winner and the rematch button, oldest first, or says "Nobody boasted." A row
  has the round, the boaster, the horse, the number, who took that horse next or "Nobody took it",
  and the verdict. In a staked race it also has the choice, and how the stake came out. Riders are
  named as the story names them, and a dash stands for nothing to show.
- You're shown how a stake came out just when your story has a private line for it. If any is kept
  from you, a note above the rows says why.
- The best bluffer is whoever has the most of your rows with both "Took their word" and "A lie". All
  who tie are named, in the order of their first boasts of any kind. A person and their stand-in
  count separately, as do two people who share a name. With no such row, there's no line.

## Other screens
- While it's your turn in any race, every screen's title counts those races, as in "(1) Your turn ·
  Fresh Horse, Honest". The screen of such a race has "Your turn · Mail run" instead. With no turn
  waiting, or once your session has ended, a title tells of none. In the background a tab looks every
  10 seconds, though a browser may slow or stop that. A visitor's title is "How to play" at the
  rules' own address, and the game's name wherever else they're asked to sign in.
- The countdown is checked against the server's clock as it appears, and then every five seconds.
- A race keeps the last 100 things that its riders have said.
- Your standings cover the finished races that you were in.
- Your list of races has every unfinished one, and the 12 that finished last.
