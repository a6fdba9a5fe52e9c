# Reviews

## 2027-01-09, of 100a205
**No bug was found.** There are four things for the owner to decide, below.

### What was tried
- A new scorer and an exhaustive model, written for this review to README.md's rules, on 15,908 books of
  up to 20 overs. They mixed every kind of mark, double exits, penalty runs, chases, falls and balls faced,
  and two in five were then put through a random miscopying. The program agreed on all 1,986 refusals,
  and on every record, stretch, situation and inferred mark of the rest. One `--at` moment always matched
  `--at all`. The model gave up on 458 more books as too large.
- 15,000 books with a word or two damaged, some to 0 or the largest number. None panicked.
- Names such as `4 balls`, `not out` and `#1`, or with quotes or control characters, odd balls columns and
  moments, CRLF, UTF-16, a link, a folder, two books in one file, the output as input, and
  examples/chase.txt cut short at every byte. Each was read rightly or refused with a message.
- Times for over 2,000 made-up books of 20 to 170 overs, with all, some or none of the balls faced. Those
  of up to 90 overs each took under 2 s.

### For the owner to decide
README.md or NOTES.md allows each of these, but they could hurt a user. The worst is first.

1. **A miscounted number of balls can give wrong records that aren't marked.** README.md warns that it
   can change the records or get the book refused, and a user may trust one that's accepted. In 400 made-up
   50-over books with falls, one ball was moved to the next batter. 340 were refused, but 36 were accepted
   with an unmarked striker other than the one that the true book gives, also unmarked. Below, say that
   the leg bye came from the second ball, so that each faced 2. The program puts it on the third, and marks
   nothing.

       batter A | not out | | 0 | 3 balls
       batter B | not out | | 0 | 1 ball
       bowler X | 0.4-0-0-0
         . . . .
       leg-byes 1
       total 1/0

2. **Giving a few batters' balls can make a long book fifty times slower, or more.** README.md says only
   "over 30 s". test/two-day-innings.txt takes 0.8 s and 90 MB. With `| 120 balls` for B5 and `| 215 balls`
   for B6, which are what its own records give them, it takes 42 s and 1.3 GB. One made-up book of 170
   overs went from 0.3 s to 74 s and 2.4 GB. Neither has falls or over numbers. With falls, none of 600
   books of 140 overs took more than 15 s.

3. **A run out can be put on a six, even the winning one.** The ball is dead by then, so a game can't
   replay it. Below, only the first ball could have had the run out. The program puts it on the six, marked
   as inferred. The notes allow a run out on any ball but a `W`, and on the winning ball.

       batter A | not out | | 6
         6
       batter B | run out | | 0
       batter C | not out | | 0
       bowler X | 0.2-0-6-0
         . 6
       target 6
       total 6/1

4. **The events under "Limits" do give wrong records with no mark,** as README.md says. After a short run,
   the wrong batter faces. An over of five balls goes last. A non-striker who was run out before the first
   ball is shown at the crease for it. Openers listed the wrong way round, with a single each, are
   accepted.
