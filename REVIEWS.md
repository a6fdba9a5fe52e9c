# Reviews

## 2027-01-09, of 100a205
**No bug was found.** There are four things for the owner to decide, below.

### What was tried
- A new scorer and an exhaustive model, written for this review to README.md's rules, on 15,908 books of
  up to 20 overs. They mixed every kind of mark, double exits, penalty runs, chases, falls and balls faced,
  and two in five were then put through a random miscopying. The program agreed on all 1,986 refusals,
  and on every record, stretch, situation and inferred mark of the rest. One `--at` moment always matched
  `--at all`. The model gave up on 458 more books as too large.
- 15,000 books with a word or two damaged, some to 0 or the largest number. None panicked.
- Names such as `4 balls`, `not out` and `#1`, or with quotes or control characters, odd balls columns and
  moments, CRLF, UTF-16, a link, a folder, two books in one file, the output as input, and
  examples/chase.txt cut short at every byte. Each was read rightly or refused with a message.
- Times for over 2,000 made-up books of 20 to 170 overs, with all, some or none of the balls faced. Those
  of up to 90 overs each took under 2 s.

### For the owner to decide
README.md or NOTES.md allows each of these, but they could hurt a user. The worst is first.

1. **A miscounted number of balls can give wrong records that aren't marked.** README.md warns that it
   can change the records or get the book refused, and a user may trust one that's accepted. In 400 made-up
   50-over books with falls, one ball was moved to the next batter. 340 were refused, but 36 were accepted
   with an unmarked striker other than the one that the true book gives, also unmarked. Below, say that
   the leg bye came from the second ball, so that each faced 2. The program puts it on the third, and marks
   nothing.

       batter A | not out | | 0 | 3 balls
       batter B | not out | | 0 | 1 ball
       bowler X | 0.4-0-0-0
         . . . .
       leg-byes 1
       total 1/0

2. **Giving a few batters' balls can make a long book fifty times slower, or more.** README.md says only
   "over 30 s". test/two-day-innings.txt takes 0.8 s and 90 MB. With `| 120 balls` for B5 and `| 215 balls`
   for B6, which are what its own records give them, it takes 42 s and 1.3 GB. One made-up book of 170
   overs went from 0.3 s to 74 s and 2.4 GB. Neither has falls or over numbers. With falls, none of 600
   books of 140 overs took more than 15 s.

3. **A run out can be put on a six, even the winning one.** The ball is dead by then, so a game can't
   replay it. Below, only the first ball could have had the run out. The program puts it on the six, marked
   as inferred. The notes allow a run out on any ball but a `W`, and on the winning ball.

       batter A | not out | | 6
         6
       batter B | run out | | 0
       batter C | not out | | 0
       bowler X | 0.2-0-6-0
         . 6
       target 6
       total 6/1

4. **The events under "Limits" do give wrong records with no mark,** as README.md says. After a short run,
   the wrong batter faces. An over of five balls goes last. A non-striker who was run out before the first
   ball is shown at the crease for it. Openers listed the wrong way round, with a single each, are
   accepted.

## 2027-01-09, a second review, of f0d4cc5
**One bug was found,** and there are three more things for the owner to decide.

### The bug: a shared over can be accepted, with an over that was never bowled
It happens if the first of the two bowlers sent down only no-balls or wides, as when one is taken off for
two beamers. Below, X began over 3 with two no-balls, and Z bowled the rest of it.

    batter A | not out | | 1
      1
    batter B | not out | | 4
      4
    bowler X | 1-1-2-0
      . . . . . .
      nb nb
    bowler Y | 1-0-4-0
      . . 4 . . .
    bowler Z | 1-0-1-0
      . 1 . . . .
    total 7/0

- **The right answer** is exit code 1. README.md says under "Limits" that a book with "an over that two
  bowlers shared" is refused, and keeps it apart from the events that may give wrong records. The same
  book could also come from an innings that stopped two no-balls into over 4, so it may be that promise
  that has to change.
- **The program** exits with 0. It gives over 3 to Z alone, and puts the no-balls in an over 4, as records
  19 and 20. So records 13 to 20 are wrong, and nothing is marked as inferred. `--at 2` has Z about to
  bowl, also unmarked. `wd wd` is accepted too. With `overs 3`, or with both lines numbered, it's refused.
- **How often:** 200 made-up 20-over innings, with no `overs` line, each had one of their last five overs
  begun in this way. 198 were accepted with an unmarked 21st over, and 91 once the falls were given.

### What was tried
- Longer books than the first review compared, against another exhaustive model. Of 574 books, 438 had
  over 20 overs, 78 had over 100, and the longest had 220. They had up to ten bowlers, many unmarked
  extras, and all, some or none of the falls, over numbers and balls faced. About a third were put
  through a random miscopying. The program agreed on all 97 refusals, and on every record, situation and
  inferred mark of the rest. None had a `target` or `overs`. The model gave up on 106 more as too large.
- 168 made-up innings of junior, village, 20-over, one-day and Test cricket, each written down in seven
  ways. No unmarked field differed from what had happened. Those of up to 60 overs took 2 s at most, and
  nine runs on Test innings were stopped at 12 s.
- The ticket's promise about books without balls faced. On 296 of them, with and without `--at all`, the
  output is byte for byte that of c6bfc4f, and the total time is the same.
- The given cases, odd command lines, a book that arrives in pieces, non-blocking pipes, a full disk, and
  closed input and output. Each gave the right output or exit code.

### For the owner to decide
README.md or NOTES.md allows each of these. The worst is first.

1. **A batter who retires and comes back can bat with himself.** The notes give him a second line under
   another name, but nothing ties the two together. Below, Ames retired after the first ball, and came
   back when Birch was out. Records 5 and 6 have "Ames (resumed)" facing with "Ames" at the other end. It's
   marked as inferred, but a game can't replay it. Adding `fell at 1` for Ames prevents it. It's rare:
   none of 400 made-up village innings with a resumed batter had it.

       batter Ames | retired | | 1
         1
       batter Birch | bowled | X | 0
       batter Cole | run out | | 0
       batter Ames (resumed) | not out | | 4
         4
       batter Dunn | not out | | 0
       bowler X | 1-0-5-1
         1 . W . 4 .
       total 5/2

2. **A Test innings can take a minute and gigabytes, even with every fall given.** Of 60 made-up innings
   of up to 160 overs, with up to seven bowlers and no over numbers or balls faced, the median took 0.5 s.
   The slowest, 384 all out in 123 overs, took 66 s and 3.5 GB, and the next 32 s and 1.9 GB. Numbering a
   fifth of the overs brought both down to 0.3 s or less.

3. **A non-striker who is run out backing up, straight after a wicket, gives wrong records with no mark.**
   The notes say that two dismissals on one ball don't fit, but the book needn't be refused, and "Limits"
   doesn't list this. Below, B was run out before the second ball was bowled. Record 2 has B at the crease
   in place of D, and the score as 0/1 and not 0/2.

       batter A | bowled | X | 0 | fell at 0
       batter B | run out | | 0 | fell at 0
       batter C | not out | | 0
       batter D | not out | | 0
       bowler X | 0.2-0-0-1
         W .
       total 0/2
