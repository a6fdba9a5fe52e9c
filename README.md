# scorebook

A cricket scorebook lists each bowler's deliveries and each batter's scores separately, so it doesn't
say who faced which ball. This command works that out, for a game that wants to replay a real innings.
It prints a JSON record of every delivery, and marks whatever it had to guess.

## Try it
This is one innings, in [examples/village.txt](examples/village.txt):

    # Little Wold's three overs against Nether Stoke
    batter Ames  | caught  | Khan | 7  | fell at 22
      4 1 2
    batter Birch | run out |      | 13 | fell at 25
      2 6 4 1
    batter Cole  | not out |      | 2
      1 1
    batter Dunn  | not out |      | 3
      3

    bowler Khan | 2-0-13-1
      . 4 . 1 . 2
      W 1 1 1 . 3
    bowler Lee  | 1-0-14-0
      2 wd . . nb+6 . 4 .

    leg-byes 1
    total 28/2

Build the command, and give it the book:

    stet build
    tmp/main examples/village.txt

It prints the following, with a line for each of the 20 deliveries. Most of those are left out here.

    {
      "total": {"runs":28,"wickets":2},
      "deliveries": [
        {"number":1,"over":1,"ball":1,"score":{"runs":0,"wickets":0},"bowler":"Khan","striker":"Ames","non_striker":"Birch","call":"fair","bat_runs":0,"extras":{"wides":0,"no_balls":0,"byes":0,"leg_byes":0},"out":null,"inferred":[]},
        ...
      ],
      "inferred_stretches": [
        {"first":5,"last":10,"inferred":["score","striker","non_striker","extras"]},
        {"first":18,"last":19,"inferred":["score","striker","out"]}
      ]
    }

The first record is certain. The book doesn't show which ball had the leg bye, or whether Birch was run
out on record 18 or record 19, so the fields that depend on those are named as `inferred`. Add
`--at 2.3` to get the [situation](#situations) after two overs and three balls as well, for a replay to
start from.

With no file, the command reads standard input. It exits with 1 if no sequence fits the book, with 2 if
the book can't be read, and with 3 if the output was lost. Standard error says which line doesn't add
up, or how far the best attempt got.

The records are checked against the book's figures on every run. It's proved that an over has six valid
balls, that the batters change ends when they should, and that one who has left stays away. That every
guess is marked, and that a good book is accepted, is only tested.
[The details](#whats-proved-checked-and-tested) are below. Read the [limits](#limits) too, since a few
kinds of book can give wrong records with no mark.

## The book
A book has a line for each batter and each bowler, and then the lines for the whole innings.

- **`batter NAME | HOW OUT | BOWLER | RUNS`**, with their scores, and no dots, indented below. List
  the batters as they came in, starting with the one who faced first, and leave out any who didn't
  bat. HOW OUT is `not out`, `bowled`, `caught`, `lbw`, `stumped`, `hit wicket`, `run out`,
  `obstructing the field`, `retired` or `retired out`. The bowler may be blank if it's unknown, and
  `| fell at N`, the team's score at the time, may be left off.
- **`bowler NAME | OVERS-MAIDENS-RUNS-WICKETS`**, with an indented line for each over. List the
  bowlers as they came on. If you know an over's place in the innings, begin its line with it, as in
  `7: . . 4 . 1 .` An over with no valid ball fits only if its line is numbered, or the total reaches
  the `target`. Otherwise it can't be told from the start of an over that another bowler finished, so
  the book is refused. Number it if the innings really ended there.
- **`byes`** and **`leg-byes`** list all of each, in the order that they were scored.
- **`penalties`** lists all the awards of penalty runs to the batting side in the same way, as in
  `penalties 5 5`. Each comes with one delivery, of any kind, and a delivery has one at most. It joins
  the team's score on that ball, so it counts toward a `fell at` there. It goes to no batter or bowler,
  doesn't spoil a maiden, and changes neither the ends nor whether the ball counts.
- **`total RUNS/WICKETS`** is required.
- **`catches never-cross`** says that a new batter always takes the caught batter's end, as they
  have since October 2022. The default is `catches may-cross`.
- **`overs 20`** is the most that the innings could last. A book with a delivery in a later over
  doesn't fit.
- **`target 151`** is the score that wins. Nothing is bowled once the score has reached it, which can
  settle what would otherwise be marked. The winning ball may pass it, and the side needn't reach it.
  This line and `overs` are optional, take a whole number from 1, and apply with or without `--at`.

### The bowlers' marks
Each delivery in an over is one of these marks.

| Mark | Means |
|-|-|
| `.` | Nothing against the bowler. It may hide byes or leg byes. |
| `4` | Runs off the bat. |
| `W`, `wd+W` | The bowler's wicket, from a fair ball or a wide. |
| `b2`, `lb1` | Byes or leg byes that the scorer did mark. |
| `wd`, `wd+2` | A wide, and any runs on top of its penalty. |
| `nb`, `nb+4`, `nb+b1` | A no-ball. `nb` may hide byes, and the 4 may be off the bat or extras. |
| `.+p5`, `W+p5`, `nb+1+p5` | Any mark above, with penalty runs. A mark without `+p` may hide an award. |

### Run outs and retirements
A run out or a retirement has no mark, and may come on any ball that isn't a `W`, except as below. Both
batters may leave after one ball, even a `W`, if at least one of them is `retired` or `retired out`.
Both then fell at the score after that ball, and the next two may take either end, even with
`catches never-cross`.

Nobody is `run out`, or out `obstructing the field`, on a ball that was dead by then:
- **A boundary,** which is any ball from which four or more runs were taken: off the bat, as byes or
  leg byes, marked or hidden, or on top of a wide or a no-ball. The one run for the call doesn't count,
  and nor do penalty runs, so `wd+3` allows a run out and `wd+4` doesn't. An all-run four is treated as
  a boundary.
- **The winning ball,** on which the score reaches the `target`.

### Balls faced
Any batter's line may end with the balls that they faced, after any fall, even if they're not out.

    batter Ede   | bowled  | Ames | 5 | fell at 10 | 4 balls
    batter Frost | not out |      | 8 | 6 balls

The count is for their whole innings, with no-balls and without wides. It's a whole number from 0, and
then `balls` or `ball`. Only a sequence that gives them just that many fits, with or without `--at`. So
it can change the records and settle what would otherwise be marked, and a miscounted number can get the
book refused or give [wrong records](#limits). Correct it, or leave it off.

### A batter who comes back
A batter who retires and comes back has a second line, `NAME (resumed)`, at the place where they came
back in.

    batter Ames           | retired |      | 1
    batter Birch          | caught  | Khan | 0
    batter Cole           | run out |      | 1
    batter Ames (resumed) | not out |      | 1

Where a book lists both that and NAME, they're one person. The resumed line comes in only after NAME has
retired and then missed at least one delivery of any kind. The book is refused if NAME isn't an earlier
line that says `retired`, and `retired out` won't do. The two lines keep their own names and figures in
the output. With no NAME listed, it's a name like any other. A third visit is
`NAME (resumed) (resumed)`.

## The records
[examples/village.json](examples/village.json) is the whole output for the book at the top. It
has the `total`, the `deliveries`, and the `inferred_stretches`. This is one delivery:

    {"number":19,"over":3,"ball":5,"score":{"runs":25,"wickets":1},
     "bowler":"Khan","striker":"Birch","non_striker":"Cole","call":"fair","bat_runs":0,
     "extras":{"wides":0,"no_balls":0,"byes":0,"leg_byes":0},
     "out":{"batter":"Birch","how":"run_out"},"inferred":["score","striker","out"]}

- `score` is the score before the ball, so a replay can start from any record.
- `over` and `ball` count from 1. If `call` is `wide` or `no_ball`, the next record repeats them.
- On a ball with penalty runs, `extras` ends with them, as in `"penalties":5`. No other record has
  that key.
- If both batters left, `also_out` comes straight after `out`, in the same shape. No other record has
  that key. `out` names the one who didn't retire or, if both did, the earlier in the batting order. A
  doubt about either is marked as `out`.
- `inferred` names the fields that some other fitting sequence has differently. Here, Birch could
  have been run out a ball earlier. A field that isn't named is the same in every fitting sequence.
- A stretch, such as `{"first":18,"last":19,"inferred":["score","striker","out"]}`, is an unbroken
  run of records with something inferred.

## Situations
`--at 18.3` asks for the moment straight after 18 overs and 3 valid balls, before any wide or no-ball
that follows. `18` means `18.0`, and `0.0` is the start. `--at all` asks for every moment that has a
delivery after it. The output gains a last key, `situations`, with one on each line, and is otherwise
the same. A badly written moment exits with 2. So does one with no delivery after it, and the message
gives the last that has one.

This chase is [examples/chase.txt](examples/chase.txt):

    # Nether Stoke need 15 from two overs
    batter Ede   | bowled  | Ames | 5 | fell at 10
      4 1
    batter Frost | not out |      | 8
      2 2 4
    batter Gale  | not out |      | 1
      1

    bowler Cole | 1-0-7-0
      4 . 1 . 2 .
    bowler Ames | 0.5-0-8-1
      wd W 1 . 2 4

    byes 2
    overs 2
    target 15
    total 17/1

`tmp/main --at 0.3 examples/chase.txt` prints [examples/chase.json](examples/chase.json), which ends
with 10 needed off 9:

    {"at":"0.3","next":4,"score":{"runs":5,"wickets":0},"needed":10,"balls_left":9,
     "bowler":"Cole","striker":"Frost","non_striker":"Ede",
     "batters":[{"name":"Ede","status":"in","runs":5,"balls":3,"inferred":[]},
                {"name":"Frost","status":"in","runs":0,"balls":0,"inferred":[]},
                {"name":"Gale","status":"to_come","runs":0,"balls":0,"inferred":[]}],
     "bowlers":[{"name":"Cole","balls":3,"maidens":0,"runs":5,"wickets":0,"inferred":[]},
                {"name":"Ames","balls":0,"maidens":0,"runs":0,"wickets":0,"inferred":[]}],
     "inferred":["score","needed"]}

The two byes could have come from the second ball, so it may have been 8 off 9. They had come by the
time that Ede fell at 10, so nothing is inferred at `--at 1.2`, with 4 needed off 4.

- `next` is the number of the record that's bowled next. `score`, `bowler`, `striker` and
  `non_striker` are as in that record.
- `needed` is the target less the runs, and `balls_left` counts the valid balls left in the allowed
  overs. Each is null without its line in the book.
- `batters` and `bowlers` have everyone, in the book's order, with their figures so far.
- A batter's `status` is `to_come`, `in`, or how they left, as in the records. Their `balls` include
  no-balls and leave out wides. A bowler's `balls` are the valid ones, and a maiden counts once it's
  complete.
- A batter who has left has the book's own balls faced, if it gives them, and those aren't inferred if
  it's certain that they've left. One who is still in has their count so far.
- A player's `inferred` names the fields that some other fitting sequence has differently at the same
  moment, even if it gets there at another record number. The situation's own does so for its keys,
  and names `batters` or `bowlers` if anyone there has something inferred. So a figure can be certain
  after a marked stretch, and a guess when the next record is unmarked.

## Limits
- **The formats** of the book and the records are this command's own, and it reads and writes no others.
- **Wides and no-balls follow today's Laws.** Each costs one run on top of any that are taken, and is
  charged to the bowler. A book from before 2000 may not add up until it's adjusted.
- **The listed order is trusted,** of both batters and bowlers, and is never marked as inferred. A book
  with the openers the wrong way round is usually refused, but may be accepted with wrong records.
- **The search has no limit** on time or memory. See [Time and memory](#time-and-memory).
- **An over that two bowlers shared** is refused, with one exception. If the first bowler sent down only
  no-balls or wides, and the innings ended with a complete over, those balls can pass for an extra over
  at the end. That takes a total that reaches the `target`, or their line being numbered as that extra
  over. The records are then **wrong, and not marked as inferred.** Giving the line its true number gets
  the book refused.
- **Some rare events can't be written down.** A book with an over of seven balls, "hit the ball twice",
  "handled the ball" or "timed out" is refused. A book with one of these may be refused, or
  **accepted with wrong records that aren't marked as inferred:**
  - a short run
  - an over of five balls, which is put last if it fits there
  - a batter who leaves without being at the crease for a ball
  - a run out or an obstruction on an all-run four
- **A non-striker who is run out backing up, straight after a wicket or a boundary,** can give **wrong
  records that aren't marked as inferred,** or get the book refused. Every dismissal has to come on a
  ball, and that ball can't have this one, so it's put on another. With the over `W .` and both openers
  out at 0, record 2 still has the second opener in, at 0/1 and not 0/2. The book can't tell that from a
  run out on the second ball. The same goes for `4 .` with a fall at 4.
- **A miscounted number of balls faced is trusted.** If no sequence fits it, the book is refused. But
  another sequence may, and then the **records are wrong, and needn't be marked as inferred.** When one
  ball was moved to the next batter in 400 made-up 50-over books with falls, 53 came out that way. Leave
  off a number that you doubt.

## Time and memory
An ordinary innings of 50 overs takes well under a second and about 20 MB. One of 100 to 200 overs
with no over numbers usually takes a second or two at most, but the cost varies widely between books that
look alike. The search has no limit, so **a hard book can take minutes and gigabytes, or run out of
memory.** These make a book harder:
- Overs that fit in many orders, as maidens do, are the main cause. Thirty unnumbered maidens with four
  run outs take several seconds.
- Many unmarked byes, leg byes or penalty runs add to the cost.
- Balls faced can make a book fifty times slower or more, most of all if only some batters have them.
  Even 50 overs can then take over 30 seconds, if they're also full of unmarked byes.
- `--at` takes up to a little over twice as long, for one moment or for all.

If the command says that it's still searching, stop it and **number some of the overs.** Numbering a
fifth of them, with a fifth of the falls, brought every 200-over book that we timed down to under half a
second, or ten seconds with balls faced. It also helps to give the falls of wicket, to mark the extras
on their balls, and to give every batter's balls faced or nobody's.

## What's proved, checked and tested
The proofs start from the book once it's been read, and stop at the records and situations before
they're turned into JSON. They don't show that a good book is accepted, or that the right things are
marked as inferred: both are only tested. [src/promises.stet](src/promises.stet) states the rules from
the records' own fields.

**Proved** of the records:
- A batter who has left, as `out` or as `also_out`, is never at the crease again under that name, and
  one who hasn't is still in for the next ball.
- A wide or a no-ball never counts toward the six, and an over ends on its sixth valid ball.
- The batters change ends after odd runs or at the end of the over, and stay if both or neither
  happen.
- The next batter in the order takes the place of one who leaves, or the other end if the two had
  crossed. If both leave, the next two come in, at either end. The search chooses the crossings and
  those ends.
- Penalty runs add to the team's runs, and don't change the ends, the over or the wickets.
- Each record's score is that of the records before it.

**Proved** of the situations:
- Each is exactly what the printed records before `next` come to: the moment, the score, what's
  needed and left, and every player's status and figures.
- The batters who are `in` are just the two at the crease.
- They come in order.

**Proved** of the inferred marks:
- Comparing two possible deliveries marks exactly the fields in which their records would differ.
- The marks that are handed to the records and situations go on the delivery or moment that they
  belong to. Finding the marks and handing them over is only tested.

**Checked on every run.** That the search finds a right sequence isn't proved. So the one that it chose
is played afresh before anything is printed, and the command panics if any of these is false. It's
proved that this check is never skipped, and that records which pass it keep these rules:
- Every batter's runs and any balls faced, every bowler's figures, the byes, the leg byes, the
  penalties and the total are the book's. Penalty runs count in the total, and for no batter or bowler.
- Of two batters who leave together, `also_out` is one who retired, and the later in the order if both
  did.
- One bowler bowls a whole over, and another bowls the next.
- Nothing is bowled after the allowed overs, or once the target is reached.
- Nobody is run out, or out obstructing, on a boundary or the winning ball.
- `NAME (resumed)` isn't at the crease until a listed NAME has retired and then missed a delivery. So a
  batter is never at the crease with himself, and one who was dismissed never resumes.

Once that check has passed, it's also proved of each situation that:
- Playing on from `next` ends with the book's total, its batters' runs, and its bowlers' balls, runs and
  wickets. That the maidens then come out right is only tested.
- A batter who has left has any balls faced that the book gives, and any other reaches them by playing
  on.
- At least one run is needed if the book has a `target`, and one ball is left if it has `overs`.

The check covers these too, but that it does so rightly is only tested:
- The deliveries follow each batter's scores, dismissal and fall of wicket, each bowler's marks, the
  over numbers and the order of the bowlers. Every listed batter comes in.
- Each run, dismissal and crossing is possible from its kind of ball, and `catches never-cross` is
  obeyed.

The other fitting sequences, from which the marks come, aren't checked.

**Only tested:**
- Every guess is marked and nothing else is, and a book is refused only if nothing fits. The records and
  situations of made-up innings are compared with a model that lists every possible match, for up to
  about five overs, and with a second model for longer ones. The innings have chases, run outs, balls
  faced and batters who come back, and some are miscopied on purpose. The models and the search share
  our reading of the Laws.
- Those comparisons stop at 100 overs. They stop at 50 for situations, for balls faced and for miscopied
  books, and by 15 for penalty runs, for batters who come back and for chases that may not fit.
- A batter's balls faced from the book aren't marked once they've certainly left.
- An over with no valid ball needs its number or the target, and a shared over is refused except as
  "Limits" says.
- Every moment that was asked for gets a situation.
- The book and the moment are read rightly. Of this, it's only proved that no two batters or two bowlers
  share a name.
- The JSON text, the stretches, the messages and the exit codes are right.

All the books are made up. No real scorebook has been tried.

## Working on it
`stet prove` proves the claims, and `stet test --scripts` runs the tests. [NOTES.md](NOTES.md) lists the
rules that must always hold.

In src/, `parse` reads a book, `audit` checks its sums, and `search` finds a sequence and what's in doubt.
`verify` then checks that sequence afresh, and `records` and `situations` write it out. The tests'
`scorer` and `model` call none of that code, and `compare_records` and `compare_situations` hold the
program to them. To add a case, put NAME.txt in test/cases, and beside it the output as NAME.json, or as
NAME.at-18.3.json for `--at 18.3`.
