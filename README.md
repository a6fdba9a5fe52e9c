# scorebook

A cricket scorebook lists each bowler's deliveries and each batter's scores separately. This command
interleaves them into one sequence that says who faced every ball, and marks what it had to guess.

    stet build
    tmp/main examples/village.txt

It reads one innings, from a file or from standard input, and prints JSON. It exits with 1 if no
sequence fits the book, with 2 if the book can't be read, and with 3 if the output was lost. Standard
error says which line doesn't add up, or how far the best attempt got.

## The book

    # Little Wold's three overs against Nether Stoke
    batter Ames  | caught  | Khan | 7  | fell at 22
      4 1 2
    batter Birch | run out |      | 13 | fell at 25
      2 6 4 1
    batter Cole  | not out |      | 2
      1 1
    batter Dunn  | not out |      | 3
      3

    bowler Khan | 2-0-13-1
      . 4 . 1 . 2
      W 1 1 1 . 3
    bowler Lee  | 1-0-14-0
      2 wd . . nb+6 . 4 .

    leg-byes 1
    total 28/2

- **`batter NAME | HOW OUT | BOWLER | RUNS`**, with their scores, and no dots, indented below. List
  the batters as they came in, starting with the one who faced first, and leave out any who didn't
  bat. HOW OUT is `not out`, `bowled`, `caught`, `lbw`, `stumped`, `hit wicket`, `run out`,
  `obstructing the field`, `retired` or `retired out`. The bowler may be blank if it's unknown, and
  `| fell at N`, the team's score at the time, may be left off.
- **`bowler NAME | OVERS-MAIDENS-RUNS-WICKETS`**, with an indented line for each over. List the
  bowlers as they came on. If you know an over's place in the innings, begin its line with it, as in
  `7: . . 4 . 1 .`
- **`byes`** and **`leg-byes`** list all of each, in the order that they were scored.
- **`penalties`** lists all the awards of penalty runs to the batting side in the same way, as in
  `penalties 5 5`. Each comes with one delivery, of any kind, and a delivery has one at most. It joins
  the team's score on that ball, so it counts toward a `fell at` there. It goes to no batter or bowler,
  doesn't spoil a maiden, and changes neither the ends nor whether the ball counts.
- **`total RUNS/WICKETS`** is required.
- **`catches never-cross`** says that a new batter always takes the caught batter's end, as they
  have since October 2022. The default is `catches may-cross`.

| Mark | Means |
|-|-|
| `.` | Nothing against the bowler. It may hide byes or leg byes. |
| `4` | Runs off the bat. |
| `W`, `wd+W` | The bowler's wicket, from a fair ball or a wide. |
| `b2`, `lb1` | Byes or leg byes that the scorer did mark. |
| `wd`, `wd+2` | A wide, and any runs on top of its penalty. |
| `nb`, `nb+4`, `nb+b1` | A no-ball. `nb` may hide byes, and the 4 may be off the bat or extras. |
| `.+p5`, `W+p5`, `nb+1+p5` | Any mark above, with penalty runs. A mark without `+p` may hide an award. |

A run out or a retirement has no mark, and may come on any ball that isn't a `W`. Both batters may
leave after one ball, even a `W`, if at least one of them is `retired` or `retired out`. Both then fell
at the score after that ball, and the next two may take either end, even with `catches never-cross`.

## Limits
- **The formats** of the book and the records are this command's own, and it reads and writes no others.
- **Wides and no-balls follow today's Laws.** Each costs one run on top of any that are taken, and is
  charged to the bowler. A book from before 2000 may not add up until it's adjusted.
- **The listed order is trusted,** of both batters and bowlers, and is never marked as inferred. A book
  with the openers the wrong way round is usually refused, but may be accepted with wrong records.
- **The search has no limit** on time or memory. See "Time and memory" below.
- **Some rare events can't be written down.** A book with an over of seven balls, an over that two
  bowlers shared, "hit the ball twice", "handled the ball" or "timed out" is refused. A book with one
  of these may be refused, or **accepted with wrong records that aren't marked as inferred:**
  - a short run
  - an over of five balls, which is put last if it fits there
  - a batter who leaves without being at the crease for a ball

## The records
[examples/village.json](examples/village.json) is the whole output for that book. It has the `total`,
the `deliveries`, and the `inferred_stretches`. This is one delivery:

    {"number":19,"over":3,"ball":5,"score":{"runs":25,"wickets":1},
     "bowler":"Khan","striker":"Birch","non_striker":"Cole","call":"fair","bat_runs":0,
     "extras":{"wides":0,"no_balls":0,"byes":0,"leg_byes":0},
     "out":{"batter":"Birch","how":"run_out"},"inferred":["score","striker","out"]}

- `score` is the score before the ball, so a replay can start from any record.
- `over` and `ball` count from 1. If `call` is `wide` or `no_ball`, the next record repeats them.
- On a ball with penalty runs, `extras` ends with them, as in `"penalties":5`. No other record has
  that key.
- If both batters left, `also_out` comes straight after `out`, in the same shape. No other record has
  that key. `out` names the one who didn't retire or, if both did, the earlier in the batting order. A
  doubt about either is marked as `out`.
- `inferred` names the fields that some other fitting sequence has differently. Here, Birch could
  have been run out a ball earlier. A field that isn't named is the same in every fitting sequence.
- A stretch, such as `{"first":18,"last":19,"inferred":["score","striker","out"]}`, is an unbroken
  run of records with something inferred.

## Time and memory
The search has no limit, and its cost varies widely between books that look alike. Numbering some of
the overs helps most. These are made-up innings with six bowlers, three dots in four, and an unmarked
bye or leg bye every seven or eight overs. Each row has 48 books.

| Overs, at most | Over numbers and falls | Median | Slowest |
|-|-|-|-|
| 50 | none | under 0.1 s | 0.1 s, 20 MB |
| 110 | none | under 0.1 s | 1 s, 60 MB |
| 200 | none | 1 s | 24 s, 660 MB |
| 200 | a fifth | under 0.1 s | 0.3 s, 20 MB |
| 200 | all | under 0.1 s | under 0.1 s, 20 MB |

The slowest isn't a limit. Overs that fit in many orders, as maidens do, can still make a book
without over numbers take minutes, or run out of memory. Unmarked penalty runs add to the cost: three
awards take one innings of 173 overs from 0.7 s to 1.6 s, and thirty take it to 5 s.

## What's proved, checked and tested
The proofs start from the book once it's been read, and stop at the records before they're turned
into JSON. [src/promises.stet](src/promises.stet) states the rules from the records' own fields.

**Proved** of the records:
- A batter who has left, as `out` or as `also_out`, is never at the crease again, and one who hasn't
  is still in for the next ball.
- A wide or a no-ball never counts toward the six, and an over ends on its sixth valid ball.
- The batters change ends after odd runs or at the end of the over, and stay if both or neither
  happen. The next batter in the order takes the place of one who leaves, and goes to the other end
  just if the two had crossed. If both leave, the next two come in. Whether they had crossed, and which
  end each of two new batters takes, is the search's choice.
- Penalty runs add to the team's runs, and change neither the ends, the over nor the wickets.
- Each record's score is that of the records before it.
- Comparing two rival deliveries marks exactly the fields in which their records would differ, and a
  record can't differ in any other way. Finding the rivals is only tested.

**Checked on every run.** The search's sequence is played afresh before anything is printed, and the
command panics if any of these is false. It's proved that no records are printed without that check.
- Every batter's runs, every bowler's figures, the byes, the leg byes, the penalties and the total
  are the book's. It's proved that the records then add up to them too, by the players' names, with
  penalty runs counted in the total and for no batter or bowler.
- Of two batters who leave together, `also_out` is one who retired, and the later in the order if both
  did. It's proved that the records then name them so.
- One bowler bowls a whole over, and another bowls the next. It's proved that the records then do.
- The deliveries on which the inferred fields were worked out are the ones that were played. It's
  proved that each record then shows its own delivery, with that delivery's inferred fields.
- The deliveries follow each batter's scores and dismissal, each bowler's marks, the over numbers
  and the order of the bowlers. Every listed batter comes in, and each run and dismissal is possible
  from its kind of ball. That this part of the check is itself right is only tested.

Only the chosen sequence is checked, and not its rivals.

**Only tested:**
- That every guess is marked and nothing else is, and that a book is refused only if nothing fits.
  The search is compared with a model that lists every possible match, on 1,120 books of up to 32
  deliveries. A second model, which has to agree with the first, covers 324 innings of up to about
  20 overs with a side of eleven, sixteen of 50 overs and four of 100. Books that may not fit are
  only compared up to 50 overs, and books with penalty runs up to 13. The models and the search
  share our reading of the Laws.
- Reading the book, apart from a proof that no two batters or two bowlers share a name.
- The JSON text, the stretches, the messages and the exit codes.

All the books are made up. No real scorebook has been tried.
