#!/bin/sh
# Runs the built program, $PROGRAM, on hard books and on a very long one.
set -eu

count_records() { grep -c '"number":' out; }
count_situations() { grep -c '"at":' out; }

book=$(dirname "$0")/bare-innings.txt
"$PROGRAM" "$book" > out 2> err
[ "$(count_records)" = 637 ]
grep -qF "$(sed -n 's|^total \(.*\)/\(.*\)|"total": {"runs":\1,"wickets":\2}|p' "$book")" out
[ ! -s err ]

# Unmarked byes mustn't multiply the work. The time limit only stops a search that has run away.
timeout 30 "$PROGRAM" "$(dirname "$0")/two-day-innings.txt" > out 2> err
[ "$(count_records)" = 1047 ]
[ ! -s err ]

# It has no retirement and no penalty runs, so the rules for those mustn't change a byte of it.
[ "$(cksum < out)" = "1482642789 293049" ]

# Nor may they multiply the work of comparing situations, which leaves the records as they were.
grep '"number":' out > records
timeout 30 "$PROGRAM" --at all "$(dirname "$0")/two-day-innings.txt" > out
grep '"number":' out | cmp - records
[ "$(count_situations)" = 1034 ]

# This takes about a tenth of a second. The time limit leaves room for a busy machine.
timeout 5 "$PROGRAM" --at all "$(dirname "$0")/fifty-over-chase.txt" > out
[ "$(count_situations)" = 300 ]

# Counting balls mustn't multiply the work either. Each batter is given the balls that they face in
# the records, and has just those in every situation once they've left.
for name in fifty-over-chase two-day-innings; do
  book=$(dirname "$0")/$name.txt
  "$PROGRAM" "$book" | grep '"number":' | grep -v '"call":"wide"' > faced
  awk 'NR == FNR { sub(/.*"striker":"/, ""); sub(/".*/, ""); balls[$0]++; next }
    $1 == "batter" { $0 = $0 " | " balls[$2] + 0 " balls" }
    { print }' faced "$book" > counted
  timeout 30 "$PROGRAM" --at all counted > out 2> err
  [ ! -s err ]

  grep -oE '"name":"[^"]*","status":"[a-z_]*","runs":[0-9]*,"balls":[0-9]*' out |
    grep -vE '"status":"(in|to_come)"' |
    sed 's/"name":"\([^"]*\)".*:/\1 /' | sort -u > shown
  awk '$1 == "batter" { print $2, $(NF - 1) }' counted | sort > given
  [ "$(wc -l < shown)" -ge 7 ]
  [ -z "$(comm -23 shown given)" ]
done

# Unmarked penalty runs mustn't make a long search either, though any ball could have them.
sed 's|^total 579/10|penalties 5 5 5\
total 594/10|' "$(dirname "$0")/two-day-innings.txt" > awarded
timeout 30 "$PROGRAM" awarded > out 2> err
[ "$(count_records)" = 1047 ]
[ "$(grep -c '"penalties":5' out)" = 3 ]
[ ! -s err ]

# Thirty maidens and four run outs fit together in so many ways that the search says it's long, once.
awk 'BEGIN {
  for (n = 1; n <= 6; n++) print "batter " n " | " (n <= 4 ? "run out" : "not out") " | | 0"
  for (n = 1; n <= 5; n++) {
    print "bowler " n " | 6-6-0-0"
    for (i = 0; i < 6; i++) print "  . . . . . ."
  }
  print "total 0/4"
}' > maidens
"$PROGRAM" maidens > out 2> err
[ "$(count_records)" = 180 ]
[ "$(grep -c 'still searching' err)" = 1 ]

# An innings far longer than any that's been played mustn't run out of stack. Every ball is a
# single, so nothing is in doubt.
awk 'BEGIN {
  for (n = 1; n <= 2; n++) {
    print "batter " n " | not out | | 60000"
    for (i = 0; i < 10000; i++) print "  1 1 1 1 1 1"
    print "bowler " n " | 10000-0-60000-0"
    for (i = 0; i < 10000; i++) print "  1 1 1 1 1 1"
  }
  print "total 120000/0"
}' > long
"$PROGRAM" long > out
[ "$(count_records)" = 120000 ]
grep -qF '"inferred_stretches": []' out

timeout 60 "$PROGRAM" --at all long > out
[ "$(count_situations)" = 120000 ]
if grep -qF '"inferred":["' out; then exit 1; fi

sed 's/^batter .*/& | 60000 balls/' long > counted
timeout 60 "$PROGRAM" --at all counted | cmp - out

# A batter retires after each of 3,000 balls, and half the lines are those of one who comes back.
# Three lines later is as soon as that can be, and two is too soon.
comebacks() {
  awk -v gap="$1" 'BEGIN {
    for (n = 0; n < 3002; n++) {
      name = n % (2 * gap) < gap ? n : (n - gap) " (resumed)"
      print "batter " name " | " (n < 3000 ? "retired | | 0 | fell at " 2 * (n + 1) : "not out | | 0")
    }
    for (n = 1; n <= 2; n++) {
      print "bowler " n " | 250-250-0-0"
      for (i = 0; i < 250; i++) print "  b2 b2 b2 b2 b2 b2"
    }
    printf "byes"
    for (i = 0; i < 3000; i++) printf " 2"
    print "\ntotal 6000/0"
  }'
}

comebacks 3 | timeout 30 "$PROGRAM" > out
[ "$(count_records)" = 3000 ]
if comebacks 2 | timeout 30 "$PROGRAM" > out 2> err; then exit 1; fi
grep -q 'no sequence of deliveries fits' err
