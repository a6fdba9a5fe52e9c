#!/bin/sh
# Runs the built program, $PROGRAM, on hard books and on very long ones. Each function that's listed
# at the end is one check, and a failure names it. The time limits leave room for a busy machine, and
# only stop a search that has run away.
set -eu
here=$(dirname "$0")
. "$here/expect.sh"

two_days=$here/two-day-innings.txt

# accept_within SECONDS ARGUMENT...
accept_within() {
  seconds=$1
  shift
  expect_exit 0 timeout "$seconds" "$PROGRAM" "$@"
}

expect_records() { expect_lines out '"number":' "$1"; }
expect_situations() { expect_lines out '"at":' "$1"; }

a_bare_innings_is_not_a_long_search() {
  book=$here/bare-innings.txt
  expect_exit 0 "$PROGRAM" "$book"
  expect_records 637
  expect_text out "$(sed -n 's|^total \(.*\)/\(.*\)|"total": {"runs":\1,"wickets":\2}|p' "$book")"
  expect_empty err
}

unmarked_byes_are_not_a_long_search() {
  accept_within 30 "$two_days"
  expect_records 1047
  expect_empty err
}

# Very many sequences fit this book, and the same one has to be chosen every time, with the same
# marks. The output is too long to keep, so its checksum stands for it. Change that only if the
# choice or the format is meant to change.
a_long_book_always_gives_the_same_output() {
  accept_within 30 "$two_days"
  sum=$(cksum < out)
  [ "$sum" = "1482642789 293049" ] || fail "the output's checksum and size are now $sum"
}

situations_leave_a_long_books_records_alone() {
  accept_within 30 "$two_days"
  grep '"number":' out > records
  accept_within 30 --at all "$two_days"
  grep '"number":' out | cmp - records
  expect_situations 1034
}

# This takes about a tenth of a second.
the_situations_of_fifty_overs_are_quick() {
  accept_within 5 --at all "$here/fifty-over-chase.txt"
  expect_situations 300
}

# Prints the book, with each batter given the balls that they face in its records.
with_balls_faced() {
  "$PROGRAM" "$1" | grep '"number":' | grep -v '"call":"wide"' > faced
  awk 'NR == FNR { sub(/.*"striker":"/, ""); sub(/".*/, ""); balls[$0]++; next }
    $1 == "batter" { $0 = $0 " | " balls[$2] + 0 " balls" }
    { print }' faced "$1"
}

# A batter who has left has just the book's balls faced, in every situation.
balls_faced_are_kept_without_a_long_search() {
  for name in fifty-over-chase two-day-innings; do
    with_balls_faced "$here/$name.txt" > "$name.counted"
    accept_within 30 --at all "$name.counted"
    expect_empty err

    grep -oE '"name":"[^"]*","status":"[a-z_]*","runs":[0-9]*,"balls":[0-9]*' out |
      grep -vE '"status":"(in|to_come)"' |
      sed 's/"name":"\([^"]*\)".*:/\1 /' | sort -u > shown
    awk '$1 == "batter" { print $2, $(NF - 1) }' "$name.counted" | sort > given
    [ "$(wc -l < shown)" -ge 7 ] || fail "$name: fewer than seven batters are shown as having left"
    comm -23 shown given > "$name.miscounted"
    expect_empty "$name.miscounted"
  done
}

unmarked_penalty_runs_are_not_a_long_search() {
  sed 's|^total 579/10|penalties 5 5 5\
total 594/10|' "$two_days" > awarded
  accept_within 30 awarded
  expect_records 1047
  expect_lines out '"penalties":5' 3
  expect_empty err
}

# Thirty maidens and four run outs fit together in very many ways.
a_long_search_says_so_once() {
  awk 'BEGIN {
    for (n = 1; n <= 6; n++) print "batter " n " | " (n <= 4 ? "run out" : "not out") " | | 0"
    for (n = 1; n <= 5; n++) {
      print "bowler " n " | 6-6-0-0"
      for (i = 0; i < 6; i++) print "  . . . . . ."
    }
    print "total 0/4"
  }' > maidens
  expect_exit 0 "$PROGRAM" maidens
  expect_records 180
  expect_lines err 'still searching' 1
}

# It's far longer than any that's been played. Every ball is a single, so nothing is in doubt.
an_endless_innings_does_not_run_out_of_stack() {
  awk 'BEGIN {
    for (n = 1; n <= 2; n++) {
      print "batter " n " | not out | | 60000"
      for (i = 0; i < 10000; i++) print "  1 1 1 1 1 1"
      print "bowler " n " | 10000-0-60000-0"
      for (i = 0; i < 10000; i++) print "  1 1 1 1 1 1"
    }
    print "total 120000/0"
  }' > long
  expect_exit 0 "$PROGRAM" long
  expect_records 120000
  expect_text out '"inferred_stretches": []'

  accept_within 60 --at all long
  expect_situations 120000
  expect_lines out '"inferred":["' 0
  mv out uncounted

  sed 's/^batter .*/& | 60000 balls/' long > counted
  accept_within 60 --at all counted
  cmp out uncounted
}

# Prints a book in which a batter retires after each of 3,000 balls. Half the lines are those of one
# who comes back, so many lines after their first.
comebacks() {
  awk -v gap="$1" 'BEGIN {
    for (n = 0; n < 3002; n++) {
      name = n % (2 * gap) < gap ? n : (n - gap) " (resumed)"
      print "batter " name " | " (n < 3000 ? "retired | | 0 | fell at " 2 * (n + 1) : "not out | | 0")
    }
    for (n = 1; n <= 2; n++) {
      print "bowler " n " | 250-250-0-0"
      for (i = 0; i < 250; i++) print "  b2 b2 b2 b2 b2 b2"
    }
    printf "byes"
    for (i = 0; i < 3000; i++) printf " 2"
    print "\ntotal 6000/0"
  }'
}

# Three lines later is as soon as a batter can be back, and two is too soon.
many_batters_may_come_back_but_not_too_soon() {
  comebacks 3 > in_time
  accept_within 30 < in_time
  expect_records 3000

  comebacks 2 > too_soon
  expect_exit 1 timeout 30 "$PROGRAM" < too_soon
  expect_text err 'no sequence of deliveries fits'
}

trap '[ $? = 0 ] || echo "this check failed: $check"' EXIT
for check in \
  a_bare_innings_is_not_a_long_search \
  unmarked_byes_are_not_a_long_search \
  a_long_book_always_gives_the_same_output \
  situations_leave_a_long_books_records_alone \
  the_situations_of_fifty_overs_are_quick \
  balls_faced_are_kept_without_a_long_search \
  unmarked_penalty_runs_are_not_a_long_search \
  a_long_search_says_so_once \
  an_endless_innings_does_not_run_out_of_stack \
  many_batters_may_come_back_but_not_too_soon
do
  "$check"
done
