# What the scripts here expect of the built program. Each of these ends the script if it's let down,
# and says what it found.

fail() {
  echo "$*"
  exit 1
}

# Runs a command, saves what it prints in the files out and err, and checks its exit code.
expect_exit() {
  expected_code=$1
  shift
  code=0
  "$@" > out 2> err || code=$?
  [ "$code" = "$expected_code" ] ||
    fail "$*: expected exit code $expected_code, but got $code: $(cat err)"
}

# expect_text FILE TEXT
expect_text() {
  grep -qF -- "$2" "$1" || fail "expected '$2' in $1, which begins: $(head -c 500 "$1")"
}

# expect_lines FILE TEXT COUNT, for how many lines have that text.
expect_lines() {
  found=$(grep -cF -- "$2" "$1" || true)
  [ "$found" = "$3" ] || fail "expected $3 lines with '$2' in $1, but got $found"
}

expect_empty() {
  [ ! -s "$1" ] || fail "expected nothing in $1, but got: $(head -c 500 "$1")"
}
