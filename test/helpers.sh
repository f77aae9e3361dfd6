# What the scripts in this folder share. Each of them runs in an empty folder, with the built
# program in $PROGRAM. A check that fails names the last command, and so the set that it was given.

fail() {
  echo "$last_command: $1"
  exit 1
}

# Runs a command, saves what it prints in the files out and err, and checks its exit code.
expect_exit() {
  expected_code=$1
  shift
  last_command="$*"
  code=0
  "$@" > out 2> err || code=$?
  [ "$code" = "$expected_code" ] ||
    fail "expected exit code $expected_code, but got $code: $(cat err)"
}

# Takes a file, and a regular expression that some line of it has to match.
expect_line() {
  grep -q -- "$2" "$1" || fail "expected '$2' in $1, which ends: $(tail -n 3 "$1" | cut -c 1-200)"
}

# Takes a file, a regular expression, and how many of the file's lines have to match it.
expect_count() {
  count=$(grep -c -- "$2" "$1" || true)
  [ "$count" = "$3" ] || fail "expected $3 lines with '$2' in $1, but got $count"
}
