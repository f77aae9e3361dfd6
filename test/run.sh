#!/bin/sh
# Tests the output and exit codes of the built program, $PROGRAM. It runs in an empty folder.
set -eu

# Runs a command, saves what it prints in the files out and err, and checks its exit code.
expect_exit() {
  expected_code=$1
  shift
  code=0
  "$@" > out 2> err || code=$?
  if [ "$code" != "$expected_code" ]; then
    echo "$*: expected exit code $expected_code, but got $code: $(cat err)"
    exit 1
  fi
}

expect_text() {
  grep -qF -- "$2" "$1" || { echo "expected '$2' in $1, but got: $(cat "$1")"; exit 1; }
}

cat > old.sieve <<'END'
if header :contains "subject" "invoice" { fileinto "Bills"; stop; }
if address :domain "from" "shop.example" { discard; }
END
expect_exit 0 "$PROGRAM" convert old.sieve --out new.txt
expect_text new.txt 'when sender ends with "@shop.example" and not subject contains "invoice"'

printf 'From: Shop <news@shop.example>\nSubject: Your INVOICE\n\nHello\n' > bill.eml
expect_exit 0 "$PROGRAM" compare old.sieve new.txt bill.eml
expect_text out 'bill.eml: same: move to "Bills"'

expect_exit 2 "$PROGRAM" convert missing --out new.txt
expect_text err 'no such file or folder'

expect_exit 0 "$PROGRAM" --help
expect_text out usage
