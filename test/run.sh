#!/bin/sh
# Tests the output and exit codes of the built program.
set -eu
. "$(dirname "$0")/helpers.sh"

cat > old.sieve <<'END'
if header :contains "subject" "invoice" { fileinto "Bills"; stop; }
if address :domain "from" "shop.example" { discard; }
END
expect_exit 0 "$PROGRAM" convert old.sieve --out new.txt
expect_line new.txt 'when sender ends with "@shop\.example" and not subject contains "invoice"'

printf 'From: Shop <news@shop.example>\nSubject: Your INVOICE\n\nHello\n' > bill.eml
expect_exit 0 "$PROGRAM" compare old.sieve new.txt bill.eml
expect_line out 'bill\.eml: same: move to "Bills"'

expect_exit 2 "$PROGRAM" convert missing --out new.txt
expect_line err 'no such file or folder'

expect_exit 0 "$PROGRAM" --help
expect_line out usage
