#!/bin/sh
# Runs README.md's examples as they're shown, in order, and checks what it says of them.
set -eu

fail() { echo "$*"; exit 1; }
readme=$(dirname "$0")/../README.md

books() {
  code=0
  "$PROGRAM" "$@" >> printed || code=$?
  [ "$code" = 0 ] || echo "$code $*" >> other-codes
}

sed -n '/^```sh$/,/^```$/p' "$readme" | grep -v '^```' > examples
. ./examples

[ "$(cat other-codes)" = '4 checkin bob/acme' ] || fail "exit codes: $(cat other-codes)"
[ "$(xargs < office/acme/ledger.csv)" = 'opening balance March April June' ] ||
  fail 'the ledger was not restored'
[ -f office/acme/vat.txt ] || fail 'the review was not adopted'

# Its indented lines show what's printed.
sed -n 's/…$//; s/^    //p' "$readme" > shown
while IFS= read -r line; do
  grep -qF -- "$line" printed || fail "nothing printed '$line'"
done < shown
