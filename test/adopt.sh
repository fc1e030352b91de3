#!/bin/sh
# Adopts reviews on a real disk, with open files and odd names, and kills a large adoption.
set -eu

fail() { echo "$*"; exit 1; }
same() { diff -rq -x .books-ticket.json "$1" "$2" > /dev/null; }

# Runs the program, saves what it prints in the file out, and checks its exit code.
books() {
  expected=$1
  shift
  code=0
  "$PROGRAM" "$@" > out 2>&1 || code=$?
  [ "$code" = "$expected" ] || fail "$*: expected exit code $expected, but got $code: $(cat out)"
}

printed() { grep -qF -- "$1" out || fail "expected '$1', but got: $(cat out)"; }

export BOOKS_OFFICE="$PWD/office"
mkdir -p office/acme office/big ann
odd_name=$(printf 'caf\351\nmenu')
for file in ledger notes "$odd_name"; do echo 'first' > "office/acme/$file"; done
books 0 init
books 0 checkout acme --by Ann --into ann
books 0 revoke acme 1
for file in ledger notes "$odd_name"; do echo 'Ann' > "ann/acme/$file"; done
echo 'office' > "office/acme/$odd_name"
books 4 checkin ann/acme
review=$(echo "$BOOKS_OFFICE"/_reviews/*)

# A merge that's still open in an editor may be half saved.
exec 3>> "$review/safe-to-adopt/ledger"
books 1 adopt "$review" --by Carol
printed 'safe-to-adopt/ledger is open in another program'
books 0 adopt "$review" --by Carol --preview
exec 3>&-

# A review can't be moved while it has the program's working folder in it.
for place in . safe-to-adopt; do
  (cd "$review/$place" && books 1 adopt "$review" --by Carol && printed 'outside')
done

# An edit that keeps the file's size and time is still one, and a new time alone is none.
touch -r office/acme/ledger stamp
echo 'later' > office/acme/ledger
touch -r stamp office/acme/ledger
touch -d 2040-01-01 office/acme/notes

# It doesn't matter if the working folder has gone.
mkdir gone
(cd gone && rmdir ../gone && "$PROGRAM" adopt "$review" --by Carol --take "$odd_name") > out ||
  [ $? = 4 ]
printed 'conflicting    ledger (changed in the office since the review)'
printed '2 adopted, 0 already there, 0 kept, 1 conflicting'
cmp "ann/acme/$odd_name" "office/acme/$odd_name"

# A program in the office has the ledger open while it's replaced, and writes afterward.
exec 3>> office/acme/ledger
books 4 adopt office/_reviews/acme-claim-2-left --by Carol --take ledger
echo 'late entry' >&3
exec 3>&-
same office/acme ann/acme || fail 'the work was not adopted'
grep -q 'late entry' office/_reviews/*rescued*/ledger || fail 'the late entry was lost'
books 1 adopt office/_reviews/*rescued* --by Carol
rm -r office/_reviews

# Of 10,000 files, half are moved, and a 100 MB database is changed.
for year in 2001 2002; do
  mkdir "office/big/$year"
  head -c 5000000 /dev/urandom | split -b 1000 -a 4 -d - "office/big/$year/receipt-"
done
head -c 100000000 /dev/urandom > office/big/database
books 0 checkout big --by Ann --into ann
books 0 read-only big --into ann
books 0 revoke big 1
echo 'one more entry' >> ann/big/database
mkdir ann/big/2003
mv ann/big/2001/* ann/big/2003
books 4 checkin ann/big
review=$(echo office/_reviews/*)
cp -r "$review" as-reviewed

for seconds in 0.3 0.6 0.9 1.2 1.5 2 2.5 3 600; do
  code=0
  timeout -s KILL "$seconds" "$PROGRAM" adopt "$review" --by Carol > /dev/null || code=$?
  [ "$code" = 0 ] || [ "$code" = 137 ] || fail "the adoption exited with $code"
  books 0 status big
  printed 'big: in the office'
  if grep -q 'claim 2' out; then break; fi
  same office/big ann/big-read-only && same "$review" as-reviewed || fail 'not wholly undone'
done

printed 'adopted from claim 1'
same office/big ann/big || fail 'the adoption was incomplete'
same office/_replaced/big/claim-2-review as-reviewed || fail 'the review was not kept whole'
[ ! -e "$review" ] || fail 'the review is still there'
rm -rf ann/big-read-only/2002
same office/_replaced/big/claim-2 ann/big-read-only || fail 'the replaced files were not kept'
