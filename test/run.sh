#!/bin/sh
# Takes the built program through an office's week, on a real disk.
set -eu

fail() { echo "$*"; exit 1; }

# Runs the program, saves what it prints in the file out, and checks its exit code.
books() {
  expected=$1
  shift
  code=0
  "$PROGRAM" "$@" > out 2>&1 || code=$?
  [ "$code" = "$expected" ] || fail "$*: expected exit code $expected, but got $code: $(cat out)"
}

printed() { grep -qF -- "$1" out || fail "expected '$1', but got: $(cat out)"; }
has_mode() { [ "$(stat -c %a "$1")" = "$2" ] || fail "$1 has mode $(stat -c %a "$1"), not $2"; }

export BOOKS_OFFICE=office
umask 002
mkdir -m 2770 office
mkdir -p office/acme/2026
echo 'ledger 0' > office/acme/ledger
echo 'vat 0' > office/acme/2026/vat

# A strict umask doesn't lock colleagues out of the records.
umask 077
books 0 init
has_mode office/.books/clients 2770
books 0 status
printed 'acme: in the office'

# Of twenty processes at once, one gets the client.
for n in $(seq 20); do
  mkdir "desk$n"
  ("$PROGRAM" checkout acme --by "Clerk $n" --into "desk$n" 2> /dev/null && code=0 || code=$?
   echo "$code" >> codes) > /dev/null &
done
wait
[ "$(grep -cx 0 codes) $(grep -cx 1 codes)" = '1 19' ] || fail "exit codes: $(cat codes)"
mv desk*/acme first-copy
rmdir desk*
has_mode first-copy 700
has_mode office/.books/clients/acme/lock 660
diff -r -x .books-ticket.json office/acme first-copy

mkdir bob
books 0 read-only acme --into bob
has_mode bob/acme-read-only/2026/vat 440
diff -r office/acme bob/acme-read-only

books 0 revoke acme 1 --reason 'off sick'
books 0 checkout acme --by Bob --into bob
printed '(claim 2)'

# The revoked copy comes back. It has an edit that kept the file's size and time, and a file that
# has only a new time. It's refused while a program has its books open.
echo 'ledger 1' > first-copy/ledger
touch -r office/acme/ledger first-copy/ledger
touch -d 2040-01-01 first-copy/2026/vat
exec 3>> first-copy/ledger
books 1 checkin first-copy
printed 'first-copy/ledger is open in another program'
exec 3>&-
books 4 checkin first-copy
printed '1 untouched, 1 safe to adopt, 0 conflicting'
cmp first-copy/ledger office/_reviews/*/safe-to-adopt/ledger
diff -r office/acme bob/acme-read-only

# Bob adopts it, and checks in. The office's permissions stay, and so does an untouched file.
cp office/_reviews/*/safe-to-adopt/ledger bob/acme/ledger
rm -r office/_reviews/*
odd_name=$(printf 'caf\351\nmenu')
echo 'receipt' > "bob/acme/$odd_name"
chmod 640 office/acme/ledger
chmod 2550 office/acme/2026
inode=$(stat -c %i office/acme/2026/vat)
books 0 checkin bob/acme
diff -r -x .books-ticket.json office/acme bob/acme
has_mode office/acme 2775
has_mode office/acme/2026 2550
has_mode office/acme/ledger 640
has_mode "office/acme/$odd_name" 660
[ "$(stat -c %i office/acme/2026/vat)" = "$inode" ] || fail 'an untouched file was replaced'
chmod u+w office/acme/2026

# A program in the office has the ledger open while a check-in replaces it, and writes afterward.
mkdir ann
books 0 checkout acme --by Ann --into ann
echo 'ledger 2' > ann/acme/ledger
exec 3>> office/acme/ledger
books 4 checkin ann/acme
echo 'late entry' >&3
exec 3>&-
cmp ann/acme/ledger office/acme/ledger
[ "$(cd office/_reviews/*rescued* && ls && tail -n 1 ledger)" = 'ledger
late entry' ] || fail 'the late entry was lost'

# A review is no more open than its client's folder, and the folder of reviews can be removed.
rm -r office/_reviews ann/acme
chmod 2750 office/acme
books 0 checkout acme --by Ann --into ann
echo 'ledger 3' > ann/acme/ledger
echo 'ledger 4' > office/acme/ledger
books 0 status
books 4 checkin ann/acme
has_mode office/_reviews/acme-claim-4-* 2750
has_mode office/_reviews/acme-claim-4-*/conflicting/returned/ledger 640

# A private subfolder stays private in a review, and colleagues can clear out a read-only one.
rm -r office/_reviews ann/acme
mkdir office/acme/payroll
echo 'pay 0' > office/acme/payroll/pay
chmod 2550 office/acme/2026
books 0 checkout acme --by Ann --into ann
books 0 revoke acme 5
echo 'pay 1' > ann/acme/payroll/pay
echo 'vat 1' > ann/acme/2026/vat
books 4 checkin ann/acme
has_mode office/_reviews/*/safe-to-adopt/payroll 2700
has_mode office/_reviews/*/conflicting/returned/2026 2770
chmod u+w office/acme/2026

# A pipe is refused by name, and nothing waits on it.
mkfifo office/acme/pipe
rm -r bob/acme
books 3 checkout acme --by Bob --into bob
printed 'office/acme/pipe'
books 0 status acme
printed 'acme: in the office'
