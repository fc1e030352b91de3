#!/bin/sh
# Checks a client out over its old copy on a real disk, and kills that with 10,000 files.
set -eu

fail() { echo "$*"; exit 1; }
same() { diff -rq -x .books-ticket.json "$1" "$2" > /dev/null; }
replace() { "$PROGRAM" checkout big --by Ann --into "${1:-ann}" --replace; }

# Takes an exit code and a part of the message, and then where the copy is to go.
stops() {
  code=0
  message=$(replace "${3:-ann}" 2>&1) || code=$?
  case "$code $message" in "$1 "*"$2"*) ;; *) fail "expected $1 and '$2': $code $message" ;; esac
  [ "$("$PROGRAM" status big | wc -l)" = 2 ] || fail "a claim was made despite '$2'"
}

export BOOKS_OFFICE="$PWD/office"
mkdir -p office/big ann
echo 'ledger 0' > office/big/ledger
"$PROGRAM" init
replace
"$PROGRAM" checkin ann/big

exec 3>> ann/big/ledger
stops 1 'ann/big/ledger is open in another program'
exec 3>&-

(cd ann/big && stops 1 'Run checkout from outside it' ..)

mkfifo ann/big/pipe
stops 3 'ann/big/pipe'
rm ann/big/pipe

ln -s ../../office ann/big/link
stops 3 'ann/big/link'
rm ann/big/link

# An edit is found though it kept the file's size and time.
echo 'ledger 1' > ann/big/ledger
touch -r office/big/ledger ann/big/ledger
stops 1 'never checked in, such as ledger'
echo 'ledger 0' > ann/big/ledger

for year in $(seq 2001 2020); do
  mkdir "office/big/$year"
  head -c 500000 /dev/urandom | split -b 1000 -a 3 -d - "office/big/$year/receipt-"
done
replace
"$PROGRAM" checkin ann/big > /dev/null

cp -a office/big before
rm -r office/big/2001
mv office/big/2002 office/big/2021
for seconds in 0.3 0.6 0.9 1.2 1.5 1.8 2.2; do
  code=0
  timeout -s KILL "$seconds" "$PROGRAM" checkout big --by Ann --into ann --replace || code=$?
  [ "$code" = 0 ] || [ "$code" = 137 ] || fail "the checkout exited with $code"
  [ ! -e ann/big ] || same ann/big before || same ann/big office/big || fail 'the copies are mixed'
  if [ "$(ls -A ann)" = big ] && [ -e ann/big/2021 ]; then break; fi
done

[ "$(ls -A ann)" = big ] && [ -e ann/big/2021 ] || replace
[ "$(ls -A ann)" = big ] || fail "leftovers: $(ls -A ann)"
same ann/big office/big || fail 'not the new copy'
"$PROGRAM" checkin ann/big | grep -q '^big, claim 3: Ann' || fail 'not claim 3'
