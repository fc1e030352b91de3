#!/bin/sh
# A client with 10,000 files and a 200 MB database, whose check-in is killed again and again.
set -eu

fail() { echo "$*"; exit 1; }
same() { diff -rq -x .books-ticket.json "$1" "$2" > /dev/null; }

export BOOKS_OFFICE=office
mkdir -p office/big ann
for year in $(seq 2001 2020); do
  mkdir "office/big/$year"
  head -c 500000 /dev/urandom | split -b 1000 -a 3 -d - "office/big/$year/receipt-"
done
head -c 200000000 /dev/urandom > office/big/database

"$PROGRAM" init
"$PROGRAM" checkout big --by Ann --into ann
"$PROGRAM" read-only big --into ann
same office/big ann/big || fail 'the copy differs from the office copy'

echo 'one more entry' >> ann/big/database
rm -r ann/big/2001
mv ann/big/2002 ann/big/2021
for seconds in 0.2 0.4 0.6 0.8 1.1 1.5; do
  code=0
  timeout -s KILL "$seconds" "$PROGRAM" checkin ann/big > /dev/null || code=$?
  [ "$code" = 0 ] || [ "$code" = 137 ] || fail "the check-in exited with $code"
  case $("$PROGRAM" status) in
    'big: out to Ann'*'(claim 1)') same office/big ann/big-read-only || fail 'not the old copy' ;;
    'big: in the office') same office/big ann/big || fail 'not the new copy' ;;
    *) fail "unexpected status: $("$PROGRAM" status)" ;;
  esac
done

"$PROGRAM" checkin ann/big > /dev/null
same office/big ann/big || fail 'the check-in was incomplete'
(cd ann/big-read-only && rm -rf 200[3-9] 201? 2020)
same office/_replaced/big/claim-1 ann/big-read-only || fail 'the replaced files were not kept'
[ "$(ls office/.books/clients/big | xargs)" = '1.claim.json 1.ended.json lists lock' ] ||
  fail 'scratch work was left behind'
