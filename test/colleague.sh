#!/bin/sh
# Checks in over files and folders that a colleague owns. Root stands in for the bookkeeper, without
# the capabilities that would let it ignore permissions or see who has a file open.
set -eu

fail() { echo "$*"; exit 1; }
books() { setpriv --bounding-set=-all --inh-caps=-all "$PROGRAM" "$@"; }
give_away() { chown 4242 "$@"; }

touch probe
if ! { give_away probe && books --help && grep 1 /proc/sys/fs/protected_hardlinks; } > log 2>&1; then
  echo "this needs root, setpriv and protected hard links" > "$SKIP_FILE"
  exit 0
fi

export BOOKS_OFFICE=office
umask 007
mkdir -m 2770 office
mkdir office/acme ann
echo 'ledger 0' > office/acme/ledger
books init

# The colleague's program has the ledger open as it's replaced, and writes afterward.
give_away office/acme/ledger
books checkout acme --by Ann --into ann
echo 'ledger 1' > ann/acme/ledger
exec 3>> office/acme/ledger
books checkin ann/acme
echo 'late entry' >&3
exec 3>&-
[ "$(xargs < office/_replaced/acme/claim-1/ledger)" = 'ledger 0 late entry' ] ||
  fail 'the late entry was lost'

# Checks in a change to 2026/vat while the colleague has `$1` open. Just the files that follow are
# to be kept.
check_in_over() {
  open=$1
  shift
  rm -rf ann/acme office/_replaced
  books checkout acme --by Ann --into ann
  echo 'one more' >> ann/acme/2026/vat
  exec 3>> "office/acme/$open"
  books checkin ann/acme
  echo 'late entry' >&3
  exec 3>&-
  grep -q 'late entry' office/_replaced/acme/*/"$open" || fail "the late entry in $open was lost"
  found=$(cd office/_replaced/acme/* && find . -type f | cut -c 3- | sort | xargs)
  [ "$found" = "$*" ] || fail "expected to keep $*, but kept $found"
  rm -rf office/.books/clients/acme/scratch
}

mkdir office/acme/2025 office/acme/2026
for file in 2025/final 2026/rates 2026/vat; do echo "$file" > "office/acme/$file"; done

# Ann can't link to these files, so even the untouched ones are replaced, by copies. Nobody can be
# writing to the read-only one.
give_away office/acme/ledger office/acme/2025/final
chmod 640 office/acme/ledger
chmod 440 office/acme/2025/final
check_in_over ledger 2026/vat ledger

# She can't take anything out of these folders.
give_away -R office/acme/2025 office/acme/2026
chmod 660 office/acme/2025/final
chmod 2550 office/acme/2025
chmod 2750 office/acme/2026
check_in_over 2026/vat 2026/vat

# She can do neither.
give_away -R office/acme/2026
chmod 640 office/acme/2026/*
check_in_over 2026/vat 2026/rates 2026/vat

# She adopts a colleague's review. If she can't write to it, she can't move it to another folder.
adopt_with_mode() {
  rm -rf ann/acme office/_reviews office/_replaced
  books checkout acme --by Ann --into ann
  books revoke acme "$(books status acme | grep -c '^  claim')"
  echo "$1" > ann/acme/new
  books checkin ann/acme || [ $? = 4 ]
  give_away -R office/_reviews/*
  chmod "$1" office/_reviews/*
  code=0
  books adopt office/_reviews/* --by Carol || code=$?
  [ "$code" = "$2" ] || fail "the adoption exited with $code"
  cmp ann/acme/new office/acme/new
  cmp ann/acme/new office/$3/safe-to-adopt/new
  rm -rf office/.books/clients/acme/scratch
}

adopt_with_mode 2770 0 '_replaced/acme/*-review'
adopt_with_mode 2750 4 '_reviews/*-rescued-*'

# She can take a copy though she can't look for tickets in a folder above the one that she's in.
mkdir -p home/desk
BOOKS_OFFICE=$PWD/office
(cd home/desk && chmod 700 .. && give_away .. && books read-only acme --into .)

# A colleague's old copy that she can't read stops a replacement. One that she can't remove is left
# hidden, and stops the next. Neither stop uses a claim.
replace_stops() {
  history=$(books status acme)
  code=0
  books checkout acme --by Ann --into laptop --replace || code=$?
  [ "$code" = 3 ] && [ "$(books status acme)" = "$history" ] || fail "it exited with $code"
}

mkdir laptop
books checkout acme --by Bob --into laptop
books checkin laptop/acme
give_away -R laptop/acme
replace_stops
chmod -R a+rX,go-w laptop/acme
books checkout acme --by Ann --into laptop --replace 2> log
grep -q "couldn't tidy up" log || fail 'nothing warned of the leftover'
books checkin laptop/acme
replace_stops
rm -r laptop/.acme.books-trash
books checkout acme --by Ann --into laptop --replace
