#!/bin/sh
# Checks in over files and folders that a colleague owns. Root stands in for the bookkeeper, without
# the capabilities that would let it ignore permissions or see who has a file open.
set -eu

fail() { echo "$*"; exit 1; }
books() { setpriv --bounding-set=-all --inh-caps=-all "$PROGRAM" "$@"; }
give_away() { chown 4242 "$@"; }

touch probe
if ! { give_away probe && books --help; } > /dev/null 2>&1; then
  echo "files can't be given away here, or capabilities dropped" > "$SKIP_FILE"
  exit 0
fi

export BOOKS_OFFICE=office
umask 007
mkdir -m 2770 office
mkdir office/acme ann
echo 'ledger 0' > office/acme/ledger
books init

# The colleague's program has the ledger open as it's replaced, and writes afterward.
give_away office/acme/ledger
books checkout acme --by Ann --into ann
echo 'ledger 1' > ann/acme/ledger
exec 3>> office/acme/ledger
books checkin ann/acme
echo 'late entry' >&3
exec 3>&-
[ "$(xargs < office/_replaced/acme/claim-1/ledger)" = 'ledger 0 late entry' ] ||
  fail 'the late entry was lost'
