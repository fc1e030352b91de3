#!/bin/sh
# Follows README.md's steps for closing and reopening a year, on folders that a colleague owns. Root
# stands in for each person, without the capabilities that would let it ignore permissions.
set -eu

fail() { echo "$*"; exit 1; }
plainly() { setpriv --bounding-set=-all --inh-caps=-all "$@"; }
books() { plainly "$PROGRAM" "$@"; }

touch probe
if ! { chown 4242 probe && books --help; } > log 2>&1; then
  echo "this needs root and setpriv" > "$SKIP_FILE"
  exit 0
fi

export BOOKS_OFFICE=office
umask 007
mkdir -m 2770 office
mkdir -p office/acme/2025 office/acme/2026 ann
for year in 2025 2026; do echo 'first' > "office/acme/$year/vat"; done
chmod a-w office/acme/2025
books init

# Ann's check-in has left the folders hers.
books checkout acme --by Ann --into ann
books checkin ann/acme
find office/acme -type d -exec chown 4242 {} +

plainly chmod a-w office/acme/2026
plainly chmod ug+w office/acme/2025

books checkout acme --by Ann --into ann --replace
for year in 2025 2026; do echo 'Ann' > "ann/acme/$year/vat"; done
books checkin ann/acme > out || [ $? = 4 ]
grep -qF '2026/vat (in a closed folder)' out || fail "2026 wasn't closed"
[ "$(cat office/acme/*/vat | xargs)" = 'Ann first' ] || fail 'the wrong year changed'
[ "$(stat -c %a office/acme/* | xargs)" = '2770 2550' ] || fail 'the modes are wrong'
