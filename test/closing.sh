#!/bin/sh
# Follows README.md's steps for closing and reopening a year, on folders that a colleague owns. Root
# stands in for each person, without the capabilities that would let it ignore permissions.
set -eu

fail() { echo "$*"; exit 1; }
books() { setpriv --bounding-set=-all --inh-caps=-all "$PROGRAM" "$@"; }

touch probe
if ! { chown 4242 probe && books --help; } > log 2>&1; then
  echo "this needs root and setpriv" > "$SKIP_FILE"
  exit 0
fi

export BOOKS_OFFICE=office
umask 007

give_folders_to() { find office/acme -type d -exec chown "$1" {} +; }
lend() { books checkout acme --by Ann --into ann --replace; }

# Takes who owns the folders, whether the client is in or out, and who owns them at the next
# check-in. Whoever checked in last also has a folder there that nobody else can read.
try_with() (
  mkdir "$1-$2-$3"
  cd "$1-$2-$3"
  mkdir -m 2770 office
  mkdir -p office/acme/2025/q1 office/acme/2026/q1 ann
  mkdir -m 700 office/acme/payroll
  for year in 2025 2026; do echo 'first' > "office/acme/$year/q1/vat"; done
  chmod a-w office/acme/2025
  books init
  lend
  books checkin ann/acme
  if [ "$2" = out ]; then lend; fi

  give_folders_to "$1"
  books close acme 2026
  books reopen acme 2025
  give_folders_to "$3"
  chown 0 office/acme/payroll

  for round in one two; do
    if [ "$2" = in ] || [ "$round" = two ]; then lend; fi
    for year in 2025 2026; do echo "$round" > "ann/acme/$year/q1/vat"; done
    books checkin ann/acme > out || [ $? = 4 ]
    grep -qF '2026/q1/vat (in a closed folder)' out || fail "$*: 2026 wasn't closed"
    [ "$(cat office/acme/*/q1/vat | xargs)" = "$round first" ] || fail "$*: the wrong year changed"
    [ "$(stat -c %a office/acme/20* | xargs)" = '2770 2550' ] || fail "$*: the modes are wrong"
  done
)

for owner in 0 4242; do
  for place in in out; do
    for later_owner in 0 4242; do try_with "$owner" "$place" "$later_owner"; done
  done
done
