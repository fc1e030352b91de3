#!/bin/sh
# Takes two offices through the same week, as someone whose own group isn't the staff's. Only one
# has the setgid bit, and both have to end up just as open.
set -eu

touch probe
if ! chgrp 5000 probe 2> log; then
  echo "this needs root" > "$SKIP_FILE"
  exit 0
fi

books() { "$PROGRAM" --office office "$@" > log || [ $? = 4 ]; }

week() (
  mkdir "$1"
  cd "$1"
  umask 007
  mkdir -p office/acme/2026 office/acme/payroll ann
  for file in ledger notes 2026/vat payroll/pay; do echo 'first' > "office/acme/$file"; done
  chgrp -R 5000 office
  chgrp -R 5001 office/acme/payroll
  find office -type d -exec chmod "$1" {} +

  umask 077
  books init
  books checkout acme --by Ann --into ann
  mkdir -p ann/acme/2027/01
  for file in ledger vat.txt 2026/vat 2027/01/vat payroll/bonus; do
    echo 'Ann' > "ann/acme/$file"
  done
  echo 'office' > office/acme/2026/vat
  books checkin ann/acme
  mv office/_reviews/* office/_reviews/first

  mkdir -p ann/acme/2028/01
  for file in ledger 2028/01/vat; do echo 'later' > "ann/acme/$file"; done
  books checkin ann/acme
  books adopt office/_reviews/acme-* --by Carol
  find office -printf '%p %G %m\n' | sed -E 's/[0-9a-f]{32}/TOKEN/; s/ 2(...)$/ \1/' | sort
)

week g+s > with-bit
week g-s > without-bit
diff with-bit without-bit
grep -q 'acme/payroll/bonus 5001 660' without-bit
grep -q 'acme/2028/01/vat 5000 660' without-bit
