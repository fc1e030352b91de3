#!/bin/sh
# Two checkouts on a real disk, with strace granting every lock without taking it. The simulated
# machine can't do that to the locks that std itself takes while it saves a file.
set -eu

fail() { echo "$*"; exit 1; }

if ! strace -o /dev/null -e inject=flock:retval=0 true 2> /dev/null; then
  echo "strace can't run here" > "$SKIP_FILE"
  exit 0
fi

export BOOKS_OFFICE=office
mkdir -p office/acme ann bob
echo 'ledger 0' > office/acme/ledger
"$PROGRAM" init

# Waits this long before each rename that refuses to replace, such as the one that makes the claim.
check_out() {
  code=0
  strace -f -o /dev/null -e inject=flock,fcntl:retval=0 -e inject=renameat2:delay_enter="$2" \
    "$PROGRAM" checkout acme --by "$1" --into "$1" || code=$?
  echo "$code $1" >> codes
}

# Bob writes his claim while Ann is about to publish hers.
check_out ann 2s &
sleep 1
check_out bob 2s
wait

[ "$(cut -c 1 codes | sort | xargs)" = '0 1' ] || fail "exit codes: $(cat codes)"
winner=$(sed -n 's/^0 //p' codes)
"$PROGRAM" status | grep -q "out to $winner" || fail "$winner won, but: $("$PROGRAM" status)"
"$PROGRAM" checkin "$winner/acme"
