#!/bin/sh
# Runs the built program, $PROGRAM, on the demo, with real driver processes.
set -eu

demo=$(dirname "$0")/../demo
export SWITCHES=switches

# Runs the worker with any further options, and checks its exit code.
expect_exit() {
  expected=$1
  shift
  code=0
  "$PROGRAM" --network "$demo/network.json" --state state "$@" > out || code=$?
  [ "$code" = "$expected" ] || { echo "expected exit code $expected, not $code"; cat out; exit 1; }
}

expect_text() {
  grep -qF -- "$2" "$1" || { echo "expected '$2' in $1, but got: $(cat "$1")"; exit 1; }
}

# A mistyped driver loses none of the requests.
expect_exit 3 --driver ./missing < "$demo/messages.jsonl"
expect_exit 3 --driver "$demo" < /dev/null

# Nor does one that's still being installed. Linux won't run a file that's open for writing.
cp "$demo/driver.py" installing
if { env ./installing; } 3>> installing 2>&1 | grep -q busy; then
  expect_exit 3 --driver ./installing < /dev/null 3>> installing
fi

expect_exit 1 --driver "$demo/driver.py" < /dev/null
expect_text out '"event":"confirmed","id":"r2"'
expect_text out '"event":"undone","id":"r3"'
expect_text out '"event":"flagged","id":"r4"'
expect_text out 'no working path would be left to lab'
expect_text out '"event":"confirmed","id":"p1","requester":"ann","backout":[{"switch":"theatre-2"'
expect_text switches/core-2.saved '{"mtu": "1500", "vlan": "20"}'
expect_text switches/icu-1.saved '{"vlan": "20"}'
expect_text switches/icu-2.running '{"mtu": "1500", "vlan": "10"}'

expect_exit 0 --driver "$demo/driver.py" <<'END'
{"type":"withdraw","id":"r4"}
{"type":"link_up","link":"lab-south"}
END
expect_text switches/office-1.saved '{"mtu": "1500", "vlan": "40"}'
expect_text out '"event":"confirmed","id":"r6"'

# A driver that hangs is stopped, and its switch is then counted as down.
printf '#!/bin/sh\nsleep 60\n' > hangs
chmod +x hangs
head -n 1 "$demo/messages.jsonl" | expect_exit 1 --driver ./hangs --timeout 200ms
expect_text out 'read failed: timed out'
expect_text out '"event":"switch_down","switch":"icu-1"'

expect_exit 0 --driver "$demo/driver.py" --retry 1ms < /dev/null
expect_text out '"event":"switch_up","switch":"icu-1"'
