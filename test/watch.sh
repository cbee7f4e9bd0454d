#!/bin/sh
# Tests the watcher against the real kernel: its events, its locks and its signals.
set -eu
. "$(dirname "$0")/common.sh"

# wait_for TEST...: waits up to twenty seconds for the test to pass.
wait_for() {
  for _ in $(seq 400); do
    if "$@"; then return; fi
    sleep 0.05
  done
  echo "still not true: $*"
  cat log
  exit 1
}

logged() { grep -qF -- "$1" log; }

# start INTERVAL
start() {
  "$PROGRAM" watch night --rescan "$1" 2> log 3>&- &
  watcher=$!
}

# stop SIGNAL EXIT_CODE
stop() {
  kill "-$1" $watcher
  expect_exit "$2" wait $watcher
}

set_up_night
trap 'kill -KILL $watcher 2> /dev/null || true' EXIT

# With an hour between scans, only events can bring these in.
start 1h
wait_for has_votes 0,0
send a 2 30 20
wait_for has_votes 30,20
report b 1 1 1 > night/inbox/b.json
wait_for has_votes 31,21

# An editor works beside the watcher.
send a 3 25 20
wait_for logged 'held version 3 of a'
has_votes 31,21
expect_exit 0 "$PROGRAM" approve night a 3
has_votes 26,21

# The kernel's queue overflows while the watcher is stopped, so this file's event is dropped.
kill -STOP $watcher
for n in $(seq "$(cat /proc/sys/fs/inotify/max_queued_events)"); do
  : >> "night/inbox/.noise$((n % 2))"  # The kernel would merge the events of a single name.
done
send a 4 25 21
kill -CONT $watcher
wait_for has_votes 26,22

# The inbox is removed, and later made again.
rm -r night/inbox
wait_for logged "can't watch the inbox"
mkdir night/inbox
send b 2 2 2
wait_for has_votes 27,23

# After a kill, an older file doesn't get in, and a file that's still open waits for its close.
stop KILL 137
send a 1 50 50
exec 3> night/inbox/b.json
report b 3 3 3 >&3
start 1h
wait_for logged 'older than the accepted one'
logged 'still open for writing'
has_votes 27,23
exec 3>&-
wait_for has_votes 28,24

# A file is still open when its event comes, and its last close brings no other, being elsewhere.
ln night/inbox/a.json other_name
exec 3>> other_name
report a 5 26 21 > night/inbox/a.json
sleep 1
has_votes 28,24
exec 3>&-
wait_for has_votes 29,24
stop TERM 143

# No event says that a hard link is complete, or that a link leads to another inbox.
send a 1 50 50
mv night/inbox night/first
ln -s first night/inbox
start 1s
wait_for logged 'older than the accepted one'
report b 4 4 4 > elsewhere
ln elsewhere night/inbox/linked.json
wait_for has_votes 30,25
mkdir night/second
report b 5 5 5 > night/second/b.json
ln -sfn second night/inbox
wait_for has_votes 31,26
stop HUP 129
