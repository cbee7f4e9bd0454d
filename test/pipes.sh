#!/bin/sh
# Puts a named pipe at each name in the night's folder, and runs each command. None may wait for it.
set -eu
. "$(dirname "$0")/common.sh"

# tally ARGUMENT...: a command that hangs exits with 137.
tally() { timeout -s KILL 10 "$PROGRAM" "$@"; }

# put_pipe HOW PATH: begins a night with version 2 of a held, and puts a pipe or a link to one there.
put_pipe() {
  rm -rf night
  cp -R usual night
  rm -r "$2"
  case $1 in
    pipe) mkfifo "$2" ;;
    link) mkfifo night/pipe && ln -s "$PWD/night/pipe" "$2" ;;
  esac
}

# expect_results ANA,BRUNO
expect_results() {
  test -f night/public/results.json
  has_votes "$1"
}

set_up_night
send a 1 30 20
expect_exit 0 tally once night
send a 2 25 20
expect_exit 0 tally once night
mv night usual

for how in pipe link; do
  for path in night/election.json night/state/ledger.json night/state; do
    for command in 'once night' 'watch night' 'held night' 'summary night' \
      'approve night a 2' 'reject night a 2'; do
      put_pipe $how $path
      expect_exit 1 tally $command
      expect_text err $path
      test -p $path
      expect_results 30,20
    done
  done

  for path in night/inbox night/public; do
    put_pipe $how $path
    expect_exit 1 tally once night
    expect_text err $path
  done

  put_pipe $how night/public/results.json
  expect_exit 0 tally held night
  expect_exit 0 tally summary night
  expect_exit 0 tally once night
  expect_results 30,20

  put_pipe $how night/public/results.json
  expect_exit 0 tally approve night a 2
  expect_results 25,20

  # A pipe isn't results, so it's no sign that a ledger has been lost.
  put_pipe $how night/public/results.json
  rm -r night/state
  expect_exit 0 tally once night
  expect_results 25,20
done
