#!/bin/sh
# Tests the commands that run and exit, on real files.
set -eu
. "$(dirname "$0")/common.sh"

expect_exit 0 "$PROGRAM" --help
expect_text out usage
expect_exit 2 "$PROGRAM" once
expect_exit 1 "$PROGRAM" once night
test ! -e night

set_up_night
send a 1 30 20
expect_exit 0 "$PROGRAM" once night
has_votes 30,20

expect_exit 0 "$PROGRAM" summary night SP 'São Paulo'
expect_text out 'Lead: tied'
expect_exit 1 "$PROGRAM" summary night PE 'São Paulo'
expect_text err 'São Paulo'
test ! -s out
expect_exit 1 "$PROGRAM" summary night ''
expect_exit 2 "$PROGRAM" summary night PE Recife a

# Nothing but a small regular file is read, so none of these can hang the count or get into it.
report b 1 5 5 > outside.json
ln -s ../../outside.json night/inbox/link.json
mkfifo night/inbox/pipe.json
mkdir night/inbox/folder.json
truncate -s 2G night/inbox/huge.json
send a 2 31 20
expect_exit 3 "$PROGRAM" once night
for name in link pipe folder huge; do expect_text err "\"$name.json\": refused"; done
has_votes 31,20

# A file may have 1 MiB, and no more.
rm -r night/inbox/*
{ report b 1 5 5; yes ''; } | head -c 1048577 > night/inbox/b.json
expect_exit 3 "$PROGRAM" once night
has_votes 31,20
truncate -s 1M night/inbox/b.json
expect_exit 0 "$PROGRAM" once night
has_votes 36,25
