# Helpers for the scripts beside this file. Each runs in an empty folder, and tests $PROGRAM.

# Makes the folder night, for an election between Ana and Bruno in the districts a and b.
set_up_night() {
  mkdir -p night/inbox
  cat > night/election.json <<'END'
{"candidates": ["Ana", "Bruno"], "districts": [
  {"id": "a", "state": "PE", "city": "Recife", "registered": 100},
  {"id": "b", "state": "SP", "city": "São Paulo", "registered": 100}]}
END
}

# report DISTRICT SEQUENCE ANA BRUNO: prints a district file.
report() {
  echo "{\"district\": \"$1\", \"sequence\": $2, \"registered\": 100," \
    "\"votes\": {\"Ana\": $3, \"Bruno\": $4}, \"blank\": 0, \"null\": 0, \"total\": $(($3 + $4))}"
}

# send DISTRICT SEQUENCE ANA BRUNO: replaces the district's file by a rename.
send() {
  report "$@" > night/inbox/.new
  mv night/inbox/.new "night/inbox/$1.json"
}

# has_votes ANA,BRUNO: tests the national total.
has_votes() { grep -qsF "\"national\":{\"votes\":[$1]" night/public/results.json; }

# expect_exit CODE COMMAND...: saves what the command prints in the files out and err.
expect_exit() {
  expected_code=$1
  shift
  code=0
  "$@" > out 2> err || code=$?
  if [ "$code" != "$expected_code" ]; then
    echo "$*: expected exit code $expected_code, but got $code: $(cat err)"
    exit 1
  fi
}

expect_text() {
  grep -qF -- "$2" "$1" || { echo "expected '$2' in $1, but got: $(cat "$1")"; exit 1; }
}
