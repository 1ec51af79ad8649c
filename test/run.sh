#!/bin/sh
# Tests the output and exit codes of the built program, $PROGRAM. It runs in an empty folder.
set -eu

# Runs a command, saves what it prints in the files out and err, and checks its exit code.
expect_exit() {
  expected_code=$1
  shift
  code=0
  "$@" > out 2> err || code=$?
  if [ "$code" != "$expected_code" ]; then
    echo "$*: expected exit code $expected_code, but got $code: $(cat err)"
    exit 1
  fi
}

expect_text() {
  grep -qF -- "$2" "$1" || { echo "expected '$2' in $1, but got: $(cat "$1")"; exit 1; }
}

cat > season.json <<'END'
{"year": 2027, "minimum_hectares": 20, "quotas": [{"class": "adult_male", "tags": 1}],
 "land": {"holdings": [{"name": "Ash", "owner": "Ann", "hectares": 30},
                       {"name": "Birch", "owner": "Bo", "hectares": 20}]}}
END
echo '{"year": 2027, "unused": [{"class": "adult_male", "number": 1}]}' > report.json

mkdir records
expect_exit 0 "$PROGRAM" start records/book.json
expect_exit 0 "$PROGRAM" allocate records/book.json season.json
expect_text out '1  Ash    Ann'

expect_exit 0 "$PROGRAM" reassign records/book.json report.json
expect_exit 0 "$PROGRAM" show records/book.json
expect_text out '1  Birch  Bo      handed back by Ann'

expect_exit 1 "$PROGRAM" reassign records/book.json report.json
expect_text err 'already been reassigned'

expect_exit 0 "$PROGRAM" rename records/book.json Ann 'Zoë'
expect_text out '1  Birch  Bo      handed back by Zoë'

expect_exit 2 "$PROGRAM" rename records/book.json Bo "$(printf 'Zo\353')"
expect_text err "isn't UTF-8"

expect_exit 2 "$PROGRAM" show missing
expect_text err 'no such file or folder'

expect_exit 3 sh -c '"$PROGRAM" start records/other.json >&-'
expect_text err 'its output was lost'
expect_exit 0 "$PROGRAM" show records/other.json

expect_exit 0 "$PROGRAM" --help
expect_text out usage
