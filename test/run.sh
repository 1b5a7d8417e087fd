#!/bin/sh
# Checks the built program's exit codes where no server answers. It runs in an empty folder.
set -eu

export RECALL_TOKEN=placeholder-token
echo "{\"eu\": \"$URL\"}" > servers.json
echo '[{"server": "eu", "event": 1, "item": "ore", "copies": 5}]' > copies.json

expect() {
  expected_code=$1 expected_text=$2
  shift 2
  code=0
  "$PROGRAM" "$@" > out 2>&1 || code=$?
  if [ "$code" != "$expected_code" ] || ! grep -qF -- "$expected_text" out; then
    echo "$*: expected exit code $expected_code and '$expected_text', but got $code: $(cat out)"
    exit 1
  fi
}

expect 0 usage --help
expect 2 'no such file or folder' servers.json missing.json
expect 1 'Outstanding  5' servers.json copies.json --pause 10ms
