#!/bin/sh
# Follows README.md's own steps, as they're written there, to take a backup and to restore it.
#
# This starts in an empty folder, with the program's path in PROGRAM, a free port in PORT, and its
# address in URL.
set -eu
readme=$(dirname "$0")/../README.md
server=
trap '[ -z "$server" ] || kill -KILL "$server"' EXIT

fail() { echo "$1" >&2; exit 1; }
field() { python3 -c "import json, sys; print(json.load(sys.stdin)$1)"; }

# Prints the first block of shell under that heading.
steps() {
  awk -v heading="$1" '
    /^#+ / { is_under = substr($0, index($0, " ") + 1) == heading }
    is_open && /^```/ { exit }
    is_open { print }
    is_under && /^```sh/ { is_open = 1 }' "$readme" | grep . || fail "README.md has no steps for: $1"
}

start() {
  env "$@" "$PROGRAM" >>server.log 2>&1 &
  server=$!
  curl -fs -o /dev/null --retry 30 --retry-delay 1 --retry-connrefused "$URL/healthz" ||
    fail "the server didn't start: $(tail -n 5 server.log)"
}

stop() { kill "$server"; wait "$server"; server=; }

take_in_second_job() {
  api "$head" /jobs -f -o /dev/null --json '{"title": "Trailer", "customer": "Dale Farm", "joints": [
    {"label": "Hitch", "features": {"processes": ["mag"], "positions": ["flat"], "thicknesses_mm": [6]}}]}'
}

expect_first_job_alone() {
  [ "$(api "$head" /jobs | field '["items"]')" = "$jobs" ] || fail "the jobs list has changed"
  [ "$(api "$head" "/jobs/$job/report")" = "$report" ] || fail "the report has changed"
  curl -fs -o /dev/null "$URL/login" --json '{"name": "ann", "password": "a long password"}' ||
    fail "Ann can't log in"
}

steps "Taking a backup" >take.sh
steps "Restoring a backup" >restore.sh

# README.md's example has Ann weld a joint. It also gives us `api`, `head` and `job`.
steps "Running it" | sed "s/:8080/:$PORT/" >example.sh
start HEAD_NAME=head HEAD_PASSWORD='a long head password'
. ./example.sh >/dev/null
jobs=$(api "$head" /jobs | field '["items"]') report=$(api "$head" "/jobs/$job/report")
[ "$(echo "$report" | field '["joints"][0]["welds"][0]["welder"]')" = ann ] || fail "Ann has no weld"

stop
sh take.sh
start DATA_THERE=1
take_in_second_job
stop
sh restore.sh
start DATA_THERE=1
expect_first_job_alone
stop
