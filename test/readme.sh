#!/bin/sh
# Runs README.md's example, and its steps to take a backup and to restore it, as they're written.
#
# This starts in an empty folder, with the program's path in PROGRAM, a free port in PORT, and its
# address in URL.
set -eu
readme=$(dirname "$0")/../README.md
server=
trap '[ -z "$server" ] || kill -KILL "$server"' EXIT

fail() { echo "$1" >&2; exit 1; }
field() { python3 -c "import json, sys; print(json.load(sys.stdin)$1)"; }

# Prints the first block in that language under that heading.
block() {
  awk -v fence="\`\`\`$1" -v heading="$2" '
    /^##+ / { is_under = substr($0, index($0, " ") + 1) == heading }
    is_open && /^```/ { exit }
    is_open { print }
    is_under && $0 == fence { is_open = 1 }' "$readme" | grep . || fail "README.md has no $1 for: $2"
}

start() {
  env "$@" "$PROGRAM" >>server.log 2>&1 &
  server=$!
  curl -fs -o /dev/null --retry 30 --retry-delay 1 --retry-connrefused "$URL/healthz" ||
    fail "the server didn't start: $(tail -n 5 server.log)"
}

stop() { kill "$server"; wait "$server"; server=; }

take_in_second_job() {
  api "$head" /jobs -f -o /dev/null --json '{"title": "Trailer", "customer": "Dale Farm", "joints": [
    {"label": "Hitch", "features": {"processes": ["mag"], "positions": ["flat"], "thicknesses_mm": [6]}}]}'
}

expect_as_backed_up() {
  [ "$(api "$head" /jobs | field '["items"]')" = "$jobs" ] || fail "the jobs list has changed"
  [ "$(api "$head" "/jobs/$job/report")" = "$report" ] || fail "the report has changed"
  curl -fs -o /dev/null "$URL/login" --json '{"name": "ann", "password": "a long password"}' ||
    fail "Ann can't log in"
}

block sh "Taking a backup" >take.sh
block sh "Restoring a backup" >restore.sh

# README.md's example has Ann weld a joint. It also gives us `api`, `head` and `job`.
block sh "A job from start to finish" | sed "s/:8080/:$PORT/" >example.sh
block text "A job from start to finish" >expected
start HEAD_NAME=head HEAD_PASSWORD='a long head password'
. ./example.sh >printed
diff expected printed >&2 || fail "the example didn't print what README.md shows"
jobs=$(api "$head" /jobs | field '["items"]') report=$(api "$head" "/jobs/$job/report")
[ "$(echo "$report" | field '["joints"][0]["welds"][0]["welder"]')" = ann ] || fail "Ann has no weld"

stop
sh take.sh
start DATA_THERE=1
take_in_second_job
stop
sh restore.sh
start DATA_THERE=1
expect_as_backed_up
stop

# Neither set of steps touches the data under a running server.
start DATA_THERE=1
for script in take.sh restore.sh; do
  if sh $script >/dev/null 2>&1; then fail "$script ran while the server did"; fi
done

take_in_second_job
stop

# However the data is lost, the backup brings back the record, and the server can add to it.
for loss in 'truncate -s 100 data/state.[01]' 'rm data/state.[01]' 'rm -r data'; do
  eval "$loss"
  sh restore.sh
  start DATA_THERE=1
  expect_as_backed_up
  take_in_second_job
  stop
done

# Restores within one second each keep the data that was there, in a folder of its own.
rm -r data.old.*
mkdir stopped_clock
printf '#!/bin/sh\necho 20270301T090000Z\n' >stopped_clock/date
chmod +x stopped_clock/date
for _ in 1 2 3; do PATH="$PWD/stopped_clock:$PATH" sh restore.sh; done
[ "$(ls -d data.old.* | wc -l)" -eq 3 ] || fail "two restores kept their data in one folder"

# A backup that's damaged doesn't take the data with it.
before=$(cksum data/*)
truncate -s 1000 backups/*
if sh restore.sh 2>/dev/null; then fail "a damaged backup was restored"; fi
[ "$(cksum data/*)" = "$before" ] || fail "a failed restore changed the data"

# The steps follow DATA, and a backup that's taken after a crash has every accepted write.
mv data 'other data'
export DATA="$PWD/other data/"
start DATA_THERE=1
take_in_second_job
jobs=$(api "$head" /jobs | field '["items"]')
kill -KILL "$server"
wait "$server" || server=
sh take.sh
rm -r "$DATA"
sh restore.sh
start DATA_THERE=1
expect_as_backed_up
stop
