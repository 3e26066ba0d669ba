#!/bin/sh
# Opens data folders that earlier releases wrote. Each run has to be just as that program showed it.
set -e

start() {
  DATA=data "$PROGRAM" >>server.log 2>&1 &
  server=$!
  for _ in $(seq 300); do
    if curl -fs -o /dev/null "$URL/healthz"; then return; fi
    sleep 0.1
  done
  fail "the server didn't start"
}

fail() { echo "$1" >&2; tail -n 40 server.log >&2; exit 1; }
get() { curl -fsS "$URL$1"; }
same() { [ "$1" = "$2" ] || fail "got $1, and not $2"; }

# upload FILE FREQUENCY [WINDOW_FIELD] prints the run's id, or the field that was refused.
upload() {
  curl -sS "$URL/api/runs" -F "file=@$1" -F start_potential_mv=-200 -F step_height_mv=5 \
    -F pulse_amplitude_mv=25 -F "frequency_hz=$2" -F sample_rate_hz=200 -F "${3:-window_percent=50}" |
    sed -E 's/.*"(id|field)":"([^"]*)".*/\2/'
}

# expect_run ID FILE UPLOADED_AT FREQUENCY SAMPLES UNUSED FORWARD REVERSE DIFFERENCE
expect_run() {
  same "$(get "/api/runs/$1")" "$(printf %s \
    "{\"id\":\"$1\",\"file_name\":\"$2\",\"file_sha256\":\"$(sha256sum "$2" | cut -d' ' -f1)\"," \
    "\"uploaded_at\":\"$3\",\"parameters\":{\"start_potential_mv\":-200.000000," \
    "\"step_height_mv\":5.000000,\"pulse_amplitude_mv\":25.000000,\"frequency_hz\":$4," \
    "\"sample_rate_hz\":200.000,\"window_percent\":50},\"step_count\":1,\"sample_count\":$5," \
    "\"unused_samples\":$6,\"steps\":[{\"potential_mv\":-200.000000,\"forward_pa\":$7," \
    "\"reverse_pa\":$8,\"difference_pa\":$9}]}")"
  printf '\357\273\277potential_mV,forward_pA,reverse_pA,difference_pA\r\n"-200","%s","%s","%s"\r\n' \
    "$7" "$8" "$9" >currents.csv
  get "/runs/$1/currents.csv" | cmp - currents.csv
  get "/runs/$1/original" | cmp - "$2"
  get "/runs/$1" | grep -q "<dd>${4%.000} Hz</dd>" || fail "$2's page doesn't have its frequency"
}

printf '%s\n' 9000 500 100 -9000 -500 -40 9000 500 120 -9000 -500 -30 >a.txt
printf '%s\n' 9000 500 110 100 -9000 -500 -50 -40 9000 >b.txt
sed '2s/^/# /' b.txt >commented.txt
a=06647b5e6fd008a17c86bfb05f47b3ae
b=06647b5e6f5309c1ee452a1f60eb2051
commented=06647b5e6f9958ce3dc895e6f41b79e9

expect_old_runs() {
  expect_run $a a.txt 2027-01-07T14:08:08.405Z 33.333 12 5 -4450 4480 -8930
  expect_run $b b.txt 2027-01-07T14:08:08.373Z 25.000 9 1 105 -45 150
  expect_run $commented commented.txt 2027-01-07T14:08:08.391Z 25.000 8 0 -4450 4480 -8930
  same "$(upload a.txt 33.333)" $a
  same "$(upload b.txt 25)" $b
  same "$(upload b.txt 50/2)" $b
  same "$(upload commented.txt 25)" file
}

# This one is from when rates were stored as decimals, and comments could come between samples.
mkdir data
tar -xzf "$(dirname "$0")/data/decimal_rates.tar.gz" -C data --no-same-owner
trap 'kill $server 2>/dev/null || true' EXIT
start
expect_old_runs

# They're still the same once a new run has been saved beside them, and the server has restarted.
new=$(upload a.txt 1000/30)
get "/api/runs/$new" >new.json
kill $server
wait $server
start
expect_old_runs
get "/api/runs/$new" | cmp - new.json
kill $server
wait $server

# This one is from before tables and quiet times. It comes with that program's answers.
# expect_answers NAME FREQUENCY ID
expect_answers() {
  get "/api/runs/$3" | cmp - "answers/$1.json"
  get "/runs/$3/currents.csv" | cmp - "answers/$1.csv"
  get "/runs/$3/original" | cmp - "$1.txt"
  same "$(upload "$1.txt" "$2")" "$3"
}

rm -r data
tar -xzf "$(dirname "$0")/data/before_tables.tar.gz" --no-same-owner
start
expect_answers a 1000/30 06647c3931ac99fba32af63224407509
expect_answers b 25 06647c3931df60ae51c5cb059018f6cb
kill $server
wait $server

# This one is from before window_samples, when a column's name had no limit. Its runs have the usual
# window, a quiet time, and names of over 200 bytes.
# expect_stored NAME ID [WINDOW]
expect_stored() {
  get "/api/runs/$2" | cmp - "answers/$1.json"
  get "/runs/$2/currents.csv" | cmp - "answers/$1.csv"
  get "/runs/$2/original" | cmp - "$1.txt"
  get "/runs/$2" | grep -q "${3:-%} of each half-period" || fail "$1's page doesn't have its window"
  get "/overlay?run=$2" | grep -q "$1.txt" || fail "$1 isn't in its overlay"
}

expect_percent_runs() {
  expect_stored b 06647d66722c418cc38cd87eff1a795d
  expect_stored r 06647d6672f378abaa8f3197293ceb39
  expect_stored long 06647d6673a728f324cac912062dcc39
  same "$(upload b.txt 25 window_percent=)" 06647d66722c418cc38cd87eff1a795d
}

rm -r data answers
seq 0 10 110 >r.txt
tar -xzf "$(dirname "$0")/data/before_counts.tar.gz" --no-same-owner
start
expect_percent_runs

# They're still the same beside a run with a count, after a restart.
new=$(upload b.txt 25 window_samples=1)
get "/api/runs/$new" >new.json
grep -q '"window_samples":1}' new.json || fail "the new run doesn't have its count"
kill $server
wait $server
start
expect_percent_runs
get "/api/runs/$new" | cmp - new.json
kill $server
wait $server

# This one is from before quotes held a cell together. Apart from m.txt, each of its files was
# misread.
printf '%s\n' 9000 500 110 100 -9000 -500 -50 -40 9000 >n.txt
awk 'BEGIN { print "T,I" } { printf "%.3f,%s\n", (NR - 1) * 0.005, $0 }' n.txt >m.txt
awk 'BEGIN { print "T,I" } { n[NR - 1] = $0 } END { for (i = 0; i < 8000; i++) printf "%.3f,%s\n", i * 0.006, n[i % 8] }' n.txt >rounded.txt
sed '1s/.*/T,Note,E,I,Flag/; 2,$s/,\(.*\)/,,-200,\1,/; 4s/,,/,"bubble, small",/' m.txt >quoted.txt
sed '2s/9000/OVERLOAD/' m.txt >overloaded.txt
{ cat n.txt; echo '#N/A'; } >cut.txt

# send NAME FIELDS... prints the run's id, or the field that was refused.
send() {
  file=$1.txt
  shift
  for field in start_potential_mv=-200 step_height_mv=5 pulse_amplitude_mv=25 window_samples=2 "$@"; do
    echo "form = $field"
  done | curl -sS -K - "$URL/api/runs" -F "file=@$file" | sed -E 's/.*"(id|field)":"([^"]*)".*/\2/'
}

rates="frequency_hz=25 sample_rate_hz=200"
columns="current_column=I current_unit=pA"
rounded="frequency_hz=1000/48 sample_rate_hz=166.667 time_column=T"
m=06647f53c9eb316d3cb623f81fc7964f

expect_misread_runs() {
  expect_stored m $m "2 samples"
  expect_stored rounded 06647f53ca6c18fd0a1a87116d19c1e7 "2 samples"
  expect_stored quoted 06647f53cad59022da7ba5309dd21654 "2 samples"
  expect_stored overloaded 06647f53cb373893bda8cfd9ca480235 "2 samples"
  expect_stored cut 06647f53cb9cc820b58ad91502c6c179 "2 samples"
}

rm -r data answers
tar -xzf "$(dirname "$0")/data/before_quotes.tar.gz" --no-same-owner
start
same "$(send m $rates $columns)" $m
same "$(send rounded $rounded $columns)" time_column
same "$(send overloaded $rates $columns heading_lines=2)" heading_lines
same "$(send cut $rates)" file
expect_misread_runs

# This file is now read rightly, so sending it again mustn't answer with the old run's currents.
new=$(send quoted $rates $columns)
get "/api/runs/$new" | grep -q '"difference_pa":150}' || fail "the misread currents came back"
same "$(send quoted $rates $columns)" "$new"
expect_misread_runs
