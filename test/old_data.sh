#!/bin/sh
# Opens data folders that earlier releases wrote. Each run has to be just as that program showed it.
set -e
. "$(dirname "$0")/helpers.sh"

# start_on ARCHIVE [FOLDER] unpacks it there, in place of the last one, and starts the server on it.
start_on() {
  rm -rf data answers
  mkdir data answers
  tar -xzf "$(dirname "$0")/data/$1.tar.gz" -C "${2:-.}" --no-same-owner
  start DATA=data
}

# expect_stored NAME ID TEXT compares a run with NAME.txt, and with the old program's answers for it.
# Its page has to have the text.
expect_stored() {
  get "/api/runs/$2" | cmp - "answers/$1.json"
  get "/runs/$2/currents.csv" | cmp - "answers/$1.csv"
  get "/runs/$2/original" | cmp - "$1.txt"
  get "/runs/$2" | grep -q "$3" || fail "$1's page doesn't have $3"
  get "/overlay?run=$2" | grep -q "$1.txt" || fail "$1 isn't in its overlay"
}

# expect_repeat ID FILE FIELD=VALUE...
expect_repeat() {
  id=$1
  shift
  upload 201 "$@"
  same "$(id_of "$1")" "$id"
}

# expect_refused FIELD FILE FIELD=VALUE...
expect_refused() {
  field=$1
  shift
  upload 400 "$@"
  expect_in_reply "$1" "\"field\":\"$field\""
}

# restart_with_new_run FILE FIELD=VALUE... expects that run to be the same afterward.
restart_with_new_run() {
  upload 201 "$@"
  get "/api/runs/$(id_of "$1")" >new.json
  stop
  start DATA=data
  get "/api/runs/$(id_of "$1")" | cmp - new.json
}

sweep="start_potential_mv=-200 step_height_mv=5 pulse_amplitude_mv=25"
rates="frequency_hz=25 sample_rate_hz=200"
last_half="$sweep sample_rate_hz=200 window_percent=50"
last_two="$sweep window_samples=2"
columns="current_column=I current_unit=pA"

# The files have the names that they were stored under.
printf '%s\n' 9000 500 100 -9000 -500 -40 9000 500 120 -9000 -500 -30 >a.txt
printf '%s\n' 9000 500 110 100 -9000 -500 -50 -40 9000 >b.txt
seq 0 10 110 >r.txt
sed '2s/^/# /' b.txt >commented.txt
{ cat b.txt; echo '#N/A'; } >cut.txt
awk 'BEGIN { print "T,I" } { printf "%.3f,%s\n", (NR - 1) * 0.005, $0 }' b.txt >m.txt
awk 'BEGIN { print "T,I" } { n[NR - 1] = $0 } END { for (i = 0; i < 8000; i++) printf "%.3f,%s\n", i * 0.006, n[i % 8] }' b.txt >rounded.txt
sed '1s/.*/T,Note,E,I,Flag/; 2,$s/,\(.*\)/,,-200,\1,/; 4s/,,/,"bubble, small",/' m.txt >quoted.txt
sed '2s/9000/OVERLOAD/' m.txt >overloaded.txt

# This one is from when rates were stored as decimals, and comments could come between samples. It's
# the only one that doesn't come with its program's answers.
start_on decimal_rates data

# write_answers NAME ID UPLOADED_AT FREQUENCY SAMPLES UNUSED FORWARD REVERSE DIFFERENCE
write_answers() {
  printf %s \
    "{\"id\":\"$2\",\"file_name\":\"$1.txt\",\"file_sha256\":\"$(sha256sum "$1.txt" | cut -d' ' -f1)\"," \
    "\"uploaded_at\":\"$3\",\"parameters\":{\"start_potential_mv\":-200.000000," \
    "\"step_height_mv\":5.000000,\"pulse_amplitude_mv\":25.000000,\"frequency_hz\":$4," \
    "\"sample_rate_hz\":200.000,\"window_percent\":50},\"step_count\":1,\"sample_count\":$5," \
    "\"unused_samples\":$6,\"steps\":[{\"potential_mv\":-200.000000,\"forward_pa\":$7," \
    "\"reverse_pa\":$8,\"difference_pa\":$9}]}" >"answers/$1.json"
  printf '\357\273\277potential_mV,forward_pA,reverse_pA,difference_pA\r\n"-200","%s","%s","%s"\r\n' \
    "$7" "$8" "$9" >"answers/$1.csv"
}

a=06647b5e6fd008a17c86bfb05f47b3ae
b=06647b5e6f5309c1ee452a1f60eb2051
commented=06647b5e6f9958ce3dc895e6f41b79e9
write_answers a $a 2027-01-07T14:08:08.405Z 33.333 12 5 -4450 4480 -8930
write_answers b $b 2027-01-07T14:08:08.373Z 25.000 9 1 105 -45 150
write_answers commented $commented 2027-01-07T14:08:08.391Z 25.000 8 0 -4450 4480 -8930

expect_decimal_runs() {
  expect_stored a $a "<dd>33.333 Hz</dd>"
  expect_stored b $b "<dd>25 Hz</dd>"
  expect_stored commented $commented "<dd>25 Hz</dd>"
  expect_repeat $a a.txt $last_half frequency_hz=33.333
  expect_repeat $b b.txt $last_half frequency_hz=25
  expect_repeat $b b.txt $last_half frequency_hz=50/2
  expect_refused file commented.txt $last_half frequency_hz=25
}

expect_decimal_runs
restart_with_new_run a.txt $last_half frequency_hz=1000/30
expect_decimal_runs
stop

# This one is from before tables and quiet times.
start_on before_tables
a=06647c3931ac99fba32af63224407509
b=06647c3931df60ae51c5cb059018f6cb
expect_stored a $a "<dd>100/3 Hz</dd>"
expect_repeat $a a.txt $last_half frequency_hz=1000/30
expect_stored b $b "<dd>25 Hz</dd>"
expect_repeat $b b.txt $last_half frequency_hz=25
stop

# This one is from before window_samples, when a column's name had no limit. Its runs have the usual
# window, a quiet time, and names of over 200 bytes.
start_on before_counts
b=06647d66722c418cc38cd87eff1a795d

expect_percent_runs() {
  expect_stored b $b "% of each half-period"
  expect_stored r 06647d6672f378abaa8f3197293ceb39 "% of each half-period"
  expect_stored long 06647d6673a728f324cac912062dcc39 "% of each half-period"
  expect_repeat $b b.txt $sweep $rates window_percent=
}

expect_percent_runs
restart_with_new_run b.txt $sweep $rates window_samples=1
grep -q '"window_samples":1}' new.json || fail "the new run doesn't have its count"
expect_percent_runs
stop

# This one is from before quotes held a cell together. Apart from m.txt, each of its files was
# misread.
start_on before_quotes
m=06647f53c9eb316d3cb623f81fc7964f

expect_misread_runs() {
  expect_stored m $m "2 samples of each half-period"
  expect_stored rounded 06647f53ca6c18fd0a1a87116d19c1e7 "2 samples of each half-period"
  expect_stored quoted 06647f53cad59022da7ba5309dd21654 "2 samples of each half-period"
  expect_stored overloaded 06647f53cb373893bda8cfd9ca480235 "2 samples of each half-period"
  expect_stored cut 06647f53cb9cc820b58ad91502c6c179 "2 samples of each half-period"
}

expect_repeat $m m.txt $last_two $rates $columns
expect_refused time_column rounded.txt $last_two frequency_hz=1000/48 sample_rate_hz=166.667 $columns time_column=T
expect_refused heading_lines overloaded.txt $last_two $rates $columns heading_lines=2
expect_refused file cut.txt $last_two $rates
expect_misread_runs

# This file is now read rightly, so sending it again mustn't answer with the old run's currents.
upload 201 quoted.txt $last_two $rates $columns
new=$(id_of quoted.txt)
get "/api/runs/$new" | grep -q '"difference_pa":150}' || fail "the misread currents came back"
expect_repeat "$new" quoted.txt $last_two $rates $columns
expect_misread_runs
stop
