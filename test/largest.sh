#!/bin/sh
# Sends the largest run that the limits allow through every route of the built server, which has
# the memory that README.md asks for.
set -e

# start MEMORY
start() {
  STET_MEMORY=$1 "$PROGRAM" >>server.log 2>&1 &
  server=$!
  for _ in $(seq 300); do
    if curl -fs -o /dev/null "$URL/healthz"; then return; fi
    sleep 0.1
  done
  fail "the server didn't start"
}

stop() {
  kill $server
  wait $server || fail "the server didn't stop cleanly"
}

fail() { echo "$1" >&2; tail -n 40 server.log >&2; exit 1; }
get() { curl -fsS "$URL$1"; }
id_in() { sed -n 's/^{"id":"\([0-9a-f]*\)".*/\1/p' "$1"; }

# upload FILE NAME SAMPLE_RATE STATUS [WINDOW] leaves the reply in NAME.json.
upload() {
  status=$(curl -sS -o "$2.json" -w '%{http_code}' "$URL/api/runs" -F "file=@$1;filename=$2" \
    -F start_potential_mv=-500 -F step_height_mv=0.01 -F pulse_amplitude_mv=25 \
    -F frequency_hz=25 -F "sample_rate_hz=$3" -F "window_percent=$5")
  [ "$status" = "$4" ] || fail "$2 got $status and not $4: $(cat "$2.json")"
}

# upload_at_once COUNT FILE SAMPLE_RATE [WINDOW] expects every copy to be accepted.
upload_at_once() {
  senders=""
  for number in $(seq "$1"); do
    upload "$2" "$2-$number" "$3" 201 "$4" & senders="$senders $!"
  done
  for sender in $senders; do wait "$sender"; done
}

trap 'kill $server 2>/dev/null || true' EXIT
start 1G

# 10,000,000 samples in 100,000 steps, which is 65 MB. Each half-period is 50 samples, and only
# its last 12 are settled.
awk 'BEGIN { for (i = 0; i < 10000000; i++) print (i % 50 < 38 ? 99999 : i % 100 < 50 ? 1234567 : -765432) }' >largest.txt
upload largest.txt a 2500 201 & first=$!
upload largest.txt b 2500 201 & second=$!
wait $first
wait $second
id=$(id_in a.json)

kill -9 $server
wait $server 2>/dev/null || true
start 1G

get "/runs/$id/original" | cmp - largest.txt
get "/runs/$id/currents.csv" | tr -d '"\r' >currents.csv
[ "$(grep -c ',1234567,-765432,1999999$' currents.csv)" = 100000 ] || fail "the currents are wrong"
[ "$(tail -n 1 currents.csv | cut -d, -f1)" = 499.99 ] || fail "the last potential is wrong"
[ "$(get "/api/runs/$id" | grep -o '"difference_pa":1999999' | wc -l)" -eq 100000 ] || fail "steps are missing"
[ "$(get "/runs/$id" | grep -o '<polyline' | wc -l)" -eq 3 ] || fail "the run isn't plotted"

# The largest overlay: 16 runs of 100,000 steps, with the largest currents.
awk 'BEGIN { for (i = 0; i < 800000; i++) print (i % 8 < 4 ? "1e12" : "-1e12") }' >steep.txt
runs=""
for number in $(seq 16); do
  upload steep.txt "steep-$number" 200 201
  runs="$runs&run=$(id_in "steep-$number.json")"
done
[ "$(get "/overlay?current=difference$runs" | grep -o '<polyline' | wc -l)" -eq 16 ] || fail "runs are missing"

# An upload's memory goes on its bytes, its samples and its steps, so a crowd brings the most of
# each. After the largest file comes the smallest that has the most samples.
yes 1 | head -n 10000000 >samples.txt
upload_at_once 5 largest.txt 2500
upload_at_once 14 samples.txt 2500

# The most samples again, at fractions whose terms are near their limit.
yes 7 | head -n 10000000 >sevens.txt
curl -fsS -o sevens.json "$URL/api/runs" -F file=@sevens.txt -F start_potential_mv=-200 \
  -F step_height_mv=0.001 -F pulse_amplitude_mv=25 -F frequency_hz=999999/1000000 \
  -F sample_rate_hz=1000000/9999 -F window_percent=50
grep -q '"step_count":99989,.*"unused_samples":90}' sevens.json || fail "the counts are wrong"
get "/runs/$(id_in sevens.json)/currents.csv" | tr -d '"\r' >currents.csv
[ "$(grep -c ',7,7,0$' currents.csv)" = 99989 ] || fail "the currents at fractions are wrong"

# upload_counted FREQUENCY COUNT STEPS CURRENTS sends the largest file with window_samples.
upload_counted() {
  curl -fsS -o counted.json "$URL/api/runs" -F file=@largest.txt -F start_potential_mv=-200 \
    -F step_height_mv=0.001 -F pulse_amplitude_mv=25 -F "frequency_hz=$1" -F sample_rate_hz=2500 \
    -F "window_samples=$2"
  get "/runs/$(id_in counted.json)/currents.csv" | tr -d '"\r' >currents.csv
  [ "$(grep -c ",$4\$" currents.csv)" = "$3" ] || fail "the currents of the last $2 are wrong"
}

# The most steps, and then the largest count, which is 10,000 of the file's cycles of 100 samples.
upload_counted 25 12 100000 1234567,-765432,1999999
upload_counted 0.001 1000000 4 132295,132295,0

# upload_table FILE STATUS OPTIONS... leaves the reply in FILE.json.
upload_table() {
  file=$1 expected=$2
  shift 2
  status=$(curl -sS -o "$file.json" -w '%{http_code}' "$URL/api/runs" -F "file=@$file" \
    -F start_potential_mv=-200 -F step_height_mv=0.001 -F pulse_amplitude_mv=25 -F window_percent=50 \
    -F frequency_hz=10 -F sample_rate_hz=1000 -F current_column=I -F current_unit=A "$@")
  [ "$status" = "$expected" ] || fail "$file got $status and not $expected: $(cat "$file.json")"
}

# expect_steps FILE COUNT CURRENT
expect_steps() {
  get "/runs/$(id_in "$1.json")/currents.csv" | tr -d '"\r' >currents.csv
  [ "$(grep -c ",$3,$3,0\$" currents.csv)" = "$2" ] || fail "the currents of $1 are wrong"
}

# 2,000,000 rows with times, and a quiet time.
awk 'BEGIN { print "t,I"; for (i = 0; i < 2000000; i++) printf "%d.%03d,1.5e-9\n", i / 1000, i % 1000 }' >timed.csv
upload_table timed.csv 201 -F time_column=t -F quiet_time_s=2
grep -q '"step_count":19980,"sample_count":2000000,"quiet_samples":2000,"unused_samples":0}' timed.csv.json ||
  fail "the counts with a quiet time are wrong"
expect_steps timed.csv 19980 1500

# The most rows, in each encoding. A note above the heading fills the form, and grows as it's decoded.
{ echo I; yes 2e-12 | head -n 10000000; } >utf8.csv
{ head -c 46000000 /dev/zero | tr '\0' '\265'; printf '\nI\n'; cat samples.txt; } >latin1.csv
{ printf '\377\376'; head -c 26000000 /dev/zero | tr '\0' N; printf '\nI\n' | cat - samples.txt | iconv -f ASCII -t UTF-16LE; } >utf16.csv
upload_table utf8.csv 201 & first=$!
upload_table latin1.csv 201 & second=$!
upload_table utf16.csv 201
wait $first
wait $second
expect_steps utf8.csv 100000 2
expect_steps latin1.csv 100000 1000000000000
expect_steps utf16.csv 100000 1000000000000

echo 1 >>utf8.csv
upload_table utf8.csv 400
grep -q 'more than 10000000 samples' utf8.csv.json || fail "the extra row wasn't the reason"

# The most cells in a line, and the most digits in a number.
{ printf I; head -c 66000000 /dev/zero | tr '\0' ,; echo; head -n 100 samples.txt; } >wide.csv
upload_table wide.csv 201
{ printf 'I;\n'; head -n 99 samples.txt; printf 0,; head -c 66000000 /dev/zero | tr '\0' 9; } >long.csv
upload_table long.csv 201
expect_steps long.csv 1 1000000000000

# The most rows with a quoted quote, the longest quoted cell, and the most cells in a line of units.
{ echo note,I; yes '"""",1' | head -n 9500000; } >quotes.csv
upload_table quotes.csv 201
expect_steps quotes.csv 95000 1000000000000
{ printf 'note,I\n"'; yes '"",' | tr -d '\n' | head -c 66000000; echo '",1'; yes ,1 | head -n 99; } >note.csv
upload_table note.csv 201
expect_steps note.csv 1 1000000000000
{ echo I; head -c 66000000 /dev/zero | tr '\0' ,; echo 0; head -n 100 samples.txt; } >units.csv
upload_table units.csv 400 -F heading_lines=2
grep -q 'line 2 has a number' units.csv.json || fail "the last cell's number wasn't the reason"

# About the most rows with times. The quiet time puts the last edge just before the last row's time.
awk 'BEGIN { print "t,I"; for (i = 0; i < 6099999; i++) printf "%d.%03d,1\n", i / 1000, i % 1000; print "6099.9993,1" }' >late.csv
upload_table late.csv 201 -F time_column=t
expect_steps late.csv 61000 1000000000000
upload_table late.csv 400 -F time_column=t -F quiet_time_s=0.0992
grep -q 'line 6100001 would be averaged' late.csv.json || fail "the late row wasn't the reason"

# One sample too many, and then too many bytes.
echo 1 >>largest.txt
upload largest.txt extra 2500 400
grep -q 'more than 10000000 samples' extra.json || fail "the extra sample wasn't the reason"
cat steep.txt >>largest.txt
upload largest.txt huge 2500 413

stop

# The smallest file with the most steps. A quarter of the memory takes a smaller crowd to fill.
head -n 300000 samples.txt >steps.txt
start 256M
upload_at_once 60 steps.txt 75 100
stop
