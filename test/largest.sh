#!/bin/sh
# Sends the largest run that the limits allow through every route of the built server, which has
# the memory that README.md asks for.
set -e
. "$(dirname "$0")/helpers.sh"

# upload_at_once FILES FIELD=VALUE... expects each of the files to be accepted.
upload_at_once() {
  files=$1 senders=""
  shift
  for file in $files; do
    upload 201 "$file" "$@" & senders="$senders $!"
  done
  for sender in $senders; do wait "$sender"; done
}

# copies COUNT FILE gives it that many other names, and prints them. Each makes a run of its own.
copies() {
  for number in $(seq "$1"); do
    ln -s "$2" "$2-$number-of-$1"
    echo "$2-$number-of-$1"
  done
}

# expect_steps FILE COUNT FORWARD,REVERSE,DIFFERENCE leaves its run's spreadsheet in currents.csv.
expect_steps() {
  get "/runs/$(id_of "$1")/currents.csv" | tr -d '"\r' >currents.csv
  [ "$(grep -c ",$3\$" currents.csv)" = "$2" ] || fail "the currents of $1 are wrong"
}

plain="start_potential_mv=-500 step_height_mv=0.01 pulse_amplitude_mv=25 frequency_hz=25"
fine_steps="start_potential_mv=-200 step_height_mv=0.001 pulse_amplitude_mv=25"
table="$fine_steps window_percent=50 frequency_hz=10 sample_rate_hz=1000 current_column=I current_unit=A"
one_amp=1000000000000,1000000000000,0

start STET_MEMORY=1G

# 10,000,000 samples in 100,000 steps, which is 65 MB. Each half-period is 50 samples, and only
# its last 12 are settled.
awk 'BEGIN { for (i = 0; i < 10000000; i++) print (i % 50 < 38 ? 99999 : i % 100 < 50 ? 1234567 : -765432) }' >largest.txt
upload_at_once "largest.txt $(copies 1 largest.txt)" $plain sample_rate_hz=2500
id=$(id_of largest.txt)

kill -9 $server
wait $server 2>/dev/null || true
start STET_MEMORY=1G

get "/runs/$id/original" | cmp - largest.txt
expect_steps largest.txt 100000 1234567,-765432,1999999
[ "$(tail -n 1 currents.csv | cut -d, -f1)" = 499.99 ] || fail "the last potential is wrong"
[ "$(get "/api/runs/$id" | grep -o '"difference_pa":1999999' | wc -l)" -eq 100000 ] || fail "steps are missing"
[ "$(get "/runs/$id" | grep -o '<polyline' | wc -l)" -eq 3 ] || fail "the run isn't plotted"

# The largest overlay: 16 runs of 100,000 steps, with the largest currents.
awk 'BEGIN { for (i = 0; i < 800000; i++) print (i % 8 < 4 ? "1e12" : "-1e12") }' >steep.txt
runs=""
for copy in $(copies 16 steep.txt); do
  upload 201 "$copy" $plain sample_rate_hz=200
  runs="$runs&run=$(id_of "$copy")"
done
[ "$(get "/overlay?current=difference$runs" | grep -o '<polyline' | wc -l)" -eq 16 ] || fail "runs are missing"

# An upload's memory goes on its bytes, its samples and its steps, so a crowd brings the most of
# each. After the largest file comes the smallest that has the most samples.
yes 1 | head -n 10000000 >samples.txt
upload_at_once "$(copies 5 largest.txt)" $plain sample_rate_hz=2500
upload_at_once "$(copies 14 samples.txt)" $plain sample_rate_hz=2500

# The most samples again, at fractions whose terms are near their limit.
yes 7 | head -n 10000000 >sevens.txt
upload 201 sevens.txt $fine_steps frequency_hz=999999/1000000 sample_rate_hz=1000000/9999 window_percent=50
expect_in_reply sevens.txt '"step_count":99989,.*"unused_samples":90}'
expect_steps sevens.txt 99989 7,7,0

# With a count, the most steps, and then the largest count, which is 10,000 of the file's cycles of
# 100 samples.
upload 201 largest.txt $fine_steps frequency_hz=25 sample_rate_hz=2500 window_samples=12
expect_steps largest.txt 100000 1234567,-765432,1999999
upload 201 largest.txt $fine_steps frequency_hz=0.001 sample_rate_hz=2500 window_samples=1000000
expect_steps largest.txt 4 132295,132295,0

# 2,000,000 rows with times, and a quiet time.
awk 'BEGIN { print "t,I"; for (i = 0; i < 2000000; i++) printf "%d.%03d,1.5e-9\n", i / 1000, i % 1000 }' >timed.csv
upload 201 timed.csv $table time_column=t quiet_time_s=2
expect_in_reply timed.csv '"step_count":19980,"sample_count":2000000,"quiet_samples":2000,"unused_samples":0}'
expect_steps timed.csv 19980 1500,1500,0

# The most rows, in each encoding. A note above the heading fills the form, and grows as it's decoded.
{ echo I; yes 2e-12 | head -n 10000000; } >utf8.csv
{ head -c 46000000 /dev/zero | tr '\0' '\265'; printf '\nI\n'; cat samples.txt; } >latin1.csv
{ printf '\377\376'; head -c 26000000 /dev/zero | tr '\0' N; printf '\nI\n' | cat - samples.txt | iconv -f ASCII -t UTF-16LE; } >utf16.csv
upload_at_once "utf8.csv latin1.csv utf16.csv" $table
expect_steps utf8.csv 100000 2,2,0
expect_steps latin1.csv 100000 $one_amp
expect_steps utf16.csv 100000 $one_amp

echo 1 >>utf8.csv
upload 400 utf8.csv $table
expect_in_reply utf8.csv 'more than 10000000 samples'

# The most cells in a line, and the most digits in a number.
{ printf I; head -c 66000000 /dev/zero | tr '\0' ,; echo; head -n 100 samples.txt; } >wide.csv
upload 201 wide.csv $table
{ printf 'I;\n'; head -n 99 samples.txt; printf 0,; head -c 66000000 /dev/zero | tr '\0' 9; } >long.csv
upload 201 long.csv $table
expect_steps long.csv 1 $one_amp

# The most rows with a quoted quote, the longest quoted cell, and the most cells in a line of units.
{ echo note,I; yes '"""",1' | head -n 9500000; } >quotes.csv
upload 201 quotes.csv $table
expect_steps quotes.csv 95000 $one_amp
{ printf 'note,I\n"'; yes '"",' | tr -d '\n' | head -c 66000000; echo '",1'; yes ,1 | head -n 99; } >note.csv
upload 201 note.csv $table
expect_steps note.csv 1 $one_amp
{ echo I; head -c 66000000 /dev/zero | tr '\0' ,; echo 0; head -n 100 samples.txt; } >units.csv
upload 400 units.csv $table heading_lines=2
expect_in_reply units.csv 'line 2 has a number'

# About the most rows with times. The quiet time puts the last edge just before the last row's time.
awk 'BEGIN { print "t,I"; for (i = 0; i < 6099999; i++) printf "%d.%03d,1\n", i / 1000, i % 1000; print "6099.9993,1" }' >late.csv
upload 201 late.csv $table time_column=t
expect_steps late.csv 61000 $one_amp
upload 400 late.csv $table time_column=t quiet_time_s=0.0992
expect_in_reply late.csv 'line 6100001 would be averaged'

# One sample too many, and then too many bytes.
echo 1 >>largest.txt
upload 400 largest.txt $plain sample_rate_hz=2500
expect_in_reply largest.txt 'more than 10000000 samples'
cat steep.txt >>largest.txt
upload 413 largest.txt $plain sample_rate_hz=2500

stop

# The smallest file with the most steps. A quarter of the memory takes a smaller crowd to fill.
head -n 300000 samples.txt >steps.txt
start STET_MEMORY=256M
upload_at_once "$(copies 60 steps.txt)" $plain sample_rate_hz=75 window_percent=100
stop
