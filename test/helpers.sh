# What the scripts beside this file share. It has no #! line, so that it isn't run as a test.

fail() { echo "$1" >&2; tail -n 40 server.log >&2; exit 1; }
same() { [ "$1" = "$2" ] || fail "got $1, and not $2"; }
get() { curl -fsS "$URL$1"; }

# start [SETTING=VALUE...]
start() {
  env "$@" "$PROGRAM" >>server.log 2>&1 &
  server=$!
  for _ in $(seq 300); do
    if curl -fs -o /dev/null "$URL/healthz"; then return; fi
    sleep 0.1
  done
  fail "the server didn't start"
}

stop() {
  kill $server
  wait $server || fail "the server didn't stop cleanly"
}

trap 'kill $server 2>/dev/null || true' EXIT

# upload STATUS FILE FIELD=VALUE... expects that status, and leaves the reply in FILE.json.
upload() (
  expected=$1 file=$2
  shift 2
  status=$(printf 'form-string = %s\n' "$@" |
    curl -sS -K - -F "file=@$file" -o "$file.json" -w '%{http_code}' "$URL/api/runs")
  [ "$status" = "$expected" ] || fail "$file got $status and not $expected: $(cat "$file.json")"
)

# id_of FILE prints the id of the run that its last upload got.
id_of() { sed -n 's/^{"id":"\([0-9a-f]*\)".*/\1/p' "$1.json"; }

# expect_in_reply FILE PATTERN
expect_in_reply() { grep -q "$2" "$1.json" || fail "$1's reply doesn't have $2: $(cat "$1.json")"; }
