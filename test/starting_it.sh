#!/bin/sh
# Follows README.md's "Starting it", with the very settings that it shows. The coordinator signs in
# and invites a member, who follows the link in the log, chooses a password and signs in.
set -eu

fail() {
  echo "$1" >&2
  cat server.log >&2
  exit 1
}

# Waits up to 30 seconds for the log to have this text.
await_log() {
  for _ in $(seq 300); do
    if grep -q "$1" server.log; then return; fi
    sleep 0.1
  done

  fail "The log never said: $1"
}

# Takes whose cookies to use, the export, and its arguments.
call() {
  curl --silent --max-time 30 --fail-with-body --cookie "$1.jar" --cookie-jar "$1.jar" \
    --header 'content-type: application/json' --data "$3" --output reply "$URL/_calls/$2" \
    || fail "$2 was refused: $(cat reply)"
}

: > server.log
settings=$(sed -n '/^## Starting it/,/^## /s|^    \(.*\) tmp/main$|\1|p' "$(dirname "$0")/../README.md")
[ -n "$settings" ] || fail "README.md doesn't show how to start tmp/main."
setting() { echo "$settings" | tr ' ' '\n' | sed -n "s/^$1=//p"; }

# The test's own port is the only setting that's added.
timeout 120 env -i PORT="$PORT" $settings "$PROGRAM" >> server.log 2>&1 &
server=$!
trap 'kill $server; wait $server || true' EXIT
await_log "^ready $PORT"

call coordinator account/sign_in \
  "{\"email\":\"$(setting ADMIN_EMAIL)\",\"password\":\"$(setting ADMIN_PASSWORD)\"}"
call coordinator people/invite '{"name":"Ann","email":"ann@example.com","role":"track_inspector"}'

await_log "http://127.0.0.1:$PORT/reset#"
code=$(sed -n 's|.*/reset#\([0-9a-z]*\).*|\1|p' server.log)
call ann reset/set_password "{\"code\":\"$code\",\"password\":\"all-aboard-now\"}"
call ann account/sign_in '{"email":"ann@example.com","password":"all-aboard-now"}'
call ann account/me '{}'
[ "$(cat reply)" = '{"name":"Ann","role":"track_inspector","manages_club":false}' ] \
  || fail "Ann is $(cat reply)."
