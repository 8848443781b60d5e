#!/bin/bash
# Checks on real sockets and a real disk that what's confirmed survives a kill, that a second server
# can't use the same data, and that SIGTERM stops the server.
# The test runner sets PROGRAM and PORT.
set -e
trap 'kill "$pid" 2> /dev/null || true' EXIT
export AGENTS=ann:agent-0123456789abcdef PUBLISHERS=ash:ash-0123456789abcdef DATA=data

connect() { exec 3<> "/dev/tcp/127.0.0.1/$PORT"; }

# Sends the request $1, and exits with an error unless the reply is $2.
expect_reply() {
  printf '%s\n' "$1" >&3
  read -r -t 20 reply <&3 || reply='no reply'
  [ "$reply" = "$2" ] || { echo "$1 gave $reply"; exit 1; }
}

start_server() {
  "$PROGRAM" --listen "127.0.0.1:$PORT" &
  pid=$!
  for _ in $(seq 200); do
    (connect) 2> /dev/null && break
    sleep 0.1
  done
  connect
  expect_reply 'HELLO agent-0123456789abcdef' 'OK agent'
}

start_server
expect_reply 'TITLE dune' OK

kill -9 "$pid"
wait "$pid" 2> /dev/null || true
start_server
expect_reply 'TITLE dune' 'ERR exists that name is taken'

code=0
timeout 60 "$PROGRAM" --listen "127.0.0.1:$((PORT + 1))" || code=$?
[ "$code" = 3 ] || { echo "a second server on the same data exited with $code"; exit 1; }
expect_reply 'TITLE emma' OK

kill "$pid"
wait "$pid" || { echo "it didn't exit cleanly on SIGTERM"; exit 1; }
