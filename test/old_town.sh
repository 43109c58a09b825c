#!/bin/sh
# Starts the built server on a copy of old_town/, which src/old_town.tests describes. Bo signs in
# with the password that he chose when he joined by himself, and finds his 6 hours.
set -eu
folder=$(mktemp -d)
cp -R "$(dirname "$0")/old_town" "$folder/data"
cd "$folder"
DATA=data timeout 60 "$PROGRAM" &
server=$!
trap 'kill $server; wait $server || true; rm -r "$folder"' EXIT

call() {
  curl --silent --show-error --fail --retry 30 --retry-delay 1 --retry-connrefused \
    --cookie cookies --cookie-jar cookies --header 'Content-Type: application/json' \
    --data "$2" "$URL/_calls/$1"
}

call account/sign_in '{"email": "bo@example.com", "password": "a-password"}'
call outlook/mine '{}' | grep -F '"counted":6.00,'
