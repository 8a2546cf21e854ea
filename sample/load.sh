#!/bin/sh
# Loads the sample course into a running server. Usage: sample/load.sh ADDRESS TUTOR_TOKEN
set -e
address=$1 token=$2
cd "$(dirname "$0")"

send() {
  curl --fail --silent --show-error --output /dev/null -X "$1" "$address$2" --json "$3" \
    -H "Authorization: Bearer $token"
}

send POST /patterns @patterns.json
send POST /words @words.json
for file in suffix-rules/*.json; do
  send PUT "/suffix-rules/$(basename "$file" .json)" "@$file"
done
for file in suffix-sounds/*.json; do
  send PUT "/suffix-sounds/-$(basename "$file" .json)" "@$file"
done
for file in lessons/*.json; do
  send PUT "/lessons/$(basename "$file" .json)" "@$file"
done
