#!/bin/sh
# Makes many queries around partial fetches with a text key. It starts in an empty folder.
set -eu
. "$(dirname "$0")/helpers/many_requests.sh"

new_master text

# Queries after a partial fetch.
new_replica
quickly query phone
quickly fetch phone office --max-rows 20000
quickly cancel phone
ask_without_key 50 17
quickly status phone
quickly fetch phone office --max-rows 20000
quickly query phone
[ "$(wc -l < out)" = 40001 ]
finish

# A partial fetch of many requests.
new_replica
ask_without_key 100 8
quickly fetch phone office --max-rows 40000
quickly query phone date=2020-01-01..
quickly query phone
[ "$(wc -l < out)" = 40001 ]
finish
