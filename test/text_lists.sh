#!/bin/sh
# Fetches long lists of texts from many pieces. It starts in an empty folder.
set -eu
. "$(dirname "$0")/helpers/many_requests.sh"

try_long_lists text
