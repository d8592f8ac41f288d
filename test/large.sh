#!/bin/sh
# Runs a million lookups and 50,000 registrations through the built program, with partitions.
set -eu
. "$(dirname "$0")/helpers.sh"

million_lookups 'partition_in_turn(); register()' > script
echo 'wait 2s' >> script
run "partitions"
grep -q '^Answered 1,000,000 lookups' out
