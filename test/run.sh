#!/bin/sh
# Runs the built program, $PROGRAM, on the README's example.
set -eu

example=$(dirname "$0")/../example
"$PROGRAM" "$example/cooperative.json" "$example/orders.csv" > tickets
diff "$example/tickets.txt" tickets

"$PROGRAM" --help > help
grep -q 'COOPERATIVE ORDERS' help
