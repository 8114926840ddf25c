#!/bin/sh
# The built program solves each game of 1,000 by 1,000 within 10 seconds, in each order.
set -eu

folder=$(mktemp -d)
trap 'rm -r "$folder"' EXIT
stet build bench/number_games.stet -o "$folder/number_games"

status=0
expect_value() {
  for order in rising falling shuffled; do
    value=$(timeout 10 "$folder/number_games" "$1" "$order") || value="no answer within 10 s"
    if [ "$value" != "$2" ]; then
      echo "$1, $order: expected $2, but got $value"
      status=1
    fi
  done
}

expect_value bidding 0.000000
expect_value wrapping 0.000000
expect_value distance -499.500000
exit $status
