#!/bin/sh
# test/constant_time.sh passes ten times in a row while other work keeps every core busy.
set -e
workers=
trap 'kill $workers' EXIT

for _ in $(seq $((2 * $(nproc)))); do
  timeout 900 sh -c 'while :; do :; done' &
  workers="$workers $!"
done

for _ in $(seq 10); do test/constant_time.sh; done
