#!/bin/sh
# Runs the built worker, $PROGRAM, against the real clock.
set -e

# The pour's first load falls due 3 seconds from now, when nothing is being reported.
start=$(python3 -c 'import time; print(time.strftime("%FT%TZ", time.gmtime(time.time() + 30 * 60 + 3)))')
{
  echo '{"type":"mix","mix":"C30","age_limit_minutes":90}'
  echo '{"type":"ready","truck":"T1","m3":8}'
  echo '{"type":"order","order":"A","site":"bridge","mix":"C30","m3":8,"m3_per_hour":48,"drive_minutes":20,"start":"'"$start"'"}'
  for _ in $(seq 60); do
    if grep -qs '"type":"load"' out; then break; fi
    sleep 0.5
  done
  echo '{"type":"loaded","load":1}'
} | "$PROGRAM" day > out

test "$(cut -d'"' -f4 out | paste -sd" " -)" = "heard heard heard load heard send"
cmp out day/log.jsonl
