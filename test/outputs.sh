#!/bin/sh
# Tries each way to aim the image and the report at files, which a simulated machine can't do. A run
# has to leave both where they were asked for, or else be refused and change nothing.
set -eu
. "$(dirname "$0")/lane.sh"

write_lane

echo earlier > earlier
cp earlier earlier_and_report
"$PROGRAM" lane.json -o image | cat >> earlier_and_report
grep -qx 'Class Lane: met' earlier_and_report

mkdir folder
ln -s a link_to_a
for image_to in a ./a folder/../a "$PWD/a" link_to_a b /dev/null; do
  for report_to in a link_to_a b /dev/null; do
    echo "--out $image_to >> $report_to"
    cp earlier a
    cp earlier b
    code=0
    "$PROGRAM" lane.json -o "$image_to" >> "$report_to" 2> err || code=$?
    if [ -f "$image_to" ] && [ "$image_to" -ef "$report_to" ]; then
      cmp "$report_to" earlier
      test "$code" = 2
    else
      test "$image_to" = /dev/null || cmp "$image_to" image
      test "$report_to" = /dev/null || cmp "$report_to" earlier_and_report
      test "$code" = 0
    fi
  done
done
