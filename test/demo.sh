#!/bin/sh
# Runs the example in README.md, and checks that a report that can't be written isn't a success.
set -eu

demo="$(dirname "$0")/../demo"
run() {
  "$PROGRAM" "$demo/mirrors.csv" "$demo/suns.csv" --tower 0,0,120 --width 12 --height 10 --top 2
}

run > report 2> summary
diff - report <<END
id,samples,shaded,neighbor_1,points_1,neighbor_2,points_2
A1,192,4,A2,4,,
A2,192,7,A1,7,,
B1,192,41,A1,23,A2,12
B2,192,57,A2,26,A1,24
B3,192,48,A2,21,A1,20
C1,192,92,B1,35,B3,35
END
diff - summary <<END
shadows: warning: 2 mirrors could collide, such as B2 and C1
6 mirrors, 3 suns: 249 of 1152 points shaded (21.615%)
END

if [ -w /dev/full ]; then
  code=0
  run > /dev/full 2> problem || code=$?
  [ "$code" = 3 ]
  grep -q "the report is incomplete" problem

  # A warning that can't be written doesn't stop the run.
  run > unwarned 2> /dev/full
  diff report unwarned
fi

# A closed pipe ends it with only the warning. This report is far larger than a pipe holds.
{ echo azimuth,elevation; yes 180,35 | head -n 1000; } > suns
{
  code=0
  "$PROGRAM" "$demo/mirrors.csv" suns --tower 0,0,120 --width 12 --height 10 --top 1000 --each-sun \
    2> problem || code=$?
  echo "$code" > code
} | head -n 1 > /dev/null
[ "$(cat code)" = 141 ]
head -n 1 summary | diff - problem
