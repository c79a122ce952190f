#!/bin/sh
# Runs the built program when its report can't be written, or is read slowly.
set -e

if ! test -w /dev/full; then
  echo "this machine has no /dev/full" > "$SKIP_FILE"
  exit 0
fi

# Takes the number of couplings. Each resonates, and has a long name, which makes for a long report.
write_files() {
  cat > driveline.txt <<END
engine six min_rpm=800 max_rpm=2300 torque=900 orders=3
mass flywheel inertia=1
coupling damper
mass load inertia=1
gear only
END
  awk -v couplings="$1" 'BEGIN {
    print "name,stiffness,rated_torque,input_inertia,output_inertia"
    for (i = 0; i < couplings; i++) printf "C%0999d,%d,1000,0,0\n", i, 100000 + i
  }' > catalog.csv
}

# Runs it with standard output as it is, and keeps the exit code.
run() {
  code=0
  "$PROGRAM" driveline.txt catalog.csv 2> error.txt || code=$?
  echo "$code" > code.txt
}

expect_full_disk() {
  run > /dev/full
  test "$(cat code.txt)" -eq 3
  test "$(cat error.txt)" = 'driveline: the report is incomplete: "standard output": the disk is full'
}

write_files 2
expect_full_disk

write_files 55000
run > report.txt
test "$(cat code.txt)" -eq 1
test "$(wc -c < report.txt)" -gt 100000000
expect_full_disk

# A reader that's slow loses nothing, and one that goes away ends the program quietly.
test "$(run | (sleep 3; cksum))" = "$(cksum < report.txt)"
test "$(cat code.txt)" -eq 1
run | head -1 > /dev/null
test "$(cat code.txt)" -eq 141
test ! -s error.txt

# The disk can also fill in the last table, which a long name makes 100 MB here.
write_files 1
awk 'BEGIN {
  print "engine six min_rpm=800 max_rpm=2300 torque=900 orders=3\nmass flywheel inertia=1"
  printf "coupling "
  for (i = 0; i < 10000; i++) printf "long-name-"
  print "\nmass load inertia=1"
  for (i = 0; i < 1000; i++) print "gear G" i
}' > driveline.txt
(trap '' XFSZ; ulimit -f 2000; run > report.txt)
test "$(cat code.txt)" -eq 3
grep -q '^Resonances with ' report.txt
grep -q '^driveline: the report is incomplete: ' error.txt
