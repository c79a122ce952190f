#!/bin/sh
# Runs the built program on far more than a real tractor has: a huge catalog, and a long chain.
set -e

# Takes the numbers of shafts, gears and couplings.
check() {
  awk -v shafts="$1" -v gears="$2" 'BEGIN {
    print "engine six min_rpm=800 max_rpm=2300 torque=900 orders=1.5,3,4.5,6"
    print "mass flywheel inertia=1.5\ncoupling damper\nmass pinion inertia=0.1"
    print "gearbox box\nmass wheel inertia=0.05"
    for (i = 0; i < shafts; i++) {
      print "shaft s" i " stiffness=" (2 + i * 7 % 11) * 1e4 * shafts
      print "mass m" i " inertia=" (1 + i * 5 % 13) / shafts
    }
    for (i = 0; i < gears; i++) print "gear G" i " box=" 0.8 + i / 4
  }' > driveline.txt
  awk -v couplings="$3" 'BEGIN {
    print "name,stiffness,rated_torque,input_inertia,output_inertia"
    for (i = 0; i < couplings; i++) print "C" i "," 500 + 9 * i "," 850 + i ",0.05,0.02"
  }' > catalog.csv

  # These chains have resonances of their own in the working range, which no coupling removes.
  code=0
  "$PROGRAM" driveline.txt catalog.csv > report.txt || code=$?
  test "$code" -eq 1
  grep -q '^Least bad: ' report.txt
  test "$(grep -c '^C[0-9]* ' report.txt)" -eq "$3"
  test "$(grep -c '^G[0-9]* ' report.txt)" -eq $((($1 + 1) * $2))
  test "$(grep -ciE 'nan%|inf' report.txt)" -eq 0
}

check 30 48 5000
check 2000 8 100
