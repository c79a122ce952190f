#!/bin/sh
# Runs the built program on far more than a real tractor has: a huge catalog, and a long chain.
set -e

# Takes the numbers of shafts, gears and couplings.
check() {
  awk -v shafts="$1" -v gears="$2" 'BEGIN {
    print "engine six min_rpm=800 max_rpm=2300 torque=900 orders=1.5,3,4.5,6"
    print "mass flywheel inertia=1.5\ncoupling damper\nmass pinion inertia=0.1"
    print "gearbox box\nmass wheel inertia=0.05"
    for (i = 0; i < shafts; i++) {
      print "shaft s" i " stiffness=" (2 + i * 7 % 11) * 1e4 * shafts
      print "mass m" i " inertia=" (1 + i * 5 % 13) / shafts
    }
    for (i = 0; i < gears; i++) print "gear G" i " box=" 0.8 + i / 4
  }' > driveline.txt
  awk -v couplings="$3" 'BEGIN {
    print "name,stiffness,rated_torque,input_inertia,output_inertia"
    for (i = 0; i < couplings; i++) print "C" i "," 500 + 9 * i "," 850 + i ",0.05,0.02"
  }' > catalog.csv

  # These chains have resonances of their own in the working range, which no coupling removes.
  code=0
  "$PROGRAM" driveline.txt catalog.csv > report.txt || code=$?
  test "$code" -eq 1
  grep -q '^Least bad: ' report.txt
  test "$(grep -c '^C[0-9]* ' report.txt)" -eq "$3"
  test "$(grep -c '^G[0-9]* ' report.txt)" -eq $((($1 + 1) * $2))
  test "$(grep -ciE 'nan%|inf' report.txt)" -eq 0
}

# Runs the last check's files again with pulses. Takes the numbers of shafts and couplings.
check_with_pulses() {
  sed '1s/$/ pulses=100,900,80,300/' driveline.txt > pulses.txt
  sed -e '1s/$/,loss_factor,vibratory_limit/' -e '2,$s/$/,0.1,400/' catalog.csv > damped.csv
  "$PROGRAM" pulses.txt damped.csv > loads.txt
  grep -q '^Recommended: .* with a load of ' loads.txt
  test "$(grep -c '^C[0-9]* .* N m at ' loads.txt)" -eq "$2"
  grep '^C[0-9]* .* N m at ' loads.txt | sed 's/%.*//; s/.* //' | LC_ALL=C sort -cn
  test "$(grep -c '^s[0-9]* ' loads.txt)" -eq "$1"
  test "$(grep -ciwE 'nan|inf|infinity' loads.txt)" -eq 0

  # Pulses change nothing in the list of resonances.
  test "$(grep ': mode ' loads.txt | cksum)" = "$(grep ': mode ' report.txt | cksum)"
}

# Runs the last check with pulses again. Takes a coupling to prefer, and the coupling and the line
# that should then follow "Recommended".
check_preferring() {
  "$PROGRAM" pulses.txt damped.csv --prefer "$1" > preferred.txt
  sed -n 2p preferred.txt | grep -q "^Recommended: $2, "
  test "$(sed -n 3p preferred.txt)" = "$3"
  "$PROGRAM" pulses.txt damped.csv --show "$2" > shown.txt
  test "$(sed 2,3d preferred.txt | cksum)" = "$(sed 2d shown.txt | cksum)"
}

check 30 50 5000
check_with_pulses 30 5000

# The search for peaks has more to do when every shaft has a limit, and sharp resonances.
sed '/^shaft/s/$/ loss_factor=0.005 vibratory_limit=1e6/' pulses.txt > limits.txt
"$PROGRAM" limits.txt damped.csv > loads.txt
test "$(grep -c '^C[0-9]* .* N m at ' loads.txt)" -eq 5000

check 2000 8 100
check_with_pulses 2000 100

# This catalog is large enough to be streamed, unless it's a pipe.
check 3 2 30000
check_with_pulses 3 30000
test "$(cat damped.csv | "$PROGRAM" pulses.txt /dev/stdin | cksum)" = "$(cksum < loads.txt)"

# The next lightest load is close enough to be preferred, and C0 is too weak.
lightest() { awk '/ ok .* N m at / { print $1 }' loads.txt | sed -n "$1p"; }
check_preferring "$(lightest 2)" "$(lightest 2)" "$(sed -n '2s/Recommended/Without --prefer/p' loads.txt)"
check_preferring C0 "$(lightest 1)" "C0 was preferred, but isn't recommended."

# A large file is streamed in pieces, while a pipe is read whole. Both give the same report.
check 30 48 200000
test "$(cat catalog.csv | "$PROGRAM" driveline.txt /dev/stdin | cksum)" = "$(cksum < report.txt)"

# So does a file that can't be streamed, because a quoted cell's lines run over several pieces.
awk 'NR == 1 { print $0 ",notes"; next }
  NR == 9 { printf "%s,\"", $0; for (i = 0; i < 99999; i++) print "note"; print "\""; next }
  { print $0 "," }' catalog.csv > notes.csv
test "$("$PROGRAM" driveline.txt notes.csv | cksum)" = "$(cksum < report.txt)"

# Ditto marks deep in a streamed file are refused.
sed -e '1s/$/,notes/' -e '2,$s/$/,/' -e '150000,150001s/$/"/' catalog.csv > ditto.csv
code=0
"$PROGRAM" driveline.txt ditto.csv > report.txt 2> error.txt || code=$?
test "$code" -eq 2
grep -q '^driveline: ditto.csv:150000: .* ditto mark$' error.txt

# A mistake at the very end still stops the report from starting.
echo "C7,1,1,0,0" >> catalog.csv
code=0
"$PROGRAM" driveline.txt catalog.csv > report.txt 2> error.txt || code=$?
test "$code" -eq 2
test ! -s report.txt
test "$(cat error.txt)" = "driveline: catalog.csv:200002: the name C7 is used twice"
