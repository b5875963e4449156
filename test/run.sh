#!/bin/sh
# Tests the output and exit codes of the built program, $PROGRAM. It runs in an empty folder.
set -eu

# Runs the program, saves what it prints in the files out and err, and checks its exit code.
expect_exit() {
  expected_code=$1
  shift
  code=0
  "$PROGRAM" "$@" > out 2> err || code=$?
  if [ "$code" != "$expected_code" ]; then
    echo "$*: expected exit code $expected_code, but got $code: $(head -c 500 err)"
    exit 1
  fi
}

expect_line() {
  grep -qE -- "$2" "$1" || { echo "expected '$2' in $1, but got: $(tail -c 500 "$1")"; exit 1; }
}

cp "$(dirname "$0")/../examples/gearbox.txt" .
expect_exit 0 check gearbox.txt
expect_line out '^end_play: met, 0\.499 to 1\.141 mm, margin 0\.059$'
expect_exit 0 solve gearbox.txt spacer
expect_line out '^at most 1\.0098 in, for reach$'
expect_exit 0 solve gearbox.txt spacer --unit mm
expect_line out '^at most 25\.649 mm, for reach$'
expect_exit 0 gap gearbox.txt bearing2_face cover_lip
expect_line out '^total .* 0\.600 +0\.499 +1\.141$'
expect_exit 1 gap gearbox.txt cover_lip bearing2_face
expect_line out '^total .* -0\.600 +-1\.141 +-0\.499$'
expect_exit 4 gap gearbox.txt shoulder breather

# A gap that can close to exactly zero isn't an overlap, but a picometre less is.
cat > flush.txt <<END
units mm
features floor rim tip proud
dimension depth floor -> rim   10.3 +0.2 0
dimension pin   floor -> tip   10.1 +0.2 -0.1
dimension long  floor -> proud 10.1 +0.200000001 -0.1
END
expect_exit 0 gap flush.txt tip rim
expect_line out '^May touch'
expect_exit 1 gap flush.txt proud rim
expect_line out '^MAY OVERLAP'

# Output that's lost mustn't pass for a verdict, or for a crash.
expect_loss_reported() {
  code=0
  "$PROGRAM" "$@" 2> err || code=$?
  if [ "$code" != 2 ] || ! grep -q '^stackup: "standard output": ' err; then
    echo "$*: output was lost, but the exit code is $code: $(head -c 500 err)" >&2
    exit 1
  fi
}

for words in "check flush.txt" "gap flush.txt tip rim" "gap flush.txt proud rim" \
    "solve gearbox.txt spacer" --help -h help "check --help" "gap --help" "solve --help"; do
  expect_loss_reported $words >&-
  if [ -w /dev/full ]; then expect_loss_reported $words > /dev/full; fi
done

# A very long chain, with its dimensions out of order, and then the same chain closed into a loop.
awk -v n=100000 'BEGIN {
  print "units mm"
  for (i = 0; i <= n; i++) print "features f" i
  for (k = 0; k < n; k++) {
    i = k * 7919 % n
    print "dimension d" i, "f" i, "->", "f" i + 1, "0.1 +0.003 -0.001"
  }
}' > long.txt
expect_exit 0 gap long.txt f0 f100000
expect_line out '^total .* 10000\.000 +9900\.000 +10300\.000$'
[ "$(grep -c ' forward ' out)" = 100000 ]

# The same chain, with a requirement on each link, and one on the whole that fails.
cp long.txt required.txt
awk -v n=100000 'BEGIN {
  for (i = 0; i < n; i++) print "require r" i, "f" i, "->", "f" i + 1, "min 0.05"
  print "require whole f" n, "-> f0 min -10299.99"
}' >> required.txt
expect_exit 1 check required.txt
expect_line out '^whole: FAILS, -10300\.000 to -9900\.000 mm, margin -0\.010$'
[ "$(grep -c ': met, 0.099 to 0.103 mm, margin 0.049$' out)" = 100000 ]
expect_exit 0 solve required.txt d777
expect_line out '^at least 0\.051 mm, for r777$'
expect_line out '^at most 0\.090 mm, for whole$'

# The same chain in diameters of an odd number of picometres, whose halves add up without rounding.
sed 's/ 0\.1 +/ half 0.200000001 +/' long.txt > halves.txt
echo 'require whole f0 -> f100000 max 10150.0001' >> halves.txt
expect_exit 0 gap halves.txt f0 f100000 --places 10
expect_line out '^total .* 10000\.0000500000 +9950\.0000500000 +10150\.0000500000$'
[ "$(grep -c ' (half)  *forward .* 0\.1015000005$' out)" = 100000 ]
expect_exit 0 solve halves.txt d777 --places 9
expect_line out '^at most 0\.200100001 mm, for whole$'

# The same diameters in inches, with no room for any, and an unconnected requirement for each.
sed 's/ 0\.1 +.*/ half 0.2 +0.003 -0.001 in/' long.txt > loose.txt
awk -v n=100000 'BEGIN {
  print "features loose"
  for (i = 0; i < n; i++) print "require r" i, "f" i, "-> loose min 0"
  print "require whole f0 -> f" n, "max 10149 in"
}' >> loose.txt
expect_exit 4 solve loose.txt d777
expect_line out '^at most -1\.8000 in, for whole$'
expect_line out '^No diameter above zero works\.$'
[ "$(grep -c ': UNCONNECTED$' out)" = 100000 ]

echo 'dimension overall f0 -> f100000 10000 +300 -100' >> long.txt
expect_exit 3 check long.txt
expect_line err "both by 'overall' and by 'd0' \+ 'd1' .* 'd99999'$"
