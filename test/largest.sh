#!/bin/sh
# Runs the built program, $PROGRAM, on the hardest inputs. It runs in an empty folder.
set -eu

# The largest blank, with the finest step and the tightest tolerance.
cat > large.txt <<END
length 3000
width 300
thickness 300
weight 100000
minimum 1
step 0.01
tolerance 0.1
note 20
tapped 130
END
"$PROGRAM" large.txt > out
grep -q '^TUNABLE' out

# The length with the most stations, and far more cuts than any bar would get.
{
  printf 'length 79.999\nwidth 10\nthickness 4\nweight 2.4\nminimum 1\nstep 0.01\n'
  printf 'note 900\ntapped 2560\n'
  awk 'BEGIN {
    for (cut = 0; cut < 10000; cut++) {
      printf "cut"
      for (station = 0; station < 25; station++) printf " 0.01"
      print "\ntapped 2553"
    }
  }'
} > long.txt
"$PROGRAM" long.txt > out
grep -q '^TUNABLE' out

# The same with a pair at every mark, and one side so deep that the search has to start again.
sed '/^cut/s| 0.01| 0/0.01|2g' long.txt > pairs.txt
tail -n 2 pairs.txt | sed 's|0/0.01|0/2.9|3' > last.txt
cat last.txt >> pairs.txt
"$PROGRAM" pairs.txt > out
grep -q '^TUNABLE' out

# The longest search: the most stations, and a step too coarse for the tolerance.
printf 'length 79.999\nwidth 10\nthickness 4\nweight 2.4\nminimum 1\nstep 1\ntolerance 0.1\n' > coarse.txt
printf 'note 900\ntapped 2560\n' >> coarse.txt
"$PROGRAM" coarse.txt > out || test $? = 1
grep -q '^NOT TUNABLE' out

# The most trims to choose from: 30,000 steps, on a blank that's too long for its note.
sed 's/^note 20$/note 62/' large.txt > trim.txt
echo 'shortest 2400' >> trim.txt
"$PROGRAM" trim.txt > out
grep -q '^Trim: ' out
