#!/bin/sh
# Replays a long, fast recording through the built program, $PROGRAM. It runs in an empty folder.
set -e

# A thousand readings a second for 12 minutes, with a spike every 50 seconds.
awk 'BEGIN {
  print "time,temperature"
  for (i = 0; i < 720000; i++) {
    t = i / 1000
    if (t < 60) degrees = 200 - t * 2
    else if (t < 660) degrees = 80 + (t - 60) / 4
    else degrees = 230 - (t - 660) * 2
    if (i % 50000 == 25000) degrees = (i % 100000 == 25000) ? 9999 : 0
    printf "%.3f,%.5f\n", t, degrees
  }
}' > roast.csv

cat > expected <<'END'
  1:01  turning point     80.7°  announced at 1:13
  5:40  end of drying    150.1°  announced at 5:43
  8:48  end of browning  197.1°  announced at 8:51
 11:00  dump             229.3°  announced at 11:08
END

"$PROGRAM" roast.csv --dry-end 150.1 --browning-end 197.1 > whole 2> notes
diff expected whole
test "$(grep -c believable notes)" = 14

# The spikes do no harm even if they're believed.
"$PROGRAM" roast.csv --dry-end 150.1 --browning-end 197.1 \
  --min-temperature 0 --max-temperature 9999 > whole
diff expected whole

head -n 360000 roast.csv | "$PROGRAM" --dry-end 150.1 --browning-end 197.1 > half 2> notes
head -n 2 expected | diff - half
grep -q 'found no dump' notes

# A day of 100 batches, with ten readings a second. Each takes 15 minutes, and is just like the rest.
awk 'BEGIN {
  print "time,temperature"
  for (i = 0; i < 900000; i++) {
    t = (i % 9000) / 10
    if (t < 30) degrees = 200
    else if (t < 90) degrees = 200 - (t - 30) * 2
    else if (t < 690) degrees = 80 + (t - 90) / 4
    else if (t < 730) degrees = 230 - (t - 690) * 2
    else degrees = 150 + (t - 730) * 50 / 170
    printf "%.1f,%.3f\n", i / 10, degrees
  }
}' > day.csv

awk 'BEGIN {
  for (i = 0; i < 100; i++)
    printf "%d,%d:30,200.0,1:01,80.7,5:40,3:04,2:16,11:00,229.3,51.5,27.9,20.6\n", i + 1, i * 15
}' > expected

"$PROGRAM" day.csv --dry-end 150 --browning-end 196 --day --summary > sheet 2> notes
tail -n +2 sheet | diff expected -
test ! -s notes

# The same day, with first crack marked 500 seconds after each charge.
awk 'NR == 1 { print $0 ",event"; next } { print $0 ((NR - 2) % 9000 == 5300 ? ",FC" : ",") }' \
  day.csv > marked.csv
"$PROGRAM" marked.csv --dry-end 150 --browning-end 196 --day --summary --first-crack FC \
  > marked_sheet 2> notes
sed 's/3:04,2:16/2:40,2:40/; s/27.9,20.6/24.3,24.2/' sheet | diff - marked_sheet
test ! -s notes

# Each press is now on a row of its own, after a huge number, and the last batch's is forgotten.
awk -F, '$3 != "FC" { print; next }
  { print $1 ",1e400,"; if (++presses < 100) print $1 ",,FC"; print $1 "," $2 "," }' \
  marked.csv > pressed.csv
"$PROGRAM" pressed.csv --dry-end 150 --browning-end 196 --day --summary --first-crack FC \
  > pressed_sheet 2> notes
{ head -n 100 marked_sheet; tail -n 1 sheet; } | diff - pressed_sheet
test "$(grep -c believable notes)" = 100
test "$(grep -v believable notes)" \
  = 'roast: batch 100: no first crack, so browning was ended by --browning-end'
