#!/bin/sh
# Runs the built program, $PROGRAM, on a million attempts from two gyms that share nobody.
set -eu

printf 'grade,from\neasy,-3\nmiddling,-1\nhard,1\n' > scale.csv

# Each name ends in the level, from -2 to 2, that its outcomes are drawn from.
awk 'BEGIN {
  srand(1)
  for (n = 0; n < 1000000; n++) {
    gym = n % 2 ? "north" : "south"
    climber = int(rand() * 5000); ability = climber % 5 - 2
    route = int(rand() * 100); difficulty = route % 5 - 2
    outcome = rand() < 1 / (1 + exp(difficulty - ability)) ? "success" : "failure"
    printf "%s-climber-%d %d,%s-route-%d %d,%s\n", gym, climber, ability, gym, route, difficulty, outcome
  }
}' > rows

{ echo climber,route,outcome; cat rows; } | "$PROGRAM" - --scale scale.csv > report
grep -qF 'Fitted 1,000,000 attempts with penalty 0.05. The fit converged.' report
grep -qF 'The log falls into 2 groups' report
[ "$(grep -c 'group: 5,000 climbers, 100 routes, converged' report)" = 2 ]

# With 5,000 attempts on each route, its difficulty comes out close to its level.
awk '$1 ~ /-route-/ { routes++; if (($4 - $2) ^ 2 > 0.25 ^ 2) { print "too far off: " $0; bad = 1 } }
  END { exit bad || routes != 200 }' report

{ echo climber,route,outcome; LC_ALL=C sort -r rows; } | "$PROGRAM" - --scale scale.csv > reordered
cmp report reordered

# Post every route two grades above its level, but for one in each gym that's three higher still.
awk 'BEGIN {
  print "grade,from" > "wide.csv"
  for (grade = 0; grade < 10; grade++) print "V" grade "," grade - 0.5 > "wide.csv"
  for (n = 0; n < 200; n++) {
    route = int(n / 2); level = route % 5 - 2
    printf "%s-route-%d %d,V%d\n", n % 2 ? "north" : "south", route, level, level + (route ? 2 : 5)
  }
  for (n = 0; n < 100000; n++) print "retired-" n ",V1"
}' > tags

{ echo climber,route,outcome; cat rows; } > log.csv
{ echo route,grade; cat tags; } > posted.csv
"$PROGRAM" log.csv --scale wide.csv --posted posted.csv > anchored
[ "$(grep -c '^Anchored on 100 routes' anchored)" = 2 ]
[ "$(grep -c '^  retired-' anchored)" = 100000 ]
[ "$(grep -c 'than posted$' anchored)" = 2 ]
[ "$(grep -c -- '-route-0 .* easier than posted$' anchored)" = 2 ]
awk '$1 ~ /-route-/ { routes++; if ($3 != "V" $2 + 2) { print "wrong grade: " $0; bad = 1 } }
  END { exit bad || routes != 200 }' anchored

# Each gym's 20 hardest routes are those of level 2, and listing them changes no other line.
"$PROGRAM" log.csv --scale wide.csv --posted posted.csv --hardest 20 > listed
for gym in north south; do
  sed -n "/^Hardest routes in $gym-/,/^\$/p" listed > list
  [ "$(grep -c '^  ' list)" = 20 ]
  [ "$(grep -c "^  [0-9]*\. $gym-route-[0-9]* 2 (V4)\$" list)" = 20 ]
done
sed '/^Hardest routes/,/^$/d' listed | cmp - anchored

# A warm-up that everyone tops makes one group of the gyms, but they still can't be compared.
[ "$(grep -c '^WEAKLY' report)" = 0 ]
{ cat log.csv; cut -d, -f1 rows | sort -u | sed 's/$/,warm-up,success/'; } |
  "$PROGRAM" - --scale scale.csv > warmed
grep -qF 'group: 10,000 climbers, 201 routes, converged' warmed
grep -qF "these parts: north-climber-0 -2's, south-climber-0 -2's." warmed
