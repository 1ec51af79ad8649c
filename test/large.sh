#!/bin/sh
# Runs two seasons of an association far larger than a real one: 100,000 holdings in a row, half of
# them in one partnership, with 3,000 tags a season.
set -eu

season() {
  awk -v year="$1" -v count=100000 'BEGIN {
    printf "{\"year\": %d, \"minimum_hectares\": 4, \"quotas\": [", year
    printf "{\"class\": \"adult_male\", \"tags\": 100, \"coveted\": true},"
    printf "{\"class\": \"adult_female\", \"tags\": 2900}], \"land\": {\"holdings\": ["
    for (i = 0; i < count; i++)
      printf "%s{\"name\": \"h%d\", \"owner\": \"o%d\", \"hectares\": %d}", i ? "," : "", i, i / 2, 1 + i % 7
    printf "], \"borders\": ["
    for (i = 1; i < count; i++) printf "%s[\"h%d\", \"h%d\"]", (i > 1 ? "," : ""), i - 1, i
    printf "], \"partnerships\": [["
    for (i = 0; i < count / 2; i++) printf "%s\"h%d\"", i ? "," : "", i
    print "]]}}"
  }'
}

season 2027 > 2027.json
season 2028 > 2028.json
echo '{"year": 2027, "unused": [{"class": "adult_female", "number": 1}]}' > report.json

"$PROGRAM" start book.json > out
"$PROGRAM" allocate book.json 2027.json > out
"$PROGRAM" reassign book.json report.json > out
grep -q 'handed back by' out
"$PROGRAM" allocate book.json 2028.json > out
grep -q 'adult_male (coveted): 100 of 100 issued' out
grep -q 'adult_female: 2900 of 2900 issued' out
"$PROGRAM" show book.json | cmp - out
"$PROGRAM" rename book.json o7 Zoe > renamed
"$PROGRAM" rename book.json Zoe o7 | cmp - out

# Everyone's credit and debt cancel exactly.
awk '$2 ~ /^adult_/ { sub(/\./, "", $6); total += $6; rows++ } END { exit total != 0 || rows < 90000 }' out

# The largest quota in all six classes, among 2,000 holdings.
awk 'BEGIN {
  split("adult_male adult_female yearling_male yearling_female male_calf female_calf", classes)
  printf "{\"year\": 2027, \"minimum_hectares\": 1, \"quotas\": ["
  for (i = 1; i <= 6; i++)
    printf "%s{\"class\": \"%s\", \"tags\": 10000, \"coveted\": %s}", (i > 1 ? "," : ""), classes[i], (i % 2 ? "true" : "false")
  printf "], \"land\": {\"holdings\": ["
  for (i = 0; i < 2000; i++)
    printf "%s{\"name\": \"h%d\", \"owner\": \"o%d\", \"hectares\": %d}", i ? "," : "", i, i / 2, 1 + i % 7
  print "]}}"
}' > full.json

"$PROGRAM" start full_book.json > out
"$PROGRAM" allocate full_book.json full.json > out
test "$(grep -c '10000 of 10000 issued' out)" = 6

# Nobody ends a whole tag ahead or behind.
awk '$1 ~ /^o[0-9]/ { rows++; if ($6 <= -1 || $6 >= 1) exit 1 } END { if (rows != 6000) exit 1 }' out

# The largest spread season among 2,000 equal owners gives each of them five tags of every class.
awk 'BEGIN {
  split("adult_male adult_female yearling_male yearling_female male_calf female_calf", classes)
  printf "{\"year\": 2027, \"minimum_hectares\": 20, \"spread\": true, \"quotas\": ["
  for (i = 1; i <= 6; i++) printf "%s{\"class\": \"%s\", \"tags\": 10000}", (i > 1 ? "," : ""), classes[i]
  printf "], \"land\": {\"holdings\": ["
  for (i = 0; i < 2000; i++)
    printf "%s{\"name\": \"o%d\", \"owner\": \"o%d\", \"hectares\": 25}", i ? "," : "", i, i
  print "]}}"
}' > spread.json

"$PROGRAM" start spread_book.json > out
timeout 10 "$PROGRAM" allocate spread_book.json spread.json > out
test "$(grep -cE '^o[0-9]+ +[a-z_]+ +0.000000 +5.000000 +5 +0.000000$' out)" = 12000
test "$(grep -cE '^o[0-9]+ +30.000000 +30$' out)" = 2000

# One of those owners is renamed after ten seasons, each with 100 tags in every class.
"$PROGRAM" start long_book.json > out
for year in $(seq 2027 2036); do
  sed "s/2027/$year/; s/\"spread\": true, //; s/10000/100/g" spread.json > year.json
  "$PROGRAM" allocate long_book.json year.json > before
done

timeout 10 "$PROGRAM" rename long_book.json o7 Zoe > out
test "$(grep -c '^Zoe ' out)" = 6
test "$(awk '$1 == "Zoe" { $1 = ""; print }' out)" = "$(awk '$1 == "o7" && NF == 6 { $1 = ""; print }' before)"
test "$(grep -c '"owner": "o7"' long_book.json)" = 0
test "$(grep -c '"owner": "Zoe"' long_book.json)" -ge 61
