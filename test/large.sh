#!/bin/sh
# Runs the built program on associations far larger than a real one. It checks a great deal of land,
# the largest quotas, the largest spread season, and a rename in a long history.
set -eu

# season YEAR MINIMUM_HECTARES SPREAD QUOTAS LAND
season() {
  printf '{"year": %s, "minimum_hectares": %s, "spread": %s, "quotas": [%s], "land": {%s}}\n' "$@"
}

# quota CLASS TAGS COVETED
quota() {
  printf '{"class": "%s", "tags": %s, "coveted": %s}\n' "$@"
}

# six_quotas TAGS ARE_MALES_COVETED
six_quotas() {
  {
    quota adult_male "$1" "$2"
    quota adult_female "$1" false
    quota yearling_male "$1" "$2"
    quota yearling_female "$1" false
    quota male_calf "$1" "$2"
    quota female_calf "$1" false
  } | paste -sd , -
}

# holdings COUNT PREFIX PER_OWNER SMALLEST LARGEST
# The names are PREFIX and a number, and the areas run from SMALLEST to LARGEST over and over.
holdings() {
  awk -v count="$1" -v prefix="$2" -v per_owner="$3" -v smallest="$4" -v largest="$5" 'BEGIN {
    printf "\"holdings\": ["
    for (i = 0; i < count; i++) {
      printf "%s{\"name\": \"%s%d\", \"owner\": \"o%d\", ", (i ? "," : ""), prefix, i, i / per_owner
      printf "\"hectares\": %d}", smallest + i % (largest - smallest + 1)
    }
    printf "]"
  }'
}

# in_a_row COUNT
# Each holding adjoins the next, and the first half of them are in one partnership.
in_a_row() {
  awk -v count="$1" 'BEGIN {
    printf "\"borders\": ["
    for (i = 1; i < count; i++) printf "%s[\"h%d\", \"h%d\"]", (i > 1 ? "," : ""), i - 1, i
    printf "], \"partnerships\": [["
    for (i = 0; i < count / 2; i++) printf "%s\"h%d\"", (i ? "," : ""), i
    printf "]]"
  }'
}

# 1. Two seasons of 100,000 holdings and 3,000 tags, with a midseason and a rename.
land="$(holdings 100000 h 2 1 7), $(in_a_row 100000)"
quotas="$(quota adult_male 100 true), $(quota adult_female 2900 false)"
season 2027 4 false "$quotas" "$land" > 2027.json
season 2028 4 false "$quotas" "$land" > 2028.json
echo '{"year": 2027, "unused": [{"class": "adult_female", "number": 1}]}' > report.json

"$PROGRAM" start book.json > out
"$PROGRAM" allocate book.json 2027.json > out
"$PROGRAM" reassign book.json report.json > out
grep -q 'handed back by' out
"$PROGRAM" allocate book.json 2028.json > out
grep -q 'adult_male (coveted): 100 of 100 issued' out
grep -q 'adult_female: 2900 of 2900 issued' out
"$PROGRAM" show book.json | cmp - out
"$PROGRAM" rename book.json o7 Zoe > renamed
"$PROGRAM" rename book.json Zoe o7 | cmp - out

# Everyone's credit and debt cancel exactly.
awk '$2 ~ /^adult_/ { sub(/\./, "", $6); total += $6; rows++ } END { exit total != 0 || rows < 90000 }' out

# 2. The largest quota in all six classes, among 2,000 holdings.
season 2027 1 false "$(six_quotas 10000 true)" "$(holdings 2000 h 2 1 7)" > full.json
"$PROGRAM" start full_book.json > out
"$PROGRAM" allocate full_book.json full.json > out
test "$(grep -c '10000 of 10000 issued' out)" = 6

# Nobody ends a whole tag ahead or behind.
awk '$1 ~ /^o[0-9]/ { rows++; if ($6 <= -1 || $6 >= 1) exit 1 } END { if (rows != 6000) exit 1 }' out

# 3. The largest spread season among 2,000 equal owners gives each of them five tags of every class.
land=$(holdings 2000 o 1 25 25)
season 2027 20 true "$(six_quotas 10000 false)" "$land" > spread.json
"$PROGRAM" start spread_book.json > out
timeout 10 "$PROGRAM" allocate spread_book.json spread.json > out
test "$(grep -cE '^o[0-9]+ +[a-z_]+ +0.000000 +5.000000 +5 +0.000000$' out)" = 12000
test "$(grep -cE '^o[0-9]+ +30.000000 +30$' out)" = 2000

# 4. One of those owners is renamed after ten seasons, each with 100 tags in every class.
"$PROGRAM" start long_book.json > out
for year in $(seq 2027 2036); do
  season "$year" 20 false "$(six_quotas 100 false)" "$land" > year.json
  "$PROGRAM" allocate long_book.json year.json > before
done

timeout 10 "$PROGRAM" rename long_book.json o7 Zoe > out
test "$(grep -c '^Zoe ' out)" = 6
test "$(awk '$1 == "Zoe" { $1 = ""; print }' out)" = "$(awk '$1 == "o7" && NF == 6 { $1 = ""; print }' before)"
test "$(grep -c '"owner": "o7"' long_book.json)" = 0
test "$(grep -c '"owner": "Zoe"' long_book.json)" -ge 61
