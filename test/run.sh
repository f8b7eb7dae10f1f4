#!/bin/sh
# Builds the command, and runs it on far more data than a match has: ten broadcasts of four hours,
# with 20 placements that are logged in 1.44 million records. Then it bills a season of 38 matches
# that each have one of those broadcasts.
set -eu

scratch=$(mktemp -d)
trap 'rm -rf "$scratch"' EXIT
stet build src/sponsor-invoice/main.stet -o "$scratch/sponsor-invoice"
cd "$scratch"

placements=$(awk 'BEGIN {
  for (p = 1; p <= 20; p++) printf "%s{\"name\": \"place%d\", \"rate\": %d}", (p > 1 ? "," : ""), p, p
}')
cat > rates.json <<END
{
  "max_gap_seconds": 2, "min_length_seconds": 3, "placements": [$placements],
  "size_bands": [{"from_percent": 0, "weight": 1}],
  "position_weights": {"center": 1, "edge": 1, "corner": 1}, "clutter_weights": [1]
}
END
echo '{"sponsor": "Aurora"}' > contract.json
awk 'BEGIN {
  print "broadcast,minute,viewers"
  for (b = 0; b < 10; b++) for (m = 0; m < 240; m++) print "feed" b "," m ",50000000"
}' > audience.csv
awk 'BEGIN {
  print "broadcast,sponsor,placement,start,end,screen_percent,position,competing_logos"
  for (b = 0; b < 10; b++) for (p = 1; p <= 20; p++) for (s = 0; s < 14400; s += 2)
    print "feed" b ",Aurora,place" p "," s "," s + 1 ",2,center,0"
}' > appearances.csv

./sponsor-invoice --rates rates.json --contract contract.json --audience audience.csv \
  --appearances appearances.csv --result draw > invoice

# Every other second goes to the dearest placement: 72,000 s, at R$ 20 a million for 50 million viewers.
cat invoice
grep -q '^place19  *72000 s  *0 s  *72000 s  *0 s  *R\$ 0,00$' invoice
grep -q '^Fee  *R\$ 72\.000\.000,00$' invoice

# Each broadcast earned a tenth of that, and the rows are all that --by-broadcast adds.
./sponsor-invoice --rates rates.json --contract contract.json --audience audience.csv \
  --appearances appearances.csv --result draw --by-broadcast > divided
test "$(grep -c '^  feed[0-9]  *7200 s  *R\$ 7\.200\.000,00$' divided)" = 20
grep -v '^  feed' divided | diff invoice -

# The season's files aren't arguments, so this also tries the limits in package.stet.
mkdir season logs
head -n 144001 appearances.csv > logs/feed0.csv
echo 'match,result,audience,appearances' > season/matches.csv
for round in $(seq 38); do
  ln logs/feed0.csv "logs/$round.csv"
  echo "Round $round,draw,$scratch/audience.csv,../logs/$round.csv" >> season/matches.csv
done
echo '{"sponsor": "Aurora", "floor": 1000, "season": {"matches": 38, "cap": 100000000}}' > contract.json

./sponsor-invoice --rates rates.json --contract contract.json --season season/matches.csv > statement

# Each match earns R$ 7,200,000. Thirteen pay that, and the next keeps back 24 floors.
cat statement
grep -q '^Round 14 .* R\$ 6\.376\.000,00  *R\$ 99\.976\.000,00$' statement
grep -q '^place20  *273600 s  *R\$ 273\.600\.000,00$' statement
grep -q '^Total  *R\$ 100\.000\.000,00$' statement

./sponsor-invoice --rates rates.json --contract contract.json --season season/matches.csv \
  --match 'Round 14' --by-broadcast > divided
test "$(grep -c '^  feed0  *7200 s  *R\$ 7\.200\.000,00$' divided)" = 2
test "$(grep -c '^  feed[1-9]  *0 s  *R\$ 0,00$' divided)" = 9
grep -q '^Fee  *R\$ 6\.376\.000,00$' divided
