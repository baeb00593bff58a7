#!/bin/sh
# Tests the output and exit codes of the built program, $PROGRAM. It runs in an empty folder.
set -eu

# Runs the program, and checks its exit code and all that it prints on standard output.
expect() {
  expected_code=$1 expected_output=$2
  shift 2
  code=0
  output=$("$PROGRAM" "$@" 2> err) || code=$?
  if [ "$code" != "$expected_code" ] || [ "$output" != "$expected_output" ]; then
    echo "$*: expected $expected_code '$expected_output', but got $code '$output': $(cat err)"
    exit 1
  fi
}

expect 0 valid verify 224MHA
expect 1 '' verify 224MAH

# The largest lease takes every number.
expect 0 '' new-office whole
id=$("$PROGRAM" new-desk only)
expect 0 '' accept only "$("$PROGRAM" lease whole "$id" 2476099)"
expect 1 '' lease whole "$id" 1
expect 0 222222 issue only
expect 0 valid verify 222222 --desk only
expect 0 "id: $id
codes left: 2476098
held: 1
collected: 0
void: 0" status only

# A file isn't changed while it has a hard link, and then goes on by the name that's kept.
ln only twin
expect 3 '' issue only
expect 3 '' issue twin
rm only
expect 0 222237 issue twin

# A file whose count is lowered is refused, and left as it is.
sed 's/"issued":2/"issued":1/' twin > damaged
cp damaged before
expect 3 '' issue damaged
grep -q '"damaged" is damaged' err
cmp damaged before

# An output that can't be written wastes the code, 22224D.
code=0
"$PROGRAM" issue twin >&- 2> err || code=$?
test "$code" -eq 101
expect 0 22225P issue twin

# Two desks lease at once. Then four attendants at each issue at once until it runs out, and two of
# them reach its file through a link.
expect 0 '' new-office office
for desk in north south; do
  "$PROGRAM" accept $desk "$("$PROGRAM" lease office "$("$PROGRAM" new-desk $desk)" 100)" &
  ln -s $desk $desk-link
done
wait

for file in north north north-link north-link south south south-link south-link; do
  for _ in $(seq 30); do "$PROGRAM" issue $file || true; done >> codes 2>> refusals &
done
wait

test "$(wc -l < codes)" -eq 200
test "$(sort -u codes | wc -l)" -eq 200
test "$(grep -c 'no codes left' refusals)" -eq 40
while read -r issued; do expect 0 valid verify "$issued"; done < codes

# Two attendants at each desk try to hand back every bag at once. Each bag goes once.
for file in north north-link south south-link; do
  for issued in $(cat codes); do "$PROGRAM" collect $file "$issued" || true; done >> gone 2>> late &
done
wait

sed 's/$/ collected/' codes | sort > expected
sort gone | cmp - expected
test "$(grep -c 'already collected' late)" -eq 200
expect 0 '' held north

# A busy weekend: 20,000 codes from 40 blocks, of which all but the last ten have gone.
blocks=$(seq 0 500 19500 | sed 's/.*/{"block":{"first":&,"size":500},"issued":500}/' | paste -sd, -)
printf '{"id":"0000000a","holdings":[%s]}\n' "$blocks" > busy
"$PROGRAM" held busy > all
test "$(sort -u all | wc -l)" -eq 20000
printf '{"id":"0000000a","holdings":[%s],"collected":[%s],"voided":[%s]}\n' \
  "$blocks" "$(seq -s, 0 2 19989)" "$(seq -s, 1 2 19989)" > busy
expect 0 "$(tail -n 10 all)" held busy
expect 0 '222237 held' reopen busy 222237
expect 0 '222237 collected' collect busy 222237
expect 0 "$(tail -n 1 all) void" void busy "$(tail -n 1 all)"
expect 0 'valid, collected' verify 222222 --desk busy
expect 0 'id: 0000000a
codes left: 0
held: 9
collected: 9996
void: 9995' status busy

# Eight clerks create one office and one desk at once, and each then leases a number.
for _ in $(seq 8); do
  {
    if "$PROGRAM" new-office contested; then echo created >> offices; fi
    "$PROGRAM" lease contested 0000000a 1 >> slips
    "$PROGRAM" new-desk east >> ids || true
  } 2>> losers &
done
wait

test "$(wc -l < offices)" -eq 1
test "$(sort -u slips | wc -l)" -eq 8
test "$(grep -c 'already exists' losers)" -eq 14
expect 0 "id: $(cat ids)
codes left: 0
held: 0
collected: 0
void: 0" status east

# Clerks lease all of every series at once, which leaves nothing for a lease without one.
expect 0 '' new-office divided
for series in 2 3 4 5 6 7 8 9 A C D E H J M P W X Y; do
  "$PROGRAM" lease divided "$id" 130321 --series $series >> series-slips &
done
wait

test "$(cut -d- -f2 series-slips | sort -n)" = "$(seq 0 130321 2345778)"
expect 1 '' lease divided "$id" 1
expect 1 '' lease divided "$id" 1 --series y
expect 1 '' lease whole "$id" 1 --series A
expect 2 '' lease divided "$id" 1 --series Z
