#!/bin/sh
# Tests what another project can and can't do with the library. It runs in an empty folder.
set -eu

stet new . tool empty > log
# This ends by asking for the package to be trusted, which only its files need.
stet add "$(dirname "$0")/.." festival/claimtag > log 2>&1 || grep -q 'NOT TRUSTED' log

# With no permissions at all, it can keep an office and a desk as protected text.
cat > src/main.stet <<'END'
import festival/claimtag/desks { Desk }
import festival/claimtag/offices { Office }
import festival/claimtag/storage

fn main() {
  var office = Office.new(), desk = Desk.new("0000000a")
  desk.accept(office.lease(desk.id, 500))
  stored = storage.encode_office(office)
  Console.print("{storage.decode_office(stored).leased}")
  Console.print("{storage.decode_desk(storage.encode_desk(desk)).codes_left()}")
  _ = storage.decode_office(stored.replace(":500", ":100")) catch e { Console.print("{e}") }
}
END
stet run > output 2> log || { cat log; exit 1; }
diff - output <<END
500
500
the stored text is damaged: it doesn't match its checksum
END

sed -e '/^package festival/s/$/ trusted/' -e 's/may run nothing/may edit north.json, office.json/' \
  package.stet > edited
mv edited package.stet

# No function of the module that keeps the files gives out a Desk or an Office, since that copy
# would hand out its numbers again. The module is listed first, up to a blank line.
stet doc festival/claimtag --quiet | sed -n '1,/^$/p' | grep 'pub fn' > functions
grep -q read_desk functions
if grep -w -e Desk -e Office functions; then exit 1; fi

# Writes a program that reads north.json, and then has these lines.
write_program() {
  cat > src/main.stet <<END
import json
import festival/claimtag
import festival/claimtag/desks { Desk }
import festival/claimtag/offices { Office }

fn main() {
  var north = claimtag.read_desk("north.json")
  var office = Office.new()
  $1
}
END
}

# The reason has to match too, so that a slip in the program doesn't count as a refusal.
expect_refused() {
  write_program "$1"
  if stet check > log 2>&1 || ! grep -q "error: $2" log; then
    echo "$1: expected the error $2, but got: $(cat log)"
    exit 1
  fi
}

expect_refused 'Console.print(claimtag.read_desk("north.json").issue())' unknown-member
expect_refused 'north.accept(office.lease(north.id, 1))' unknown-member
for change in collect void reopen; do
  expect_refused "Console.print(north.$change(\"222222\"))" unknown-member
done
expect_refused 'var _desk: Desk = north' type-mismatch
expect_refused 'var _desk: Desk = north.desk' private-field
expect_refused 'var _desk = json.decode<Desk>(json.encode(north))' unmet-trait

# It can still look, and can still issue from a desk that it keeps itself.
id=$("$PROGRAM" new-desk north.json)
"$PROGRAM" new-office office.json
"$PROGRAM" accept north.json "$("$PROGRAM" lease office.json "$id" 3)"
"$PROGRAM" issue north.json > log

write_program 'Console.print("{north.id} {north.codes_left()} {north.verify("222222")}")
  Console.print("{north.has_issued(0)} {north.has_issued(1)} {north.holds(2)} {north.holds(3)}")
  var own = Desk.new("0000000a")
  own.accept(office.lease(own.id, 2))
  Console.print("{own.issue()} {json.encode(own)} {json.encode(office)}")'
stet run > output 2> log || { cat log; exit 1; }
diff - output <<END
$id 2 0
true false true false
222222 {"id":"0000000a","holdings":[{"block":{"first":0,"size":2},"issued":1}]} {"leased":2}
END

# It can hand bags back, from a desk's file or from one that it keeps itself.
write_program 'Console.print("{claimtag.collect("north.json", "222222")} {north.state("222222")}")
  north = claimtag.read_desk("north.json")
  Console.print("{north.state("222222")} {north.held().size} {north.counts().collected}")
  _ = claimtag.reopen("north.json", "222222")
  _ = claimtag.void("north.json", "222222")

  var own = Desk.new("0000000a")
  own.accept(office.lease(own.id, 3))
  for _ in 0..3 { _ = own.collect(own.issue()) }
  _ = own.void(own.reopen("222237"))
  _ = own.reopen("22224d")
  own = json.decode<Desk>(json.encode(own))
  Console.print("{own.state("222237")} {own.held().join(" ")} {own.counts().held}")'
stet run > output 2> log || { cat log; exit 1; }
"$PROGRAM" verify 222222 --desk north.json >> output
diff - output <<END
222222 held
collected 0 1
void 22224D 1
valid, void
END

# It can lease from a series, in an office's file or in one that it keeps itself.
write_program 'Console.print("{claimtag.lease_in_series("office.json", north.id, 5, "a").block.first}")
  _ = office.lease_in_series(north.id, 200, "3")
  office = json.decode<Office>(json.encode(office))
  Console.print("{office.lease_in_series(north.id, 1, "3").block.first}")'
stet run > output 2> log || { cat log; exit 1; }
"$PROGRAM" lease office.json "$id" 1 --series A | cut -d- -f2 >> output
diff - output <<END
1042568
130521
1042573
END
