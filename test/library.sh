#!/bin/sh
# Tests what another project can and can't do with the library. It runs in an empty folder.
set -eu

stet new . tool empty > log
# This ends by asking for the package to be trusted, which the next line does.
stet add "$(dirname "$0")/.." festival/claimtag > log 2>&1 || grep -q 'NOT TRUSTED' log
sed -e '/^package festival/s/$/ trusted/' -e 's/may run nothing/may edit north.json/' \
  package.stet > edited
mv edited package.stet

# Checks a program whose main has this line, and leaves what the compiler said in the log.
compiles() {
  cat > src/main.stet <<END
import festival/claimtag

fn main() {
  $1
}
END
  stet check > log 2>&1
}

# The reason has to match too, so that a slip in the program doesn't count as a refusal.
expect_refused() {
  if compiles "$1" || ! grep -q "$2" log; then
    echo "$1: expected an error with '$2', but got: $(cat log)"
    exit 1
  fi
}

expect_refused 'Console.print(claimtag.read_desk("north.json").issue())' 'no method `issue`'
