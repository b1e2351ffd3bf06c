#!/bin/sh
# Follows README.md's first example as a newcomer would, and checks that it does what it says.
. test/common.sh

example() { readme_sample 'Assigning a member' "$1"; }

copy_package "$work/peering"
cd "$work"
eval "$(example 1 | sed 's,DIR,../peering,')"

# README.md's block takes the place of the one that `stet new` wrote.
{ grep -vE '^(limits |  may )' package.stet; echo; example 2; } > limited
mv limited package.stet
example 3 > src/main.stet
{ stet run; stet run; } > printed
example 4 | diff - printed

# Tools that run at the same time each get addresses of their own.
stet build --dev -o tool
for run in 1 2 3 4 5 6 7 8; do ./tool >> printed & done
wait
test "$(tr ' ' '\n' < printed | sort -u | wc -l)" -eq 20

# Only a missing file starts a new LAN. A damaged one stops the tool, and stays as it was.
sed 's/"holds"/"hold"/' lan.json > damaged
cp damaged lan.json
if ./tool 2> refusal; then exit 1; fi
grep 'Did you mean holds' refusal
cmp damaged lan.json

# The example's limits ban early release.
example 3 | sed 's/^  io.save(/  _ = lan.release_early(made.ipv4, Clock.now())\n&/' > src/main.stet
if stet build --dev -o tool 2> refusal; then exit 1; fi
grep 'over-limits: .*release_early' refusal
