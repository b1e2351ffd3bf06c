#!/bin/sh
# Lan's `claim every pub method` lines only bind methods on `edit self` that they don't except. Other
# code could drop a hold and leave every proof true, so this checks that there's none.
set -e

# To return a changed copy, pass one to a closure, or edit a Lan in a parameter or a field, code has
# to name the type. So these are all the lines that do, other than to name one of its functions.
allowed='pub type Lan {
pub fn new(prefixes: Prefixes, cool_off: Duration) -> Lan fails NegativeCoolOff {
Lan { prefixes, cool_off, assigned: Map(), freed: Map(), reserved: Reservations() }
pub Lan is Json {
fn get_from<I: Reader of json.In>(edit input: I, _: Levels) -> Lan? {
pub Lan is StandIn {
fn from_stand_in(take saved: SavedLan) -> Lan? {
pub type Lan = lan.Lan'

# The package's users can't reach proved.stet or the demo. `--code` leaves out claims and proofs.
modules=$(find . -name '*.stet' | grep -vE '^\./(proved\.stet$|demo/|out/|tmp/)' | LC_ALL=C sort)
naming=$(for module in $modules; do stet doc "$module" --code; done |
  sed -E 's/^ *[0-9]+ \| *//; s,(^| +)//.*,,; s/\bLan\.//g' | grep -w Lan)

if [ "$naming" != "$allowed" ]; then
  echo "these may make or edit a Lan outside its methods' claims:" >&2
  echo "$naming" | grep -vxF "$allowed" >&2 || echo "(a line in this script's list has moved or gone)" >&2
  echo 'make a new function a method on `edit self`' >&2
  exit 1
fi

# A method that's excepted has to be a step of the histories, where the rules are proved for it.
excepted=$(tr '\n' ' ' < lan.stet | grep -oE 'method +except +\[[^]]*' | sed 's/.*\[//; s/,/ /g')
test -n "$excepted"
for method in $excepted; do
  if ! grep -qE "^ *:$method\b.* lan\.$method\(" proved.stet; then
    echo "$method is excepted from Lan's claims, so add it to Call and perform in proved.stet" >&2
    exit 1
  fi
done
