#!/bin/sh
# Lan's `claim every pub method` lines only bind methods on `edit self`. A function that returned a
# changed copy, or edited a Lan in another parameter, could drop a hold and leave every proof true.
# So this checks that only `Lan.new` and the loader can do either.
set -e

# Other modules can't reach a Lan's fields. This lists the module's parts too.
makers=$(stet doc lan.stet --quiet | grep -E '^(pub |internal |  ).*fn ' |
  grep -E '(->|edit [a-z_0-9]+:).*\bLan\b' | sed 's/.*fn \([^(<]*\).*/\1/')

if [ "$(echo $makers)" != 'Lan.new from_stand_in' ]; then
  echo "these make or edit a Lan outside its methods' claims:" $makers >&2
  echo 'make a new one a method on `edit self`' >&2
  exit 1
fi
