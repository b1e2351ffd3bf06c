#!/bin/sh
# A full /9 is saved as over 1 GiB, which is more than some of std's JSON calls take. This checks that
# a file of that size is still read whole or refused. It's padded with spaces, to be quick.
. test/common.sh

copy_package "$work/peering"
mkdir -p "$work/tool/src"
cp package.stet "$work/tool"
cd "$work/tool"

cat > src/main.stet <<'END'
import json
import ix/peering { Lan, Prefixes }

fn main() {
  var lan = Lan.new(Prefixes.parse("10.0.0.0/9", "2001:db8::/64"), 24h)
  _ = lan.assign(64496, Moment.epoch())
  saved = json.encode(lan)
  for text in [saved, saved.replace("made_at", "made-at")] {
    large = text[..text.size - 1] + " ".repeat(json.max_size) + "}"
    Console.print("{json.encode(json.decode_strict<Lan>(large)) == saved}" catch _ { "refused" })
    Console.print("{json.encode(json.decode<Lan>(large)) == saved}" catch _ { "refused" })
  }
}
END

stet add ../peering ix/peering
stet build -o tool
./tool > printed
printf 'true\ntrue\nrefused\nrefused\n' | diff - printed
