#!/bin/sh
# A web page's `json.try_decode` hands Lan's reader a value that the browser has already parsed,
# which no other test does. So this checks in a page that a file loads whole or is refused.
. test/common.sh

copy_package "$work/peering"
cd "$work"
stet new project tool empty
cd project
stet new site web
stet add ../peering ix/peering

cat > site/src/app.stet <<'END'
import json
import ix/peering { Lan }

var file = ""

view Page() {
  <main>
    <label>"File" <input value={edit @file}/></label>
    <p>{json.try_decode<Lan>(@file).map(lan => json.encode(lan)) else "refused"}</p>
    <p>{json.encode(json.decode_strict<Lan>(@file)) catch _ { "refused" }}</p>
  </main>
}
END

cat > site/src/app.tests <<'END'
import test_tabs { css, open_tab }

const saved = `{"ipv4_prefix":"192.0.2.0/24","ipv6_prefix":"2001:db8::/64","cool_off_seconds":3600,`
  + `"assignments":[{"connection":{"number":64496,"index":1},"ipv4":"192.0.2.1",`
  + `"ipv6":"2001:db8::6:4496:1","made_at":"2027-01-07T00:00:00.000Z"}],"holds":[]}`

test "a page reads a file whole or refuses it" with test_tabs {
  tab = open_tab("/")
  tab.type("File", saved)
  expect tab.texts(css("p")) == [saved, saved]
  tab.type("File", saved.replace("made_at", "made-at"))
  expect tab.texts(css("p")) == ["refused", "refused"]
}
END

stet test site
