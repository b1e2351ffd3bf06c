# peering

A Stet package that assigns addresses to the members of a peering LAN. Each of a member's connections gets an IPv4 address, and an IPv6 address in which anyone can read the member's network number. When a member leaves, its addresses are held back for a cool-off, so that stale routes don't reach a newcomer.

Add it to your program with `stet add DIR ix/peering`, where DIR is this folder. The first time, that takes about a minute, since it proves the package's claims.

```stet
import ix/peering { Lan, Prefixes }

fn main() {
  var lan = Lan.new(Prefixes.parse("192.0.2.0/24", "2001:db8::/64"), 90 * 24h)

  first = lan.assign(64496, Clock.now())
  Console.print("{first.ipv4} {first.ipv6}")  // 192.0.2.1 2001:db8::6:4496:1

  if lan.prefixes.decode(first.ipv6) is some(connection) {
    Console.print("AS{connection.number}, index {connection.index}")  // AS64496, index 1
  }

  _ = lan.leave(64496, Clock.now())
  Console.print("{lan.assign(64497, Clock.now()).ipv4}")  // 192.0.2.2, since .1 is held
}
```

demo/main.stet is a longer program, with an urgent reconnection.

## Addresses
A `Connection` is a 32-bit network number and an index from 1 to 9999, which tells a member's routers apart. The last group of its IPv6 address is the index, and the three before it are the number, all in decimal digits, as in RFC 5963. So AS4200012345's second connection is `2001:db8::42:1:2345:2`. That takes a /72 or a wider prefix. One that's longer than /64 shares the first of those groups, whose last two digits are then the number's: under `2001:db8:0:0:100::/72`, AS64496 is `2001:db8::100:6:4496:1`.

Its IPv4 address is any in the prefix but the first and the last, which takes a /30 or wider. Addresses are std's `addr.Addr`, which `addr.parse` reads from text.

## Calls
| Call | What it does |
|-|-|
| `Prefixes.parse(ipv4, ipv6)` | Reads a LAN's two prefixes. |
| `prefixes.encode(connection)`, `prefixes.decode(address)` | Convert between a connection and its IPv6 address, whether or not it's assigned. |
| `Lan.new(prefixes, cool_off)` | Makes an empty LAN. |
| `lan.assign(number, now)` | Adds a connection, with the lowest free IPv4 address and the member's lowest free index. |
| `lan.assign_exactly(connection, ipv4, now)` | Adds a connection that you choose, as when you enter existing members or reconnect one. |
| `lan.leave(number, now)`, `lan.disconnect(connection, now)` | End all of a member's connections, or one, and hold their addresses. Refused if `now` is before one of them was made. |
| `lan.release_early(address, now)` | **Ends the hold on one address before its cool-off does.** |
| `lan.owner(address)` | Returns the connection that has an IPv4 or IPv6 address. |
| `lan.status(address, now)` | Says whether an address is free, assigned, held or unassignable. |
| `lan.assignments()`, `lan.is_member(number)` | Say who is connected. |
| `lan.holds(now)`, `lan.end_of(hold)` | Say what's held, and until when. |

A change that isn't allowed fails with a `Refusal`, which says why. `assign`, `leave` and `disconnect` take time in proportion to the number of addresses in use, which is a few milliseconds on a full /16.

Keep a LAN between runs with `json.encode(lan)` and `json.decode<Lan>(text)`, and save it before you tell a member its addresses. A Lan is a plain value, so two copies of one give out the same addresses: let only one tool at a time load, change and save the file. `json.decode` skips a field that the package doesn't know, and the next save loses it. To refuse such a file, load it with `json.decode_saved<Lan>`.

To widen the IPv4 prefix or change the cool-off, edit the saved file. The new cool-off then applies to the holds that are in it. Don't enter the members into a new Lan, which would have none of the holds.

## Wrong clocks
A connection is made at the time that's passed to `assign` or `assign_exactly`, and can't end before it. `disconnect` refuses an earlier time with `:too_early(connection, made_at)`, and accepts that very moment. If `leave` is too early for any of the member's connections, it ends none, and names the one with the latest time, or the lowest index on a tie. No other connection's time counts, so you can enter a leaving late, with its true date.

That catches a clock that has reset to 1970 since the connection was made. It doesn't catch:
- **A clock that's ahead.** When a member joins, it may be given an address that should still be held.
- **A clock that's behind, but still after the connection was made.** When the member leaves, its cool-off is shorter by as much.
- **Any time for a connection from an older file.** The time is saved as an assignment's `made_at`, which earlier versions didn't write. A connection without one can be ended at any time, even after later restarts. An earlier version also drops every `made_at` if it loads and saves the file, so update all the tools that share one.

If a connection was made with a time in the future, it can't be ended with the true time until then. You can do either of these:
- Correct its `made_at` in the saved file, and end it as usual.
- End it with the time that the refusal gives. Its addresses are held at once, and stay held until a cool-off after that future time, unless you free them by `release_early`. Use `disconnect` for this, since `leave` would hold the member's other addresses as long.

## Banning early release
To keep `release_early` out of your tooling, put this in its package.stet. No program or library in that project then builds if it makes the call.

```
limits
  nobody may use ix/peering/lan.Lan.release_early
```

The call is marked, so `nobody may use other opt-outs` bans it too.

Leave the path off `limits`, since a `nobody` line only binds the programs that its block covers. If your programs need a block each, put `only deps/ix.peering may use ix/peering/lan.Lan.release_early` in one of them. That binds every program in the project, though not a library or a web page.

A function's `uses` list isn't a ban. It has to name the call if its own module makes it, but not if another module does.

The package trusts the times that you pass and the JSON that you load, so the ban doesn't stop a tool that gives a false time, edits the saved file or starts a new Lan. A wrong clock that isn't caught does the same harm.

## What's proved
These hold for every input, and any series of the calls above on one Lan, with restarts between them.
- An IPv6 address is the prefix, and then the network number and the index in decimal digits. Decoding it returns exactly those two, and no other address decodes to them. An assigned IPv6 address decodes to its owner.
- No address is assigned to two connections at once, and a connection keeps its addresses until it's ended.
- A freed address isn't reassigned before its cool-off ends, unless that very address was released by `release_early`.
- A connection never ends at a time before the one at which it was made. So, however far back a clock goes, its addresses go to nobody else within a cool-off of that time, unless they're released. Neither covers a connection that was loaded without a time.
- `leave` and `disconnect` succeed exactly when there's a connection to end, and none that they'd end was made later. If one was, the refusal names the connection and the time that are described above.
- Every assigned address is inside its prefix, and isn't the prefix's first address or the IPv4 broadcast address.
- `assign` succeeds whenever an IPv4 address and one of the member's indexes are free, and takes the lowest of each. `assign_exactly` succeeds whenever both addresses are free and are for members. A refused call changes nothing.
- `leave`, `disconnect` and `release_early` return what they ended, once each, and leave every other address alone.
- `status` tells the truth about any address. `assignments` lists each assignment once, and `holds` lists just the holds that haven't ended, in order of address. `end_of` is the time of freeing plus the cool-off, or the last Moment if that's sooner.
- `Prefixes.parse` accepts exactly a well-formed IPv4 prefix of /30 or wider with an IPv6 one of /72 or wider.
- Any Lan that's saved loads again, with the same prefixes, cool-off, assignments and holds, and each connection's time or lack of one.
- Once a file's fields have been read, it loads exactly if its settings are valid and it lists each address once, as the LAN would assign it. The Lan then has all that the file lists, and nothing else.
- The package's own code doesn't panic.

A public method that's added to Lan later has to be proved not to change the prefixes or the cool-off, end a connection or change its time, or drop a hold.

### Where the proofs stop
- They assume std's claims, and go by the times that you pass.
- A restart is proved in two halves: a Lan converts to the record that's saved and back, and that record reads back from its JSON. That `json.encode(lan)` and `json.decode<Lan>` put those halves together is only tested. Storing the text is up to you.
- They can't tell a file that was edited within the rules, or an old one, from the latest.
- The rule for later methods covers those that edit a Lan in place. That no other function returns or edits one, apart from `Lan.new` and the loader, is only tested. So is that each method that the rule excepts is among the calls above (test/new_calls.sh).

## What's only tested
- The saved file's layout, that a file is refused if it's cut short or has lost a field other than `made_at`, or if that isn't a time, and what becomes of an unknown field.
- The order of `assignments`, before and after a restart, and of what `leave` returns.
- The text of each message, and which reason is given for a refusal, except by `assign` and for an ending that's too early.
- Each ban stops a build, wherever in the project the call is written (test/ban.sh).
