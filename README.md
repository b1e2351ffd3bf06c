# peering

A Stet package that assigns addresses to the members of a peering LAN. Each of a member's connections gets an IPv4 address, and an IPv6 address in which anyone can read the member's network number. When a member leaves, its addresses are held back for a cool-off, so that stale routes don't reach a newcomer.

Add it to your program with `stet add DIR ix/peering`, where DIR is this folder.

```stet
import ix/peering { Lan, Prefixes }

fn main() {
  var lan = Lan.new(Prefixes.parse("192.0.2.0/24", "2001:db8::/64"), 90 * 24h)

  first = lan.assign(64496, Clock.now())
  Console.print("{first.ipv4} {first.ipv6}")  // 192.0.2.1 2001:db8::6:4496:1

  if lan.prefixes.decode(first.ipv6) is some(connection) {
    Console.print("AS{connection.number}, index {connection.index}")  // AS64496, index 1
  }

  _ = lan.leave(64496, Clock.now())
  Console.print("{lan.assign(64497, Clock.now()).ipv4}")  // 192.0.2.2, since .1 is held
}
```

demo/main.stet is a longer program, with an urgent reconnection.

## Addresses
A `Connection` is a 32-bit network number and an index from 1 to 9999, which tells a member's routers apart. The last group of its IPv6 address is the index, and the three before it are the number, all in decimal digits, as in RFC 5963. So AS4200012345's second connection is `2001:db8::42:1:2345:2`. That takes a /72 or a wider prefix.

Its IPv4 address is any in the prefix but the first and the last, which takes a /30 or wider. Addresses are std's `addr.Addr`, which `addr.parse` reads from text.

## Calls
| Call | What it does |
|-|-|
| `Prefixes.parse(ipv4, ipv6)` | Reads a LAN's two prefixes. |
| `prefixes.encode(connection)`, `prefixes.decode(address)` | Convert between a connection and its IPv6 address, whether or not it's assigned. |
| `Lan.new(prefixes, cool_off)` | Makes an empty LAN. |
| `lan.assign(number, now)` | Adds a connection, with the lowest free IPv4 address and the member's lowest free index. |
| `lan.assign_exactly(connection, ipv4, now)` | Adds a connection that you choose, as when you enter existing members or reconnect one. |
| `lan.leave(number, now)`, `lan.disconnect(connection, now)` | End all of a member's connections, or one, and hold their addresses. |
| `lan.release_early(address, now)` | **Ends the hold on one address before its cool-off does.** |
| `lan.owner(address)` | Returns the connection that has an IPv4 or IPv6 address. |
| `lan.status(address, now)` | Says whether an address is free, assigned, held or unassignable. |
| `lan.assignments()`, `lan.is_member(number)` | Say who is connected. |
| `lan.holds(now)`, `lan.end_of(hold)` | Say what's held, and until when. |

A change that isn't allowed fails with a `Refusal`, which says why. `assign`, `leave` and `disconnect` take time in proportion to the number of addresses in use, which is a few milliseconds on a full /16.

Keep a LAN between runs with `json.encode(lan)` and `json.decode<Lan>(text)`, and save it before you tell a member its addresses. A Lan is a plain value, so two copies of one know nothing of each other's assignments.

## Banning early release
To keep `release_early` out of your tooling, put this in its package.stet. A program that makes the call then doesn't build.

```
limits src/main.stet
  nobody may use ix/peering/lan.Lan.release_early
```

The call is marked, so `nobody may use other opt-outs` bans it too, and so does a function's `uses` list that leaves it out.

The package trusts the times that you pass and the JSON that you load, so the ban doesn't stop a tool that gives a false time or edits the saved holds.

## What's proved
These hold for every input, and any series of calls on one Lan.
- Decoding an encoded address returns exactly the network number and index that produced it, and no other address decodes to them. An assigned IPv6 address decodes to its owner.
- No address is assigned to two connections at once, and a connection keeps its addresses until it's ended.
- A freed address isn't reassigned before its cool-off ends, unless that very address was released by `release_early`.
- Every assigned address is inside its prefix, and isn't the prefix's first address or the IPv4 broadcast address.
- `assign` succeeds whenever an IPv4 address and one of the member's indexes are free. A refused call changes nothing.
- The package's own code doesn't panic.

## What's only tested
- The digit groups read as the number and the index, and the lowest free address and index are the ones chosen.
- Which prefixes are accepted, what `status`, `holds` and `end_of` report, what `leave`, `disconnect` and `release_early` return, and that `assignments` leaves none out.
- A saved LAN loads with the same assignments and holds, and a file that breaks the rules is refused.
- Each ban stops a build (test/ban.sh).
