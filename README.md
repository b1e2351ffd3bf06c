# peering

This is a Stet package for the operators of a peering LAN. It gives each member network its addresses, and keeps the record of who has which. Each of a member's connections gets an IPv4 address, and an IPv6 address in which anyone can read the member's network number. When a member leaves, its addresses are held back for a cool-off, so that stale routes don't reach a newcomer. An operator can end a hold early for an urgent reconnection, and an exchange can ban that call from its tools.

## Assigning a member
Make a project and add the package, where DIR is this folder. The first time, adding it takes a minute or so, since that proves its claims.

```sh
stet new exchange tool empty
cd exchange
stet add DIR ix/peering
```

In package.stet, replace the `limits` block with this one. It lets the tool use its two files, and [bans early release](#banning-early-release).

```
limits src
  may edit lan.json, lan.lock
  nobody may use other opt-outs
  only deps/ix.peering may use ix/peering/lan.Lan.release_early
```

Put this in src/main.stet. It loads the LAN from lan.json, or starts one if the current folder has no such file, and gives AS64496 a connection.

```stet
import io
import json
import ix/peering { Lan, Prefixes }

fn main() {
  // Two tools that loaded the same file would give out the same addresses, so they take turns.
  _lock = io.lock("lan.lock")

  var lan = json.decode_strict<Lan>(io.read("lan.json")) catch io.Error { reason: :missing, .. } {
    Lan.new(Prefixes.parse("192.0.2.0/24", "2001:db8::/64"), 90 * 24h)
  }

  made = lan.assign(64496, Clock.now())

  // Save before you tell the member, or a crash could give its addresses to another.
  io.save("lan.json", json.encode(lan))
  Console.print("{made.ipv4} {made.ipv6}")
}
```

Each `stet run` adds a connection. The first two print:

```
192.0.2.1 2001:db8::6:4496:1
192.0.2.2 2001:db8::6:4496:2
```

demo/main.stet is a longer program, in which a member leaves, an address is decoded and a router is urgently reconnected.

## What's proved
These promises hold for every input, and for any series of calls on one Lan, with restarts between them. They go by the times that you pass, so a [wrong clock](#wrong-clocks) can still cut a cool-off short.
- An IPv6 address is the prefix, and then the network number and the index in decimal digits. Decoding it returns exactly those two, and no other address decodes to them. An assigned IPv6 address decodes to its owner.
- No address is assigned to two connections at once, and a connection keeps its addresses until it's ended or moved.
- A freed address isn't reassigned before its cool-off ends, unless that very address was released by `release_early`. A move doesn't free the IPv4 address, so that one changes network with no cool-off.
- Every assigned address is inside its prefix, and isn't the prefix's first address or the IPv4 broadcast address.
- A connection never ends before it was made. So, however far back a clock goes, its addresses are held until at least a cool-off after it was made, unless they're released or stay with a moved router. This doesn't cover a connection that was loaded without a time.
- While an address is reserved for a network, no other network has it. One that's reserved for no network, and that nobody has, is only given out when an operator chooses it. A reservation stays as it was made until it's lifted.
- Any Lan that's saved loads again, with the same prefixes, cool-off, assignments, holds and reservations, and each connection's time or lack of one.
- A refused call changes nothing, and the package's own code doesn't panic.

The proofs also say what the [calls](#calls) do.
- `Prefixes.parse` accepts exactly the well-formed prefixes that are [wide enough](#addresses).
- `assign` succeeds exactly when the member has a free index and there's a free IPv4 address for it, and it picks the ones that the table of calls says. `assign_exactly` succeeds exactly when both addresses are for members and are neither assigned nor held, and the IPv4 one isn't reserved for another network.
- `leave` and `disconnect` succeed exactly when there's a connection to end, and none that they'd end was made after the time given. They and `release_early` return what they ended, once each, and leave every other address alone.
- `move` and `reserve` are refused for just the reasons in their sections, in that order, and with the values given there. Otherwise a move makes and ends the connections that its section says, and changes no other address.
- `reserve` adds just its one reservation. `lift_reservation` succeeds exactly when one covers the address, and removes and returns just that one. Neither changes a connection or a hold.
- `status` and `reservation_of` tell the truth about any address. `assignments` lists each assignment once. `holds` lists just the holds that haven't ended, and `reservations` lists each reservation, with no overlaps. Those two lists are in order of address. `end_of` is the time of freeing plus the cool-off, or the last Moment if that's sooner.
- A well-formed file loads exactly if its prefixes and cool-off are valid, it lists each address once, as the LAN would assign it, and its reservations could have been made beside its connections. The Lan then has just what the file lists.

The proofs assume that the claims of Stet's standard library are true. They can't tell the latest file from an old one, or from one that was edited within the rules, and storing it is up to you.

## What's only tested
- A Lan is proved to convert to the record that's saved and back, and that record to read back from its JSON. Only tests show that `json.encode` and `json.decode_strict` put those halves together.
- Tests check the file's layout, that the files of earlier versions load, and which files each loader refuses as [not well formed](#saving-and-loading). They also load a file in a web page, and one of over 1 GiB.
- Tests check the text of each message, which reason a refusal gives, and the values in it. The reason and its values are only proved for `assign`, `move` and `reserve`, and for `:reserved` and `:too_early` from any call.
- Tests check the order of `assignments` and of what `leave` returns, and that a range of millions of addresses is small to save and quick to pass.
- Tests run the example above, and follow the steps for widening the prefix and for correcting a wrong time.
- Tests show that both samples of the ban stop a program, a web page or a library that makes the call, under either of two names for the package, and that neither stops a move.

## Addresses
A `Connection` is a 32-bit network number and an index from 1 to 9999, which tells a member's routers apart. The last group of its IPv6 address is the index, and the three before it are the number, all in decimal digits, as in RFC 5963. So AS4200012345's second connection is `2001:db8::42:1:2345:2`. That takes a /72 or a wider prefix. One that's longer than /64 shares the first of those groups, whose last two digits are then the number's: under `2001:db8:0:0:100::/72`, AS64496 is `2001:db8::100:6:4496:1`.

Its IPv4 address is any in the prefix but the first and the last, which takes a /30 or wider. Addresses are std's `addr.Addr`, which `addr.parse` reads from text.

## Calls
| Call | What it does |
|-|-|
| `Prefixes.parse(ipv4, ipv6)` | Reads a LAN's two prefixes, which are then `lan.prefixes`. |
| `prefixes.encode(connection)`, `prefixes.decode(address)` | Convert between a connection and its IPv6 address, whether or not it's assigned. |
| `Lan.new(prefixes, cool_off)` | Makes an empty LAN. |
| `lan.assign(number, now)` | Adds a connection, with the member's lowest free index. It gets the lowest free IPv4 address that's reserved for the member, or else the lowest that's in no reservation. |
| `lan.assign_exactly(connection, ipv4, now)` | Adds a connection that you choose, as when you enter existing members or reconnect one. |
| `lan.leave(number, now)`, `lan.disconnect(connection, now)` | End all of a member's connections, or one, and hold their addresses. |
| `lan.move(connection, number, now)` | Moves a connection to another network number, and returns the new assignment. |
| `lan.release_early(address, now)` | **Ends the hold on one address before its cool-off does.** |
| `lan.reserve(first, last, reserved_for, label)` | Reserves a range of IPv4 addresses, with both ends included. |
| `lan.lift_reservation(address)` | Lifts the whole reservation that covers an address, and returns it. No cool-off starts. |
| `lan.reservations()`, `lan.reservation_of(address)` | List the reservations, and say which covers an address, whatever its status. |
| `lan.owner(address)` | Returns the connection that has an IPv4 or IPv6 address. |
| `lan.status(address, now)` | Says whether an address is free, assigned, held, reserved or unassignable. It's only `reserved` while it's neither assigned nor held. |
| `lan.assignments()`, `lan.is_member(number)` | Say who is connected. The list is in the order of the calls that made the connections, so a moved one goes last. |
| `lan.holds(now)`, `lan.end_of(hold)` | Say what's held, and until when. |

A change that isn't allowed fails with a `Refusal`, which says why. `assign`, `leave`, `disconnect`, `move` and `reserve` take time in proportion to the number of addresses in use, which is a few milliseconds on a full /16. `assign`, `reserve` and `lift_reservation` may also go through the list of reservations, but a range's length costs nothing.

## Moving a connection
Call `move` when a router stays on its port and only changes its network number, as after a merger.
- The IPv4 address stays with the router, even if it's reserved for no network, and belongs to the new connection at once. So a move works on a full LAN.
- The new connection gets the new network's lowest free index, and the IPv6 address that spells it. It's made at `now`. The new network may be a member already.
- The old connection ends at `now`, and its IPv6 address is held as after `disconnect`.

`move` is refused for the first of these that applies:
1. There's no such connection: `:not_connected(connection)`.
2. It already has that network number: `:same_number(connection)`.
3. It was made after `now`: `:too_early(connection, made_at)`.
4. The new network has no free index: `:no_index_left(number)`.
5. Its IPv4 address is reserved for its old network: `:reserved(address, number)`. Lift the reservation first, and then reserve again whatever should stay reserved.

## Reservations
A range that's reserved for `:network(number)` is for that network alone. `assign_exactly` refuses it to another as reserved, even if it's also assigned or held. A range that's reserved for `:no_network` can go to any network, but only by `assign_exactly`. If the only free addresses are reserved, and not for the member, `assign` is refused as on a full LAN.

```stet
import addr
import ix/peering { Lan, Prefixes }

fn ip(text: Str) -> addr.Addr { addr.parse(text) else panic("not an address") }

fn main() {
  var lan = Lan.new(Prefixes.parse("192.0.2.0/24", "2001:db8::/64"), 90 * 24h)
  _ = lan.reserve(ip("192.0.2.1"), ip("192.0.2.9"), :network(64500), "route servers")
  _ = lan.reserve(ip("192.0.2.10"), ip("192.0.2.19"), :no_network, "reseller")

  Console.print("{lan.assign(64496, Clock.now()).ipv4}")  // 192.0.2.20, past both ranges
  Console.print("{lan.assign(64500, Clock.now()).ipv4}")  // 192.0.2.1, for a route server
}
```

`reserve` is refused for the first of these that applies:
1. An end isn't one of the LAN's IPv4 addresses for members: `:unassignable(address)`, with the first end if both are wrong.
2. The last address is below the first: `:backwards(first, last)`.
3. It overlaps a reservation: `:already_reserved(reservation)`, with the lowest of those.
4. It's for a network, and another network has an address in it: `:in_use(address)`, with the lowest such address.

Otherwise it may cover addresses that are assigned or held, and they stay so. A hold also binds the network for which the address is reserved. A reservation doesn't make its network a member or affect IPv6. It never expires or merges, and outlasts the connections in it and any early release.

## Saving and loading
Load and save a LAN as the first example does, one tool at a time. A file is read whole or refused. Its fields may be in any order, and an assignment's `made_at` and the list of reservations may be left out, as earlier versions did. It isn't well formed if:
- It has a field that the package doesn't know, at any depth. The `json.Error` has that field's `path`, and a message such as `line 6: hold isn't allowed here. Did you mean holds?` So keep your own notes in a reservation's label, or outside the file.
- It's cut short, lacks any other field, or has a null for a field or a `made_at` that isn't a time.
- A label has half a surrogate pair, or a network number or an index has a decimal point, as in `1.0`. `cool_off_seconds` may have one, so `7776000.0` loads.

`json.decode<Lan>` and std's other JSON loaders refuse such files too, though `json.decode` can't say which field is unknown.

**A file that has lost the whole list of reservations can't be told from an older one.** It loads with none, and newcomers then get those addresses.

## Upgrading a tool
- Every file that an earlier version wrote still loads, unless somebody has added a field to it. Take that out.
- **Upgrade all the tools that share a file together, and before you reserve anything.** One that stays on an earlier version and loads by `json.decode` can drop what it doesn't know, such as every `made_at` and the reservations, and give out reserved addresses. With `json.decode_strict` it refuses such a file instead, as this version will if a later one saves a new field.
- A tool that has recorded Lan by `stet accept`, as it does if it uses `json.decode_saved` or keeps a Lan in a saved type of its own, stops building with `old-bytes` when it's upgraded to this version, even from the last one. Its files read as they did, so run the `stet accept` that the error gives with `:same`, and not the one with `:lost`. That warns about going back to an earlier release, but the layout is the same as the last version's. A tool that just uses `json.decode_strict` needs no step.

## Widening the prefix or changing the cool-off
No call changes either, so edit the saved file. Don't enter the members into a new Lan, which would have none of the holds or reservations. A new `cool_off_seconds` applies to the holds that are in the file.

Widening the IPv4 prefix makes its old first or last address assignable, or both. A router that still has the old mask takes those for the network's own address and for broadcast, and the package can't know the old prefix. So:
1. Stop every tool that assigns addresses.
2. Change `ipv4_prefix` in the file, as from 192.0.2.0/24 to 192.0.2.0/23.
3. **Before anyone joins, reserve for `:no_network` the old first or last address, whichever has become assignable,** and save the LAN. Here that's 192.0.2.255. From 192.0.3.0/24 it would be 192.0.3.0.
4. Start the tools again. Only lift that reservation once every router has the new mask.

This does step 3, given the edited file and the old prefix:

```stet
import addr
import json
import ix/peering { Lan }

fn reserve_old_ends(file: Str, narrow: addr.Net, now: Moment) -> Text {
  var lan = json.decode_strict<Lan>(file)
  for end in [narrow.first, narrow.last()] {
    if lan.status(end, now) is :free { _ = lan.reserve(end, end, :no_network, "old mask") }
  }

  json.encode(lan)
}
```

## Wrong clocks
A connection is made at the time that's passed to `assign`, `assign_exactly` or `move`, which is saved as its `made_at`. `disconnect` and `move` refuse an earlier time with `:too_early(connection, made_at)`, and accept that very moment. If `leave` is too early for any of the member's connections, it ends none, and names the one with the latest time, or the lowest index on a tie. No other connection's time counts, so you can enter a leaving late, with its true date.

That catches a clock that has reset to 1970 since the connection was made. It doesn't catch:
- **A clock that's ahead.** When a member joins or moves, it may be given an address that should still be held.
- **A leaving or a move that's dated ahead,** such as 2072 for 2027. The package can't know the true date, so what the call frees is held until a cool-off after the wrong one.
- **A clock that's behind, but still after the connection was made.** When the member leaves or moves, its cool-off is shorter by as much.
- **Any time for a connection that has no `made_at`,** because it's from an older file. It can be ended or moved at any time, even after later restarts.

To correct a leaving or a move that was dated ahead, edit the saved file while no tool is using it. That takes no early release.
1. In `holds`, set `freed_at` to the true time in each hold that the call made. A leaving makes two for each connection that it ends, and a move makes one, for the old IPv6 address.
2. After a move, also set the new connection's `made_at` in `assignments` to that time.
3. Load the file, and check that `lan.end_of(hold)` is a cool-off after the true time. Nothing else checks your edit, so a time that's too early, or a hold that you delete, cuts the cool-off short.

A connection that was made with a time in the future can't be ended or moved with the true time until then. You can do either of these:
- Correct its `made_at` in the saved file, and end it as usual.
- End it with the time that the refusal gives. Its addresses are held at once, and stay held until a cool-off after that future time, unless you free them by `release_early`. Use `disconnect` for this, since `leave` would hold the member's other addresses as long.

## Banning early release
To keep `release_early` out of your tooling, put these two lines in **every** `limits` block of its package.stet, and have a block cover every program, web page and library. None of them then builds if it makes the call, whatever name the package was added under.

If the project has no block yet, one with no path covers all of it:

```
limits
  nobody may use other opt-outs
  only deps/ix.peering may use ix/peering/lan.Lan.release_early
```

Nothing can be covered by two blocks. So if anything has limits of its own, as a web page does, give each folder that you build from a block, and keep its `may` lines:

```
limits src
  nobody may use other opt-outs
  only deps/ix.peering may use ix/peering/lan.Lan.release_early

limits site
  may connect to self
  nobody may use other opt-outs
  only deps/ix.peering may use ix/peering/lan.Lan.release_early

limits library
  nobody may use other opt-outs
  only deps/ix.peering may use ix/peering/lan.Lan.release_early
```

- **Nothing warns you of a program, page or library that no block covers.** So add a block with each new folder. `stet new` writes `limits src/main.stet`, which covers just that program, so change it to `limits src`, or give each of the others its own.
- **Move a library out of the project's top folder,** into one of its own. Only a block with no path could cover it there.

The first line stops the call under any name, such as a second copy that's added as old/peering. The second stops it in two more places, but only under the name that it gives: in a package that you've marked `trusted`, and in a program that no block covers. So if your copy isn't ix/peering, write its name there, and repeat that line for any other copy.

**The first line also forbids every other opt-out,** which is any call that Stet or another package marks as a way round a safe default, such as `system.any_path`. To allow one, add a line such as `only src/main may use system.any_path` to that block. Never add one for `release_early`, even where an error offers it.

A function's `uses` list isn't a ban. It has to name the call if its own module makes it, but not if another module does.

No ban reaches these:
- **`move`,** which isn't a marked call. It gives an IPv4 address to another network number with no cool-off, and the package can't tell whether the router is really the same one.
- **The package's source, copied into a tool.** It's then the tool's own code, and can be edited. Always add the package by `stet add`.
- **A tool in another project,** or one that was built before the ban, or an edit to package.stet that lifts it.
- **A tool that gives a false time, edits the saved file or starts a new Lan,** since the package trusts the times that you pass and the JSON that you load.

## Changing the package
AGENTS.md says where the code and the tests are. A public method that's added to Lan has to be proved not to change the prefixes, the cool-off or the reservations, make or end a connection or change its time, or drop a hold. That only covers methods that edit a Lan in place, and the calls above are exempt from parts of it. test/new_calls.sh checks that no other method is exempt, and that nothing else but `Lan.new` and the loader makes or edits a Lan.
