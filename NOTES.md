# Notes

## Rules that must always hold
1. The network number and index that I read out of an IPv6 address are exactly the ones that it was made from.
2. Nobody else has my address while I have it, and I keep it until I leave or my connection is moved.
3. Nobody gets a freed address before its cool-off ends, unless an operator released that address through the marked call.
4. Every address that I'm given is inside the LAN's prefix, and is never the prefix's first.
5. If my exchange bans the marked call as README.md says, no program, web page or library in its project that makes the call builds, whatever name the package was added under.
6. I'm not turned away while the LAN has addresses for me, and a refused call changes nothing. A free IPv4 address is for me if it's reserved for my network, or is in no reservation.
7. A restart forgets neither my addresses nor any hold, and a file that has lost either list doesn't load. It also keeps every reservation exactly.
8. My connection never ends at a time earlier than the one at which it was made, with or without restarts in between.
9. A refused leaving changes nothing: I keep every address, and nothing new is held.
10. A leaving that isn't too early for any of my connections is accepted, whatever times other calls were given.
11. While an address is reserved for my network, no other network has it, with or without restarts in between.
12. An address that's reserved for no network is only given out when an operator chooses it. One that stays with its router in a move isn't given out.
13. Making or lifting a reservation never ends a connection or changes a hold.
14. A range of millions of addresses costs about as little time and room as a range of one.
15. After a move, I have the IPv4 address that I had before, and my IPv6 address spells my new number.
16. The IPv6 address that I gave up in a move is held for a whole cool-off, unless it's released early.
17. A move changes no other connection, and a refused one changes nothing.
18. A saved file is read whole or refused. No field in it is silently dropped.
19. Every file that this or an earlier version wrote loads, with the same connections, holds and reservations.

## Other rules
- A cool-off runs from the time passed to `leave`, `disconnect` or `move`, and the address is free at the very moment that it ends.
- The cool-off also binds the member who left. One who returns early gets a new index and another IPv4 address, unless an operator releases the old ones. One who moves back early gets a new index too.
- A cool-off may be zero, but not negative.
- No call changes a LAN's prefixes or its cool-off. An operator edits the saved file, as README.md says.
- The caller stores the LAN, and keeps two tools from changing it at once.
- If the clock goes back, a hold that had ended applies again, unless its address has been assigned since.
- An ended hold stays in the saved JSON until its address is assigned again.
- A saved file has to have every field but an assignment's `made_at` and the list of reservations, and none twice. A `made_at` that isn't a time, even a null, is refused, and so is a null list.
- A LAN with no reservations is saved without the list, just as earlier versions saved it. A file may list its reservations in any order, or have an empty list.
- Releasing one of a connection's addresses leaves the other held. A released address isn't kept for the member who had it, unless it's reserved for that network.
- Releasing an address that isn't held is refused, even if its hold has just ended. So is the leaving of a network that has no connections.
- Every 32-bit network number is accepted, including 0 and the private and reserved ones.
- An IPv6 address has the decimal layout of RFC 5963, section 3, with an index from 1 to 9999.
- The IPv4 broadcast address is never assigned.
- Under an IPv6 prefix wider than /64, all addresses are in its first /64.
- A prefix with bits set past its length, such as 192.0.2.1/24, is refused.
- An IPv4-mapped address, such as ::ffff:192.0.2.1, isn't taken for the IPv4 address.
- A reservation may cover an address that's held from another network. That network can't have it back, even after an early release, until the reservation is lifted.
- Reservations overlap even if they're for the same network, or are the same in every part. Labels needn't differ.
- A refusal names a reservation of one address as a range too: "192.0.2.10 to 192.0.2.10 is already reserved".
