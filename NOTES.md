# Notes

## Rules that must always hold
1. The network number and index that I read out of an IPv6 address are exactly the ones that it was made from.
2. Every address that I'm given is inside the LAN's prefix, and is never the prefix's first.
3. Nobody else has my address while I have it, and I keep it until I leave or my connection is moved.
4. An address that I give up, in a leaving or as the old IPv6 address in a move, goes to nobody for a whole cool-off, unless an operator releases that address through the marked call.
5. If my exchange bans the marked call as README.md says, no program, web page or library in its project that makes the call builds, whatever name the package was added under.
6. I'm not turned away while the LAN has addresses for me. A free IPv4 address is for me if it's reserved for my network, or is in no reservation.
7. A refused call changes nothing.
8. My connection never ends at a time earlier than the one at which it was made, with or without restarts in between. A leaving that isn't too early for any of my connections is accepted, whatever times other calls were given.
9. After a move, I have the IPv4 address that I had before, and my IPv6 address spells my new number. No other connection changes.
10. While an address is reserved for my network, no other network has it, with or without restarts in between.
11. An address that's reserved for no network is only given out when an operator chooses it. One that stays with its router in a move isn't given out.
12. Making or lifting a reservation never ends a connection or changes a hold.
13. A range of millions of addresses costs about as little time and room as a range of one.
14. Every file that this or an earlier version wrote loads, with exactly the same connections, holds and reservations. Any other file is read whole or refused: no field is silently dropped, and a file that has lost its assignments or its holds doesn't load.

## Other rules
- A cool-off may be zero, but not negative. It runs from the time passed to `leave`, `disconnect` or `move`, and the address is free at the very moment that it ends.
- The cool-off also binds the member who left. One who returns early gets a new index and another IPv4 address, unless an operator releases the old ones. One who moves back early gets a new index too.
- An ended hold stays in the saved file until its address is assigned again. Until then, it applies again if the clock goes back.
- Releasing one of a connection's addresses leaves the other held. A released address isn't kept for the member who had it, unless it's reserved for that network.
- Releasing an address that isn't held is refused, even if its hold has just ended.
- Every 32-bit network number is accepted, including 0 and the private and reserved ones.
- Under an IPv6 prefix wider than /64, all addresses are in its first /64.
- A prefix with bits set past its length, such as 192.0.2.1/24, is refused.
- An IPv4-mapped address, such as ::ffff:192.0.2.1, isn't taken for the IPv4 address.
- Reservations overlap even if they're for the same network, or are the same in every part. Labels needn't differ.
- A refusal names a reservation of one address as a range too: "192.0.2.10 to 192.0.2.10 is already reserved".
- A LAN with no reservations is saved without the list. A file may list its reservations in any order, or have an empty list.
- A file that has a field twice is refused.
