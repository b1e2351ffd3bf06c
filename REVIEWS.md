# Reviews

## 2027-01-07, of commit 83721bd
**No bug found.**

### What I tried
All of it was from a separate program that adds the package as a user would.
- The ticket's eight cases, and README.md's two samples.
- 300,000 random calls against a model written apart from the package's own, with moves, reservations, early releases, restarts and clocks that jump both ways. They ran on small LANs at both ends of the IPv4 range, under IPv6 prefixes from /0 to /72, and with cool-offs from zero up. Every answer, reason for a refusal and list agreed.
- About 30 edits of a saved file, such as repeated, misspelled and null fields, odd numbers, times and addresses, a wider prefix, and the file twice over. Also the first and last Moments, and a label of 10 MB.
- Large LANs. A move takes about 2 ms on a full /16, and 0.1 s on a full /12, which saves and loads in about a second. Moving all of a member's 9,999 connections takes under 3 s. A reservation of nearly all of 0.0.0.0/0 is passed at once.
- Getting round the ban by a closure, `Lan.release_early(edit lan, …)`, the saved record, the Lan's fields, proved.stet, a second `limits` block and a misspelled ban. None of them builds.

### Gaps for the owner to decide
README.md or NOTES.md names each of these, but for the future-dated leaving in 3. I saw each happen, and each could hurt a user. The LAN is 192.0.2.0/24 with a cool-off of 90 days, and the day is 2027-01-07.
1. **A move can stand in for an early release.** Moving AS64496's connection to AS64511 gives it .1 at once, whoever AS64511 is, and no ban stops that. It also passes on an address that's reserved for no network. The ticket asks for the first, and the second is open in NOTES.md.
2. **A wrong time can skip a cool-off without warning.** After AS64496 leaves today, an `assign` dated 2028 gives .1 to AS64497. So does an `assign` today, after a leaving dated 2026-01-07 of a connection from 2020, or one dated 1970 of a connection from an older file.
3. **A time far ahead is accepted, and no unmarked call undoes it.** A leaving dated 2072, for 2027, holds both addresses until 2072. A move dated 2072 does that to the old IPv6 address, and the new connection can't be moved back or ended before then. Under the ban, the only cure is to edit the file.
4. **A misspelled field loses every reservation.** With `"reservation"` for `"reservations"`, `json.decode<Lan>` loads the file, a newcomer gets the route servers' .1, and the next save has no list. A misspelled `made_at` is lost too. README.md has operators edit the file by hand, and shows `json.decode` before `json.decode_saved`, which refuses such a file.
5. **A move out of a network's own reservation is refused,** though the ticket lists just four refusals (open in NOTES.md). The way round is to lift the whole range. With .1 to .9 lifted and .1 moved, the next newcomer gets .2 unless the range is reserved again first. It can't be reserved whole for either network while both have a router in it.
6. **Two tools that load one file give out the same address.** NOTES.md already leaves this to the caller.
