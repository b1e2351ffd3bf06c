# Reviews

## 2027-01-07, of commit 83721bd
**No bug found.**

### What I tried
All of it was from a separate program that adds the package as a user would.
- The ticket's eight cases, and README.md's two samples.
- 300,000 random calls against a model written apart from the package's own, with moves, reservations, early releases, restarts and clocks that jump both ways. They ran on small LANs at both ends of the IPv4 range, under IPv6 prefixes from /0 to /72, and with cool-offs from zero up. Every answer, reason for a refusal and list agreed.
- About 30 edits of a saved file, such as repeated, misspelled and null fields, odd numbers, times and addresses, a wider prefix, and the file twice over. Also the first and last Moments, and a label of 10 MB.
- Large LANs. A move takes about 2 ms on a full /16, and 0.1 s on a full /12, which saves and loads in about a second. Moving all of a member's 9,999 connections takes under 3 s. A reservation of nearly all of 0.0.0.0/0 is passed at once.
- Getting round the ban by a closure, `Lan.release_early(edit lan, …)`, the saved record, the Lan's fields, proved.stet, a second `limits` block and a misspelled ban. None of them builds.

### Gaps for the owner to decide
README.md or NOTES.md names each of these, but for the future-dated leaving in 3. I saw each happen, and each could hurt a user. The LAN is 192.0.2.0/24 with a cool-off of 90 days, and the day is 2027-01-07.
1. **A move can stand in for an early release.** Moving AS64496's connection to AS64511 gives it .1 at once, whoever AS64511 is, and no ban stops that. It also passes on an address that's reserved for no network. The ticket asks for the first, and the second is open in NOTES.md.
2. **A wrong time can skip a cool-off without warning.** After AS64496 leaves today, an `assign` dated 2028 gives .1 to AS64497. So does an `assign` today, after a leaving dated 2026-01-07 of a connection from 2020, or one dated 1970 of a connection from an older file.
3. **A time far ahead is accepted, and no unmarked call undoes it.** A leaving dated 2072, for 2027, holds both addresses until 2072. A move dated 2072 does that to the old IPv6 address, and the new connection can't be moved back or ended before then. Under the ban, the only cure is to edit the file.
4. **A misspelled field loses every reservation.** With `"reservation"` for `"reservations"`, `json.decode<Lan>` loads the file, a newcomer gets the route servers' .1, and the next save has no list. A misspelled `made_at` is lost too. README.md has operators edit the file by hand, and shows `json.decode` before `json.decode_saved`, which refuses such a file.
5. **A move out of a network's own reservation is refused,** though the ticket lists just four refusals (open in NOTES.md). The way round is to lift the whole range. With .1 to .9 lifted and .1 moved, the next newcomer gets .2 unless the range is reserved again first. It can't be reserved whole for either network while both have a router in it.
6. **Two tools that load one file give out the same address.** NOTES.md already leaves this to the caller.

## 2027-01-07, of commit d95eb4c
**No bug found.** The code is the same as in the review above, so this one looked elsewhere.

### What I tried
All of it was from separate projects that add the package. Those for the ban and for earlier versions added a copy without `must not panic`, as test/ban.sh does.
- 100,000 IPv6 addresses built in Python from known answers, under prefixes from /0 to /72. About half had a bit flipped before decoding, and they were spelled in three ways. Every printed address and every decoding agreed.
- Files that four earlier versions really wrote (284dad0, 80b0018, 5d34340 and b8bc5f9). Each loads with all its connections and holds.
- Times and cool-offs with microseconds. Both survive a restart, and the time in a refusal's message is accepted when it's passed back.
- 22 pairs of prefixes, most of them odd, labels with control characters or JSON in them, LANs nested in a caller's own JSON, a file cut at every byte, and a repeated move.
- Getting round the ban by a stored function, a trait, a port's provider, a trusted folder, another package that's granted the call, and `stet run`. None of them builds. Gaps 1 and 2 are what did.
- `stet release` of the package, and of a program that uses it under the ban. Both pass.
- Whole LANs, one call at a time. A /21 fills or empties in under 0.1 s. A /16 fills by `assign` in 29 s and empties by `leave` in 128 s. That is 2 ms a call, as README.md leads one to expect. With a reservation for each of its 65,534 addresses, it saves and loads in 0.1 s.

### Gaps for the owner to decide
These are beside the six above, and I saw each happen. The LAN is 192.0.2.0/24.
1. **An exchange with a web page can be left without a ban on it.** `stet new site web` gives the page a `limits` block, so README.md's pathless block is refused there. With the `only` line that README.md offers instead, a page or a library that calls `release_early` builds. README.md says so, but gives no cure. A `nobody` line in the page's or the library's own block does stop it.
2. **The ban binds one name for the package.** After `stet add DIR old/peering` beside ix/peering, a program that releases through old/peering builds and ships under README.md's ban, and a newcomer gets the held .1. README.md says that no program that makes the call builds. I don't count it as a bug, since it takes a change to package.stet, as lifting the ban does. `nobody may use other opt-outs` stops it. A copy of the source files in the tool's own folder also gets past the named ban.
3. **One tool that isn't updated erases every reservation, without warning.** With .1 to .9 reserved for AS64500, a tool built on 5d34340 that loads by `json.decode` gives .1 to AS64497 and saves no list. One built on 80b0018 drops every `made_at` too. README.md names this. Both refuse the file if they load it by `json.decode_saved`.
4. **`json.decode_saved` has a cost that README.md doesn't mention.** A tool that uses it records the saved type by `stet accept`. Upgrading that tool from 284dad0 or 5d34340 then stops its build with `old-bytes`, which asks whether old files still read as they did. They do: after the `stet accept` words that the error gives (`:same`, and `Assignment=Entry` from 284dad0), it builds and loads them. It's still the safer loader.
5. **Widening the prefix gives out the old broadcast address first.** On a full LAN whose file is edited to 192.0.2.0/23, as README.md advises, the next newcomer gets 192.0.2.255. A router that still has the /24 mask takes that for broadcast. Nothing tells an operator to reserve it first.
