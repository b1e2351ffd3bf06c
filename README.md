# peering

A Stet package that assigns addresses to the members of a peering LAN.
