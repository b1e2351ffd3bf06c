// Why a call was refused, and what an operator reads then.

part of lan

// Why a call changed nothing.
pub type Refusal =
  | no_ipv4_left
  | no_index_left(NetworkNumber)
  | unassignable(Addr)
  | in_use(Addr)
  | held(address: Addr, until: Moment)
  | not_a_member(NetworkNumber)
  | not_connected(Connection)
  | not_held(Addr)
  | too_early(connection: Connection, made_at: Moment)
  | backwards(first: Addr, last: Addr)
  | already_reserved(Reservation)
  | reserved(address: Addr, number: NetworkNumber)
  | not_reserved(Addr)
  | same_number(Connection)

Refusal is Shown {
  fn text(self) -> Text {
    match self {
      :no_ipv4_left => "no IPv4 address is free"
      :no_index_left(number) => "no IPv6 address is free for AS{number}"
      :unassignable(address) => "{address} isn't one of this LAN's IPv4 addresses for members"
      :in_use(address) => "{address} is already assigned"
      :held(address, until) => "{address} is held until {until}"
      :not_a_member(number) => "AS{number} has no addresses"
      :not_connected(connection) => "AS{connection.number} has no connection {connection.index}"
      :not_held(address) => "{address} isn't being held"
      :too_early(connection, made_at) => "AS{connection.number}'s connection {connection.index} can't end before {made_at}, when it was made"
      :backwards(first, last) => "{first} to {last} runs backwards"
      :already_reserved(other) => "{other.first} to {other.last} is already reserved"
      :reserved(address, number) => "{address} is reserved for AS{number}"
      :not_reserved(address) => "{address} isn't reserved"
      :same_number(connection) =>
        "AS{connection.number}'s connection {connection.index} already has that network number"
    }
  }
}

// Why `Lan.new` made no LAN.
pub data NegativeCoolOff {}

NegativeCoolOff is Shown {
  fn text(self) -> Text { "the cool-off can't be negative" }
}
