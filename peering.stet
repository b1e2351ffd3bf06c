// Assigns addresses to the members of a peering LAN. An IPv6 address spells its member's network
// number, and a freed address is held back until a cool-off ends. Start with `Lan.new`.

pub module

must not panic

import ./interface_id
import ./lan
import ./prefixes
import ./reservations

pub type NetworkNumber = interface_id.NetworkNumber
pub type Index = interface_id.Index
pub type Connection = interface_id.Connection
pub type Prefixes = prefixes.Prefixes
pub type BadPrefix = prefixes.BadPrefix
pub type Lan = lan.Lan
pub type Assignment = lan.Assignment
pub type Hold = lan.Hold
pub type Reservation = reservations.Reservation
pub type ReservedFor = reservations.ReservedFor
pub type Status = lan.Status
pub type Refusal = lan.Refusal
pub type NegativeCoolOff = lan.NegativeCoolOff
