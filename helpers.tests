import addr { Addr }
import ./interface_id { Connection, Index, NetworkNumber }

pub fn ip(text: Str) -> Addr { addr.parse(text) else panic("not an address") }

pub fn connection(number: NetworkNumber, index: Index) -> Connection {
  Connection { number, index }
}
