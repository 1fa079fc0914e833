// The faults that have to get a warning, for the claims in warnings.stet. None of this runs.
import ./outcomes { has_class, has_failed }
import ./session { Exchange }

// Whether the exchange `at` is a last chunk that got a 2xx, after a chunk since `start` had failed.
pub spec fn is_taken_after_failure(exchanges: [Exchange], start: Int, at: Int) -> Bool {
  0 <= start <= at < exchanges.size
    and exchanges[at].sent is :chunk(_, true)
    and has_class(exchanges[at].reply, 2)
    and any earlier in exchanges[start..at] {
      earlier.sent is :chunk(_, _) and has_failed(earlier.reply)
    }
}

pub spec fn ends_within_line_end(exchange: Exchange, client: [u8]) -> Bool {
  exchange.sent is :chunk(bytes, _) and bytes.last() == '\r' and client.get(exchange.end) == '\n'
}

// Whether there's an LF here with no CR before it, and two dots after it.
pub spec fn is_bare_pair(wire: [u8], at: Int) -> Bool {
  0 <= at < wire.size - 2
    and (at == 0 or wire[at - 1] != '\r')
    and wire[at] == '\n'
    and wire[at + 1] == '.'
    and wire[at + 2] == '.'
}

pub spec fn has_bare_pair(wire: [u8]) -> Bool {
  any at in 0..wire.size { is_bare_pair(wire, at) }
}

pub spec fn may_keep_dot(exchange: Exchange, client: [u8]) -> Bool {
  exchange.sent is :dotted_message(some(_), _)
    and exchange.start <= exchange.end <= client.size
    and has_bare_pair(client[exchange.start..exchange.end])
}
