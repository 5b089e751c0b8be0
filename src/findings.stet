// Keeps track of the thinnest paper so far, for each of the things that are being measured.
import ./geometry { Mm }

// `detail` is whatever else a message needs to say about the measurement.
pub data Finding<T> { size: Mm, detail: T }

// `thinnest` has only the keys with a measurement under the limit, in the order that they got one.
pub type Findings<K: Key + Plain, T: Plain> {
  pub readonly limit: Mm,
  pub readonly thinnest: Map<K, Finding<T>>,
}

pub fn Findings.new(limit: Mm) -> Findings<K, T> {
  claim result.limit == limit and result.thinnest.is_empty()

  Findings { limit, thinnest: Map() }
}

pub fn Findings.size_to_beat(self, key: K) -> Mm { @thinnest.get(key)?.size else @limit }

// Of two measurements that are equally thin, this keeps the first.
pub fn Findings.note(edit self, key: K, size: Mm, detail: T) {
  claim @limit == old @limit
  claim @thinnest.is_empty() == ((old @thinnest).is_empty() and size >= @limit)

  if size < @size_to_beat(key) { @thinnest[key] = Finding { size, detail } }
}
