// What there is to say in a bulletin.
import ./queues { Span }

// A lower rank is read earlier.
pub table Kind | rank: Int | is_closure: Bool {
  closed       | 0         | true
  new          | 2         | false
}

pub data Story { kind: Kind, span: Span, seconds: Int = 0 }
