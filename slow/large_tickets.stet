// A tie keeps its order while a large queue's 2^32 tickets run out. This can take over a minute.

import /test/tickets { keeps_order }

fn main() -> u8 {
  if keeps_order(100, 1 << 32) { 0 } else { 1 }
}
