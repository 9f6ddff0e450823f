// Drawing lots in a way that no player can predict. An ordinary generator wouldn't do, since the
// draws that everyone sees, such as which horse stands where, could give away the rest.
import sha256
import server/backend { Tx }

pub type Lots { secret: Text, drawn: Int = 0 }

// The secret is an id that's used for nothing else, so nobody is ever shown it.
pub fn Lots.fresh(edit tx: Tx) -> Lots { Lots(tx.new_id()) }

// For tests, which need lots that they can repeat.
pub fn Lots.new(secret: Str) -> Lots { Lots { secret } }

pub fn Lots.below(edit self, limit: Int) -> Int {
  require limit >= 1
  claim 0 <= result < limit

  @drawn += 1
  Int(sha256.hmac_bytes(@secret, "{@drawn}").load_be32(0)) % limit
}

// Includes both ends.
pub fn Lots.between(edit self, low: Int, high: Int) -> Int {
  require low <= high
  claim low <= result <= high

  low + @below(high - low + 1)
}

pub fn Lots.shuffle<T>(edit self, edit items: [T]) {
  claim is_permutation(items, old items)

  for last in 1..items.size { items.swap(last, @below(last + 1)) }
}
