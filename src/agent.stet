// A support agent. Attention is counted in points, and 100 is all of one person's.

pub type Limit = Int where 70 <= it <= 500

pub data Agent {
  limit: Limit,
  key_hash: Text?,  // It's none once their key has been revoked.
}
