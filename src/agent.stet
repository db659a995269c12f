// A support agent.
import ./attention { Limit }

pub data Agent {
  limit: Limit,
  key_hash: Text?,  // It's none once their key has been revoked.
}
