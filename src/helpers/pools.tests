// For tests of the rules that need no server.
import ../pool { Pool }

// Each of these donors is allowed ten days, and offers some of them.
pub fn pool_of(offers: [(Str, Int)]) -> Pool {
  var pool = Pool()
  for (donor, count) in offers {
    pool.allow(donor, 10)
    pool.offer(donor, count)
  }

  pool
}
