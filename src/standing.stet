// How one donor's days stand, as both they and an officer are shown it.
import ../share/days { Days }
import ./pool { Pool }

pub data Standing { allowed: Days, offered: Days, used: Days, remaining: Days, released: Days }

pub fn Standing.new(pool: Pool, donor: Str) -> Standing {
  // No day that a donor offered goes missing, and none is taken without an absence to show for it.
  claim result.used + result.remaining + result.released == result.offered
  claim if pool.is_closed { result.remaining == 0 } else { result.released == 0 }
  claim result.offered == (pool.shares.get(donor)?.offered else 0)
  claim result.allowed == (pool.shares.get(donor)?.allowed else 0)
  claim result.offered <= result.allowed
  claim result.used == pool.covered.values().count(it => it == donor)

  share = pool.share(donor)
  Standing {
    allowed: share.allowed,
    offered: share.offered,
    used: share.used,
    remaining: pool.remaining(donor),
    released: pool.released(donor),
  }
}

// What all of an appeal's donors are shown. The claims about its totals add these up.
pub spec fn standings(pool: Pool) -> [Standing] {
  pool.shares.keys().map(donor => Standing(pool, donor))
}
