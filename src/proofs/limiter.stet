// Why an account's chain has just its own limits and those of the departments above it.
part of limiter

// True if this is the last of the limits before `end` that an account is under, or there's none.
spec fn is_last_over(city: Tree, limits: [Limit], id: Int, end: Int, link: Size?) -> Bool {
  end <= limits.size
    and (if link is some(at) { at < end and pays_for(city, limits[at].account, id) })
    and every at in 0..end {
      if pays_for(city, limits[at].account, id) { link is some(last) and at <= last }
    }
}

// True if the first of these limits, one for each of `nexts`, are in order and chained.
spec fn are_chained(city: Tree, limits: [Limit], firsts: [Size?], nexts: [Size?]) -> Bool {
  nexts.size <= limits.size
    and (every b in 0..nexts.size {
      every a in 0..b { limits[a].account <= limits[b].account }
    })
    and (every id, first in firsts { is_last_over(city, limits, id, nexts.size, first) })
    and every at, next in nexts { is_last_over(city, limits, limits[at].account, at, next) }
}

spec fn begin_chains(city: Tree, limits: [Limit], links: [Link], firsts: [Size?]) -> Bool {
  are_chained(city, limits, firsts, links.map(link => link.next)) and every at, link in links {
    link.allowance.limit == limits[at] and link.allowance.charged.is_empty()
  }
}

proof fn chain_goes_on(
  city: Tree,
  limits: [Limit],
  firsts: [Size?],
  nexts: [Size?],
  clerk: Int,
  at: Int,
) {
  require are_chained(city, limits, firsts, nexts), 0 <= at < nexts.size
  require pays_for(city, limits[at].account, clerk)
  claim is_last_over(city, limits, clerk, at, nexts[at])

  // The earlier limits are on accounts that were declared no later, so they're on both paths or
  // neither.
  prove every earlier in 0..at {
    pays_for(city, limits[earlier].account, clerk)
      == pays_for(city, limits[earlier].account, limits[at].account)
  } by {
    paths_join(city, limits[earlier].account, limits[at].account, clerk)
  }
}

// From a department up, a clerk's path is the department's.
proof fn paths_join(city: Tree, above: Int, id: Int, clerk: Int) {
  require pays_for(city, id, clerk), above <= id
  decreases clerk
  claim pays_for(city, above, clerk) == pays_for(city, above, id)

  if id != clerk { paths_join(city, above, id, city.accounts[clerk].parent) }
}
