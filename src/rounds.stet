// Says when a cache started a lookup, so that answers from any other time can be told apart.

must only panic explicitly

import ./paths { Query }

// The number tells one cache's rounds apart. The package uses no ports, so a cache has no identity,
// and `history` stands in for one: it's a checksum of all the changes that the cache had been told
// of. Another cache's lookup may be older than one of those, unless the two checksums agree.
pub data Round { number: Int, history: u64, query: Query }
