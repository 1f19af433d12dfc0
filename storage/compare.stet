// Every comparison of two keys goes through here, so that claims can count them. No claim would see
// a bare `==` or `<`, so test/real_comparisons.py looks for those by the work that they do.

pub inline fn is_same<K: Equal>(a: K, b: K) -> Bool { a == b }

pub inline fn is_less<K: Ordered>(a: K, b: K) -> Bool { a < b }

// How many times the function that makes a claim has compared two keys. A claim about it has
// to hold at each comparison, unless it's about the result or says `if succeeds`.
pub spec fn comparisons_made() -> Int { is_same.calls.size + is_less.calls.size }
