// Keeps a map of 1,000 keys for each of several tenants, while a million more keys come and go in
// each map in turn. Pass the number of tenants, and watch the peak memory with `/usr/bin/time -v`.
import sturdymap { SturdyMap, hash_text }

fn flooded_tenant() -> SturdyMap<Text, Int> {
  var map = SturdyMap<Text, Int>.new(hash_text, 1)
  for n in 0..1000 { _ = map.put("user-{n}", n) }
  for n in 0..1_000_000 { _ = map.put("stranger-{n}", n) }
  for n in 0..1_000_000 { _ = map.remove("stranger-{n}") }
  map
}

fn main() {
  tenants = List.filled_by(Env.args().first()?.to_int() else 10, _ => flooded_tenant())
  for map in tenants { Console.print("{map.load()}") }
}
