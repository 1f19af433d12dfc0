# sturdymap

A hash map for keys that come from strangers. It measures how crowded its buckets are, works out why, and then grows, reseeds or turns buckets into balanced trees. It gives memory back when the keys have gone. A health report explains each choice.

Add it to a Stet project with `stet add PATH/TO/THIS/FOLDER local/sturdymap`. It needs no permissions.

```stet
import local/sturdymap { SturdyMap, hash_text }

fn fresh_seed() -> u64 { u64(Random.below(Int.max_value())) }

fn main() {
  var visits = SturdyMap<Text, Int>.new(hash_text, fresh_seed())
  for _ in 0..4 { visits.add_seed(fresh_seed()) }  // Each reseed uses up one spare seed.

  for name in ["ann", "bo", "ann"] { visits.get_or_insert(name, 0) += 1 }
  if visits.get("ann") is some(count) { Console.print("ann came {count} times") }
  Console.print("{visits.health()}")
}
```

The demo shows the reports for a good hash, an unlucky seed and a weak hash: `stet build demo/main.stet -o tmp/demo && tmp/demo`.

## Calls

| Call | What it does |
|-|-|
| `new(hash, seed, max_failed_reseeds = 3)` | Makes an empty map that hashes by `hash(key, seed)`. |
| `add_seed(seed)` | Adds a spare seed. Fails with `RepeatedSeed` if the map has had it before. |
| `discard_spare_seeds()` | Discards all the spare seeds without trying any. It never fails. |
| `change_seed()` | Takes the oldest spare seed now, and rebuilds the table. Fails with `CannotChangeSeed` if there's no spare, or reseeding has stopped. |
| `reserve(entries)` | Reserves room for that many entries in all. Fails with `InvalidReservation` if that's negative or more than 2^32. |
| `put(key, value)`, `remove(key)` | Store or remove a value, and return the one that was there. Either can rebuild the table. |
| `get(key)`, `get_or_insert(key, value)` | Return the value, which you can change in place. |
| `has(key)`, `size()`, `is_empty()` | Say what's there. |
| `keys()`, `values()` | Lend the entries as two slices, in an order that doesn't depend on the hashes. |
| `health()` | Returns the report, which you can print or read as data. It may visit every bucket. |
| `load()`, `reseeding()` | Return the report's main counts in constant time. |
| `comparisons(key)` | Says how many key comparisons a lookup takes. |

Seeds should be random and secret. A long-running service can check now and then, say once a minute, and add one if `reseeding().spare_seeds` is 0. The report holds no key or seed, so you can log it, but don't show it to an attacker, since it tells them whether their keys collided.

`hash_text`, `hash_bytes` and `hash_int` come with the package. Any other key has to be `Key` and `Ordered`, and needs a hash function of your own:

```stet
data Session { user: Text, number: u64 }
Session is Ordered

fn hash_session(session: Session, seed: u64) -> u64 {
  hash_text(session.user, seed) ^ session.number
}
```

`hash_int` leaves the work to the map's own mixing, which is fast but isn't cryptographic. If you fear that timing may leak the seed, hash whole numbers by SipHash instead, which is slower:

```stet
fn hash_id(id: Int, seed: u64) -> u64 { hash_bytes(u64.wrap(id).le_bytes(), seed) }
```

## Changing the seed

A map only reseeds by itself when it's crowded enough, so someone who has learned the seed can go on using it quietly. To replace it every night, or at once if it may have leaked, call something like this:

```stet
fn change_seed_nightly(edit visits: SturdyMap<Text, Int>) {
  visits.add_seed(fresh_seed())  // This makes up for the spare that the change uses.
  visits.change_seed() catch problem { Log.line("visits: {problem}") }
}
```

The call rebuilds the whole table, even if nothing is crowded, which takes roughly 35 ms for a million text keys. The entries, their order, the number of buckets and the reserved room stay as they were.

It takes the *oldest* spare seed. So if the spares may have leaked too, discard them, add a fresh seed, change the seed once, and add new spares:

```stet
fn replace_leaked_seeds(edit visits: SturdyMap<Text, Int>) {
  visits.discard_spare_seeds()
  visits.add_seed(fresh_seed())
  visits.change_seed()
  for _ in 0..4 { visits.add_seed(fresh_seed()) }
}
```

Discarding changes nothing but the spares, and `add_seed` still refuses a discarded seed as a repeat. If reseeding has already stopped, the change is refused, and you need a new map.

A `change_seed` that fails changes nothing, and its error says why:

| `CannotChangeSeed` | When | What to do |
|-|-|-|
| `reseeding_stopped(max_failures)` | `max_failed_reseeds` reseeds have failed to help, which is always so if that's 0 | Copy the entries into a new map |
| `no_spare_seed` | Otherwise, if no seed is spare | Add a seed, and call again |

A change hasn't helped if it leaves more than 16 + size / 16 entries crowded, or a bucket of more than 32. It still succeeds, but counts toward that limit. That happens every time if more than 32 keys collide under every seed. With a good hash it's very rare: at worst about one change in 5 million, in a map of 63 entries.

## Shrinking and reserving

A table is *mostly empty* when it has more than 4 buckets for each entry. A removal that leaves it so rebuilds it smaller, so `remove` can pause as `put` can. The new size is the smallest power of two that's at least the number of entries, and the spare room for keys and values is given back too.

If you know that a map will be large, reserve room, and it won't pause to grow until it has more entries than that:

```stet
var visits = SturdyMap<Text, Int>.new(hash_text, fresh_seed())
visits.reserve(1_000_000)  // The table grows to 524,288 buckets at once.
```

A reservation sets the table's *floor*, which is the smallest power of two, 4 or more, that gives at most 2 reserved entries for each bucket. The table never shrinks below its floor, and keeps the reserved room for keys and values. Each reservation replaces the last, so `reserve(0)` lets the table shrink again, at once if it's mostly empty.

The memory is taken when you reserve, and running out of it is a panic, so don't let a stranger choose the number. For 2^32 entries, the buckets alone take 32 GB.

A copy of a map keeps the reservation and the table's floor, and its report gives the same number. But it only has its room for keys and values once you call `reserve` on it, even for that same number. Until then, a `put` may pause to take more memory. Stet also copies a map without the word `copy`, whenever you store one that you go on using, as `List.filled(2, map)` does.

## How it decides

An entry is *crowded* if its bucket holds more than 8, and such a bucket is always an AVL tree. After each new key, the first row that fits applies.

| What it measures | Cause | Remedy |
|-|-|-|
| More than 2 entries for each bucket | `full_table` | Double the buckets |
| Nothing is crowded | | |
| At most 16 + size / 16 entries are crowded, and no bucket holds more than 64 | `chance` | Trees |
| There's a spare seed, and fewer than `max_failed_reseeds` have failed | `unlucky_seed` | Reseed |
| That many reseeds have failed, and at least one | `weak_hash` | Trees |
| There's no seed that it may try | `undetermined` | Trees |

A reseed that the map starts has failed if it leaves more than 8 + size / 32 entries crowded, or any bucket with more than 32. One that you ask for may leave 16 + size / 16 crowded, but no larger bucket. The diagnosis follows the table as it is now, so it can go back to `chance` after removals, a resize or a reseed. Here's part of a report from the demo:

```text
Load: 60 entries in 32 buckets, 60 crowded
Lookups: at most 7 comparisons, with 2 trees
Seeds: 1 spare, and 3 of 3 allowed failures used
Diagnosis: new seeds didn't help, so the hash function is weak
- At 9 entries in 4 buckets, 9 crowded: the table is full. Grew to 8 buckets (9 left crowded).
- At 19 entries in 16 buckets, 19 crowded: the table has room, so the seed is suspect. Reseeded, which didn't help (19 left crowded, largest bucket 10 before and 10 after).
```

As data, a reseed is `:reseeded(after, helped, largest_bucket)`, where `largest_bucket` has the sizes `before` and `after`. A shrink is `:shrank(after)` with the cause `mostly_empty`, and a growth for a reservation is `:grew(after)` with the cause `reserved`. A reseed by `change_seed` has the cause `requested`. None of those three causes is ever a diagnosis. `health().reserved` is the room that's reserved.

The history keeps every failed reseed, and the latest 64 other lines. Older ones are added to `health().earlier`, which has `growths`, `shrinks`, `helpful_reseeds` and `trees`, and is printed first:

```text
- Earlier: 20 growths, 19 shrinks, 1 helpful reseed, 3 trees.
```

No count tells chance from attack for certain, so these rules have limits:

- An attack that keeps every bucket to 64 entries or fewer, and the total within its limit, is put down to chance. Trees still keep its lookups logarithmic.
- If more than 32 keys collide under every seed, every reseed fails, however well it spreads the rest. With more than 64, a map that has enough seeds goes on to use up its failures and call the hash weak, however large it is.
- Someone who learns the seed can make a map of any size reseed with just 65 keys, which rebuilds the whole table. That takes a spare seed each time, and the map remembers every seed that it's given. A reseed that helps isn't a failure, so only the rate at which you add seeds limits how often it can happen.

## Speed

These are rough nanoseconds for each call on a million keys, from bench/main.stet. An insertion that grows or reseeds rebuilds the whole table, as does a removal that shrinks it, and that's included in the average.

| Keys | put | hit | miss | remove |
|-|-:|-:|-:|-:|
| Int, in the built-in Map | 25 | 25 | 15 | 40 |
| Int, with `hash_int` | 35 | 25 | 10 | 50 |
| Int, all with the same hash | 1,300 | 730 | 610 | 1,500 |
| Text, in the built-in Map | 110 | 65 | 25 | 100 |
| Text, with `hash_text` (SipHash) | 85 | 110 | 30 | 150 |

bench/service.stet is closer to a service. It fills a map with a million keys, makes five million mixed calls on keys drawn at random, and empties it. Text keys of 8 to 40 bytes then take about 350 ns a call, mostly waiting for memory.

| Keys | Time | Peak memory of such a map |
|-|-:|-:|
| Int, with `hash_int` | 0.35 s | 33 MB |
| Text, with `hash_text` | 2.2 s | 83 MB |
| Text, with a weak hash and a flood of 100,000 colliding keys | 3.2 s | 113 MB |

bench/tenants.stet has a million text keys come and go in each of several maps in turn, and keeps the maps. Its peak memory is 82 MB for one map, and 101 MB for ten.

Four buckets share one cache line, so a bucket takes 16 bytes, and an entry takes 5 besides its key and value. The few buckets that don't fit in their line take 64 more, and each entry in a tree takes 32 more.

## What's proved

To check these proofs yourself, run `stet prove deps` in your project. It takes about two minutes on four cores.

**Entries**

- You get back what you last stored under a key until you remove it, and changing one key leaves the others alone.
- Growing, shrinking, reserving, reseeding and making or undoing a tree never lose, repeat or change an entry.

**Lookups**

- A lookup among n entries takes at most 8 comparisons, or 2 log2(n + 1) + 2 if that's more, and never more than the report says.
- `get` and `has` make exactly as many as `comparisons` says, and so do `put` and `get_or_insert` on a key that's there.

**The table's size**

- The table grows only when it has more than 2 entries for each bucket, however the keys collide, or when a reservation puts the floor above it.
- The table is never below its floor, and above it has at most 4 buckets for each entry. A removal or a reservation resizes it exactly as "Shrinking and reserving" says.
- Shrinking and reserving leave the seed, the spare seeds, the failures and the order of the keys alone.
- A reservation is refused exactly when it's negative or more than 2^32, and then nothing changes.

**Seeds**

- Every reseed makes the oldest spare the map's seed, and hashes each key again. That the hashes then depend on that seed is only tested.
- `change_seed` keeps the entries, their order, the number of buckets and the reservation. It's refused exactly when no seed is spare or the failures have reached their limit, and then nothing changes.
- `discard_spare_seeds` never fails, leaves no seed spare and changes nothing else. A discarded seed never becomes the map's seed, and `add_seed` refuses it.
- The steps for leaked spares end on the fresh seed whatever keys the map holds, unless reseeding had already stopped or that seed is refused as a repeat.
- A reseed counts as a failure exactly when it leaves a bucket of more than 32, or too many entries crowded: more than 8 + size / 32 if the map started it, and more than 16 + size / 16 if you asked for it. Once the failures reach their limit, the seed never changes again.

**Decisions and the report**

- The diagnosis is always the one that "How it decides" gives. While a bucket holds more than 64 entries, neither the diagnosis nor any new remedy is put down to chance.
- A new key makes the map grow or reseed exactly when "How it decides" says so. Otherwise only `reserve` grows it, and only `change_seed` reseeds it.
- Each growth, shrink, reseed and new tree is added to the history with the right cause and counts, and nothing else changes the history. Trees that a rebuild leaves are part of its line. Between two rebuilds, new trees with the same cause share one line.
- The history keeps every failed reseed and the latest 64 other lines. Those and the totals together count every remedy.
- The report gives away no seed, key or value. It holds only counts and causes, which do show how much the keys collided.

**Panics and hangs**

- Every call ends, and no keys or hashes can make one panic, except in two ways. One is adding a key to a map that has 2^32. The other is a count in the report passing 2^56. That this second panic comes no sooner isn't proved.

### Where the proofs stop

- They're checked for a map from Text to Int, with a hash that may give any key any value under any seed (proved.stet).
- They assume that your hash function returns, and that memory and the stack don't run out. The only recursion goes down one tree, which has at most 65 levels.
- They count the comparisons that go through the package's two helpers for comparing keys. It's only tested that there are no others.
- They're about the report as data, and not its wording.

`stet add` still tells you of 74 unproved guards and 2 calls of `panic`, because it doesn't read proved.stet. That file proves that the guards can't fail, and the two panics are the limits above. The guards stay in your program, and are checked at run time whatever your key type is.

You can release a program that says `must terminate`. One that says `must not panic` is refused, since a map can run out of room or of stack.

### Only tested

- The report's wording, the order of the keys, that `add_seed` refuses just the repeated seeds, and which reason `change_seed` gives for a refusal.
- That `remove` makes as many comparisons as `comparisons` says, for a key that isn't there. Removing one that is, or adding a new one, takes at most two searches, unless it makes a tree or rebuilds the table.
- That the map passes its seed to your hash function, and mixes it into the result.
- That keys with different hashes share a bucket only by chance, so that a new seed scatters them. The mixing is two rounds of SplitMix64, which isn't cryptographic.
- That a shrink gives memory back, and that reserved room is set aside and kept, also in a copy that has reserved again.
- That `hash_text` and `hash_bytes` are SipHash-1-3, and the speed.

The tests also compare the map with the built-in Map under hashes from good to constant, compare its decisions and diagnosis with a plain model on up to thousands of keys, and compare its packed table with a plain one. Scripts measure the real work of lookups, insertions and removals on long keys, measure the memory that's kept after a flood or a reservation, run a million colliding keys through it, flood a million ordinary keys with 60,000 colliding ones, and change the seed of such a map. Another checks that every loop is seen to end without the claims. The two scripts in slow/ add the package to a new project, and run `stet prove deps` and a release with `must terminate`. The gate leaves those two out, so run them after a change to the code or its claims.
