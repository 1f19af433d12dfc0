# sturdymap

A service that stores keys from strangers can slow to a crawl when many of them hash alike. This Stet package is a hash map that stays quick when that happens. It measures how crowded its buckets are, works out why, and then grows, takes a new seed or turns buckets into balanced trees. A health report explains each choice.

## A first program

Make a project, and add this package to it. The package needs no permissions.

```sh
stet new visits tool empty
cd visits
stet add PATH/TO/THIS/FOLDER local/sturdymap
```

Put this in src/main.stet:

```stet
import local/sturdymap { SturdyMap, hash_text }

fn fresh_seed() -> u64 { u64(Random.below(Int.max_value())) }

fn main() {
  var visits = SturdyMap<Text, Int>.new(hash_text, fresh_seed())
  for _ in 0..4 { visits.add_seed(fresh_seed()) }  // Each reseed uses up one spare seed.

  for name in ["ann", "bo", "ann"] { visits.get_or_insert(name, 0) += 1 }
  if visits.get("ann") is some(count) { Console.print("ann came {count} times") }
  Console.print("{visits.load()}")
}
```

Then `stet run` prints:

```text
ann came 2 times
2 entries in 4 buckets, 0 crowded
```

Your first `stet release` proves the package's claims again for each type of map that you use, which can take a minute or more.

## Using the map

| Call | What it does |
|-|-|
| `new(hash, seed, max_failed_reseeds = 3)` | Makes an empty map that hashes by `hash(key, seed)`. |
| `put(key, value)`, `remove(key)` | Store or remove a value, and return the one that was there. Either can pause to rebuild the table. |
| `get(key)`, `get_or_insert(key, value)` | Return the value, which you can change in place. |
| `has(key)`, `size()`, `is_empty()` | Say what's there. |
| `keys()`, `values()` | Lend the entries as two slices, in an order that doesn't depend on the hashes. |
| `add_seed(seed)` | Adds a spare seed. Fails with `RepeatedSeed` if the map has been given it before. |
| `change_seed()` | Reseeds now, or fails with `CannotChangeSeed`. |
| `discard_spare_seeds()` | Discards all the spare seeds, and changes nothing else. |
| `reserve(entries)` | Reserves room for that many entries in all. Fails with `InvalidReservation` if that's negative or more than 2^32. |
| `health()` | Returns the report, which you can print or read as data. It may visit every bucket. |
| `load()`, `reseeding()` | Return the report's main counts in constant time. |
| `comparisons(key)` | Says how many key comparisons a lookup takes. |

### Keys and hashes

`hash_text`, `hash_bytes` and `hash_int` come with the package. Any other key has to be `Key` and `Ordered`, and needs a hash function of your own:

```stet
data Session { user: Text, number: u64 }
Session is Ordered

fn hash_session(session: Session, seed: u64) -> u64 {
  hash_text(session.user, seed) ^ session.number
}
```

`hash_int` leaves the work to the map's own mixing, which is fast but isn't cryptographic. If you fear that timing may leak the seed, hash whole numbers by SipHash instead, which is slower:

```stet
fn hash_id(id: Int, seed: u64) -> u64 { hash_bytes(u64.wrap(id).le_bytes(), seed) }
```

### Seeds

Seeds should be random and secret. To *reseed*, the map takes its oldest spare seed and rebuilds the table at the same size. A long-running service can check once a minute, and add a seed if `reseeding().spare_seeds` is 0.

Someone who has learned the seed can go on using it quietly, since the map only reseeds by itself when it's crowded. So you may want to change it every night:

```stet
fn change_seed_nightly(edit visits: SturdyMap<Text, Int>) {
  visits.add_seed(fresh_seed())  // This makes up for the spare that the change uses.
  visits.change_seed() catch problem { Log.line("visits: {problem}") }
}
```

If the spares may have leaked too, follow these steps:

```stet
fn replace_leaked_seeds(edit visits: SturdyMap<Text, Int>) {
  visits.discard_spare_seeds()
  visits.add_seed(fresh_seed())
  visits.change_seed()
  for _ in 0..4 { visits.add_seed(fresh_seed()) }
}
```

A change is refused with `reseeding_stopped(max_failures)` once [reseeding has stopped](#when-a-reseed-has-failed), and you then need a new map. Otherwise it's refused with `no_spare_seed` if no seed is spare.

### Reserving and shrinking

After `visits.reserve(1_000_000)`, the map won't pause to grow until it has more than a million entries. The memory is taken at once, and running out of it is a panic, so don't let a stranger choose the number.

A reservation sets the table's *floor*, which is the smallest power of two, 4 or more, that gives at most 2 reserved entries for each bucket. A smaller table grows to its floor at once. A new map has reserved 0, and each reservation replaces the last.

A table is *mostly empty* when it has more than 4 buckets for each entry. If a removal or a reservation leaves it so, it shrinks to the smallest power of two that's at least the number of entries and the floor. It also gives back the room for keys and values that isn't reserved.

A copy of a map keeps the reservation and the floor, but only has its room for keys and values once you call `reserve` on it again. Stet also copies a map whenever you store one that you go on using, as `List.filled(2, map)` does.

## How it decides

An entry is *crowded* if its bucket holds more than 8, and such a bucket is always a balanced tree. After each new key, the first row that fits applies. The report's diagnosis is the row that fits now.

| What it measures | Cause | Remedy |
|-|-|-|
| There are more than 2 entries for each bucket | `full_table` | Double the buckets |
| Nothing is crowded | | |
| At most 16 + size / 16 entries are crowded, and no bucket holds more than 64 | `chance` | Trees |
| There's a spare seed, and reseeding hasn't stopped | `unlucky_seed` | Reseed |
| Reseeding has stopped, after at least one failure | `weak_hash` | Trees |
| There's no seed that it may try | `undetermined` | Trees |

No count tells chance from attack for certain. An attack that stays within the third row is put down to chance, though trees still keep its lookups quick. Someone who knows the seed can force a reseed with just 65 keys, as often as you supply seeds, and the map remembers every seed that it's given.

### When a reseed has failed

A reseed has failed to help if it leaves a bucket of more than 32 entries, or too many entries crowded. That's more than 8 + size / 32 if the map started it, and more than 16 + size / 16 if you asked for it. `change_seed` still succeeds in that case. Once `max_failed_reseeds` reseeds have failed, reseeding stops for good, and with a limit of 0 it never starts.

So keys that collide under every seed can use up the failures in a map of any size. With a good hash, at worst about one requested change in 5 million fails.

## The health report

The report holds no key or seed, so you can log it. Don't show it to an attacker, since it tells them whether their keys collided. This is part of one for a weak hash, from `stet run demo/main.stet` in this folder:

```text
Load: 60 entries in 32 buckets, 60 crowded
Lookups: at most 7 comparisons, with 2 trees
Seeds: 1 spare, and 3 of 3 allowed failures used
Diagnosis: new seeds didn't help, so the hash function is weak
- At 9 entries in 4 buckets, 9 crowded: the table is full. Grew to 8 buckets (9 left crowded).
- At 19 entries in 16 buckets, 19 crowded: the table has room, so the seed is suspect. Reseeded, which didn't help (19 left crowded, largest bucket 10 before and 10 after).
```

The lines that begin with a dash are its *history*. Each growth, shrink and reseed has a line, which includes the trees that it leaves. Between two of those, new trees with the same cause share one line. The history keeps every failed reseed and the latest 64 other lines, and adds up the older ones in a first line of totals.

As data, the lines are `health().decisions` and the totals are `health().earlier`. A line can have three causes that are never a diagnosis: `mostly_empty` for a shrink, `reserved` for a growth by `reserve`, and `requested` for `change_seed`. `stet doc sturdymap.stet` in this folder lists the report's fields.

## Speed

These are rough nanoseconds for each call on a million keys, including the rebuilds, from bench/main.stet.

| Keys | put | hit | miss | remove |
|-|-:|-:|-:|-:|
| Int, in the built-in Map | 25 | 25 | 15 | 40 |
| Int, with `hash_int` | 35 | 25 | 10 | 50 |
| Int, all with the same hash | 1,300 | 730 | 610 | 1,500 |
| Text, in the built-in Map | 110 | 65 | 25 | 100 |
| Text, with `hash_text` | 85 | 110 | 30 | 150 |

A bucket takes 16 bytes, and an entry takes 5 besides its key and value, or 37 in a tree. A map of a million short texts peaks at about 83 MB, and takes about 35 ms to change its seed.

## What's proved

To check the proofs yourself, run `stet prove deps` in your project. It takes from one to four minutes on four cores.

- **Entries.** You get back what you last stored under a key until you remove it, and changing one key leaves the others alone. No remedy loses, repeats or changes an entry.
- **Lookups.** A lookup among n entries takes at most 8 comparisons, or 2 log2(n + 1) + 2 if that's more, and never more than the report says. `get` and `has` make exactly as many as `comparisons` says, and so do `put` and `get_or_insert` on a key that's there.
- **Decisions.** The diagnosis is the one that "How it decides" gives, and the map grows or reseeds by itself exactly when that table says so. So collisions never grow a table that has room, and a bucket of more than 64 is never put down to chance.
- **The table's size.** A removal or a reservation resizes the table exactly as "Reserving and shrinking" says, and leaves the seeds and the failures alone. The table is never below its floor, and above it is never mostly empty.
- **Seeds.** Every reseed takes the oldest spare and hashes each key again, and keeps the table's size and the reservation. It counts as a failure exactly as "When a reseed has failed" says, and once reseeding has stopped, the seed never changes. A discarded or replaced seed never comes back. The steps for leaked spares end on the fresh seed, unless reseeding had already stopped or that seed is refused as a repeat.
- **Refusals.** `change_seed` and `reserve` are refused in just the cases given above, and then nothing changes. `discard_spare_seeds` does just what its row says.
- **The report.** The history has each remedy with the right cause and counts, as "The health report" says, and nothing else changes it. The report gives away no seed, key or value.
- **Panics and hangs.** Every call ends. No keys or hashes can make one panic, except by adding a key to a map that has 2^32, or by taking a count in the report past 2^56. That the second comes no sooner isn't proved.

The proofs are checked for a map from Text to Int, with a hash that may give any key any value under any seed. They assume that your hash function returns, and that memory and the stack don't run out.

`stet add` still tells you of unproved guards and 2 calls of `panic`. It doesn't read proved.stet, which shows that the guards can't fail, and the two panics are those above. You can release a program that says `must terminate`, but not one that says `must not panic`.

## What's only tested

- The proofs count the comparisons that go through two helpers. It's only tested that there are no others, that `remove` makes one search for a missing key, and that adding or removing a key takes at most two unless it makes a tree or rebuilds the table.
- Tests show that the seed reaches your hash function and is mixed into its result, so that keys with different hashes share a bucket only by chance. They also show that `hash_text` and `hash_bytes` are SipHash-1-3.
- Tests cover the report's wording, the order of the keys, which reason `change_seed` gives for a refusal, and that `add_seed` refuses just the repeated seeds.
- Scripts measure that a shrink gives memory back, and that reserved room is set aside and kept. Speed is only measured by hand.

## Working on this package

Callers import sturdymap.stet. The rules that its claims name are in rules.stet, and proved.stet has the laws that can't be claims of one method. The table and its trees are in storage/. [NOTES.md](NOTES.md) lists the rules that a change has to keep.

| Where | What it's for |
|-|-|
| tests/ | These tests see only what a user does. They compare the map with the built-in Map and with a plain model, and share the helpers in tests/helpers/. |
| NAME.tests beside NAME.stet | These tests need that module's private parts. |
| test/ | These scripts measure comparisons and memory, run a million keys, and check that every loop is seen to end. |
| slow/ | These scripts add the package to a new project, where they run `stet prove deps` and release the first program above. Each can take minutes. |
| bench/ | These programs time single calls, a service's traffic, and maps that fill and empty. Build one with `stet build`. |

A change has to pass `stet prove --thorough`, and then `stet test --thorough --scripts`. Those use the saved proofs in proofs/found/, which a user doesn't get, so run both slow/prove_deps.py and slow/must_terminate.py after changing the code or its claims.
