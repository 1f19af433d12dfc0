# Reviews

## 2027-01-08, at 0e31911

### Bugs

**1. README's steps for leaked spare seeds can leave the map on a leaked seed for good.** They say to "add one fresh seed, change the seed until none is spare, and then add new spares".

- **Input.** Make a map with `hash_int`, seed 1 and the spares 2 to 5, all of which have leaked, and put -1 to -10,000. It has 8,192 buckets. Someone who knows the spares puts 99 keys. Counting up from 1, they're the first 33 that land in bucket 0 under seed 2, then the next 33 under seed 3, and the next 33 under seed 4 (`PlainMap.home` in tests/plain_map.tests gives the bucket). Nothing is crowded, so the report shows no sign of them. Now add the fresh seed 987654321, and call `change_seed` five times.
- **Right answer.** The map hashes by the fresh seed, and none is spare. That's what the steps are for, and the hash is good.
- **What it did.** The first three changes "didn't help", and the other two failed with `reseeding_stopped(3)`, as any later one must. Two seeds stay spare, so "until none is spare" never comes. The map stays on the leaked seed 4: another 40 keys chosen for that seed all joined one bucket, and the diagnosis of `hash_int` became "new seeds didn't help, so the hash function is weak". No entry is at risk, and lookups stay logarithmic. Each call obeys its own rule, but the steps fail in the very case that they're for.

### For the owner to decide

- **33 keys can end the nightly changes for good,** if they collide under every seed. Among 10,000 ordinary keys, three changes failed to help and the fourth was refused. It was still refused once the 33 had been removed, with nothing crowded and a seed spare. NOTES.md's two open questions are about this.
- **Chance alone can end them in a small map.** With `hash_int`, 561 of 400,000 changes counted as failures at 31 entries, 319 at 63, and 120 at 255. At 31 entries, that uses up the default limit in about six years of nights. README warns of it.

### What I tried, and found nothing wrong in

All of it was from a separate project that added the package.

- README's examples, and a release of the first. Keys that are records, tuples, the extreme Ints, and texts that are empty or hold NULs or astral characters. Values that are NaN, optional, `()` or `unique`. A copied map, and removing keys that the map itself had lent.
- About 29 million random calls, including `change_seed` and `reserve`, in an optimized build under seven hashes from good to constant. They agreed with the built-in Map and with the tests' plain model.
- `hash_bytes` against a SipHash-1-3 written in Python, at every length below 300 under three seeds.
- Two million keys that collide in twos, in nines or all together (4.5 s at worst to fill and empty). Keys that come and go at the limits for growing and shrinking, reserving before every put, Ints with strides up to 2^47, and 100,000 failed changes of seed. None was slow.
- Reservations that are out of range, and one of 300 million followed by a change of seed and a shrink.

I didn't try a map of 2^32 entries, which needs more memory than I had.

## 2027-01-08, a second review, at ef95481

The code hasn't changed since the review above, so its bug is still open.

### Bugs

**1. A copy of a map loses its reserved room for keys and values, but still reports it.** This is minor, since no entry or lookup is affected.

- **Input.** Make a `SturdyMap<Int, [u8; 1000]>` with `hash_int`, and reserve 20,000. Copy it by `copy map`, and put the keys 0 to 19,999 in the copy. `List.filled(2, map)` makes such a copy too, without the word.
- **Right answer.** Filling it takes next to no more memory, as for the original. README says that "the memory is taken when you reserve", and that the map "won't pause to grow until it has more entries than that". It makes no exception for a copy, whose report has the same reservation.
- **What it did.** By `stet eval --cost`, filling the original took 1 KB more heap, and filling the copy took 33 MB more. With a million reserved, the copy's 524,289th put paused for 127 to 144 ms in three runs of three, while none of the original's took 2 ms. A map returned from `tasks.isolated` paused so in one run of three. The pause varies with the types: with text keys and Int values it was up to 4 ms, against 0.3 ms.

### For the owner to decide

Each of these is in a new project that has added the package. The first two use README's first example as its main.

- **A user can't check the proofs.** `stet add` tells them that "`stet prove deps` proves them all". That command ran for almost six minutes and failed, saying of a claim on `SturdyMap.remove` that no proof was found and "it may be false". It failed the same way in a second project. In a clone of the package itself, `stet prove` proves all 314 claims.
- **A program that says `must terminate` can't be released with this package.** The release rejects the loops at storage/group.stet:187 and storage/tree.stet:51, with "Its author needs to fix it". README mentions the two loops, and says that they're proved to end, but not that they can stop a release. `must not panic` is refused too, as README's two panics imply. `must only panic explicitly` passes.
- **A caller's first release takes longer with each type of map.** On four cores it took 2 minutes for one type, nearly 6 for four, and 14 for fifteen, most of it proving the package's claims again. All of them passed. README doesn't mention this.

### What I tried, and found nothing wrong in

- **Other targets.** 480,000 random calls under four hashes agreed with the built-in Map, and gave the same comparisons and reports in a native build, one with `--min --no-avx512`, JavaScript and Wasm. So did SipHash, and 150,000 Ints near the extremes and 2^53. A build for aarch64 compiles, but I couldn't run it.
- **Other types.** Under a constant hash, keys of `()`, Bool, u8, i8, u64, i128, arrays, lists, Box, Frozen, Duration and Moment agreed with the built-in Map. I released callers with README's `Session`, and with Uuid, Decimal, tuple and refined Text keys, whose values held Maps, Sets, Deques and floats.
- **Maps inside other things.** A recursive type with a map at each level, and a copy of it. A map behind a lock, with four cores counting and changing its seed at once.
- **A caller's own claims** about `put`, `remove`, `change_seed` and `reserve` are proved from the package's. A caller can't interpolate a map, encode it as JSON, read its seed or edit a key through `keys()`.
- **Rule 10 in NOTES.md.** In a C copy of the mixing, I tried 5,311 chosen differences between two hashes under 8 million seeds each, for tables of 4 to 4,096 buckets. None shared a bucket more often than chance. The same search breaks one round of the mixing at once.
- **README's "one change in 800".** For an ideal hash I calculate one in 755 at 31 entries, and fewer at the seven other sizes that I tried, from 16 to 128.
