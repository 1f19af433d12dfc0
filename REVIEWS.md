# Reviews

## 2027-01-08, at 0e31911

### Bugs

**1. README's steps for leaked spare seeds can leave the map on a leaked seed for good.** They say to "add one fresh seed, change the seed until none is spare, and then add new spares".

- **Input.** Make a map with `hash_int`, seed 1 and the spares 2 to 5, all of which have leaked, and put -1 to -10,000. It has 8,192 buckets. Someone who knows the spares puts 99 keys. Counting up from 1, they're the first 33 that land in bucket 0 under seed 2, then the next 33 under seed 3, and the next 33 under seed 4 (`PlainMap.home` in tests/plain_map.tests gives the bucket). Nothing is crowded, so the report shows no sign of them. Now add the fresh seed 987654321, and call `change_seed` five times.
- **Right answer.** The map hashes by the fresh seed, and none is spare. That's what the steps are for, and the hash is good.
- **What it did.** The first three changes "didn't help", and the other two failed with `reseeding_stopped(3)`, as any later one must. Two seeds stay spare, so "until none is spare" never comes. The map stays on the leaked seed 4: another 40 keys chosen for that seed all joined one bucket, and the diagnosis of `hash_int` became "new seeds didn't help, so the hash function is weak". No entry is at risk, and lookups stay logarithmic. Each call obeys its own rule, but the steps fail in the very case that they're for.

### For the owner to decide

- **33 keys can end the nightly changes for good,** if they collide under every seed. Among 10,000 ordinary keys, three changes failed to help and the fourth was refused. It was still refused once the 33 had been removed, with nothing crowded and a seed spare. NOTES.md's two open questions are about this.
- **Chance alone can end them in a small map.** With `hash_int`, 561 of 400,000 changes counted as failures at 31 entries, 319 at 63, and 120 at 255. At 31 entries, that uses up the default limit in about six years of nights. README warns of it.

### What I tried, and found nothing wrong in

All of it was from a separate project that added the package.

- README's examples, and a release of the first. Keys that are records, tuples, the extreme Ints, and texts that are empty or hold NULs or astral characters. Values that are NaN, optional, `()` or `unique`. A copied map, and removing keys that the map itself had lent.
- About 29 million random calls, including `change_seed` and `reserve`, in an optimized build under seven hashes from good to constant. They agreed with the built-in Map and with the tests' plain model.
- `hash_bytes` against a SipHash-1-3 written in Python, at every length below 300 under three seeds.
- Two million keys that collide in twos, in nines or all together (4.5 s at worst to fill and empty). Keys that come and go at the limits for growing and shrinking, reserving before every put, Ints with strides up to 2^47, and 100,000 failed changes of seed. None was slow.
- Reservations that are out of range, and one of 300 million followed by a change of seed and a shrink.

I didn't try a map of 2^32 entries, which needs more memory than I had.
