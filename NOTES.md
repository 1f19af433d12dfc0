# Notes

## Open questions
- **Do failed reseeds count in total, or in a row?** SPEC.md says "a set number of times". They count in total, over the map's life, so that an attacker can't win more rebuilds by letting one succeed.
- **Should reseeds that help be limited too?** SPEC.md only limits those that fail, so they aren't. Someone who keeps learning the seed can have the table rebuilt once for each spare seed, and each time the report and the set of seeds seen grow for good. A limit would bound that, but would leave the map with a leaked seed.
- **Should the map mix in its seed by a cryptographic function?** It uses two rounds of SplitMix64, for speed, and that's all that guards `hash_int`. Someone who could time many calls might work out the seed, and crowd a bucket until the next reseed. SipHash would prevent that, and would slow every call.
- **How do seeds get from the caller to the map?** SPEC.md doesn't say. The caller hands over spare seeds ahead of time, so an insertion never calls back or needs a source of randomness.
- **What is "sparsely filled"?** The strictest reading is used: a table grows only when it's full, which is more than two entries for each bucket.

## Rules that must always hold
1. I get back what I last stored under a key, until I remove it. Storing or removing one key never changes another.
2. No remedy loses, repeats or changes an entry.
3. A lookup takes a logarithmic number of comparisons, even when every key has the same hash.
4. Collisions alone never make a sparsely filled table grow.
5. Reseeding stops once it has failed to help the set number of times.
6. The health report accounts for every remedy, and never gives away a seed or a key.
7. A bucket of more than 64 entries is never put down to chance.
8. A reseed that leaves a bucket of more than 32 entries counts as a failure.
9. No keys, however they hash, make a call panic or hang, until the map runs out of room.
10. Unless they know the seed, nobody can make keys with different hashes share a bucket more often than chance would.

## Other rules
- A table starts with 4 buckets and never shrinks.
- A tree becomes a flat bucket again as soon as it's down to 8 entries. That isn't a remedy, so the report doesn't list it.
- Only a new key sets off a remedy, and at most one. So a seed that's added to a crowded map is used at the next new key.
- Spare seeds are used oldest first. A seed that fails to help stays in use, since the one before it may have leaked.
- The map mixes its seed into every hash, so a function that ignores its seed is only weak where it gives keys the very same hash.
- Keys are listed in the order they were added, except that a removal moves the last one into the gap.
- Trees that a growth or a reseed leaves are reported as part of it. Between two of those, all the trees that have one cause share a line of the report, so an attacker can't make it fill memory.
