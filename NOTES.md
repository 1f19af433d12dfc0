# Notes

## Open questions
- **Do failed reseeds count in total, or in a row?** SPEC.md says "a set number of times". They count in total, over the map's life, so that an attacker can't win more rebuilds by letting one succeed.
- **How do seeds get from the caller to the map?** SPEC.md doesn't say. The caller hands over spare seeds ahead of time, so an insertion never calls back or needs a source of randomness.
- **What is "sparsely filled"?** The strictest reading is used: a table grows only when it's full, which is more than two entries for each bucket.

## Rules that must always hold
1. I get back what I last stored under a key, until I remove it. Storing or removing one key never changes another.
2. No remedy loses, repeats or changes an entry.
3. A lookup takes a logarithmic number of comparisons, even when every key has the same hash.
4. Collisions alone never make a sparsely filled table grow.
5. Reseeding stops once it has failed to help the set number of times.
6. The health report accounts for every remedy, and never gives away a seed or a key.
