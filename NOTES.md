# Notes

## Open questions
None.

## Rules that must always hold
1. I get back what I last stored under a key, until I remove it. Storing or removing one key never changes another.
2. No remedy loses, repeats or changes an entry, or changes the order of the keys. That includes a shrink, a reservation and a change of seed.
3. A lookup takes a logarithmic number of comparisons, even when every key has the same hash.
4. Collisions alone never make a sparsely filled table grow. That's any table with at most 2 entries for each bucket.
5. However large it once was, a table has at most 4 buckets for each entry, unless it's at its floor. It's never below its floor.
6. A bucket of more than 64 entries is never put down to chance.
7. A reseed that leaves a bucket of more than 32 entries counts as a failure. One that I ask for never does if it leaves no such bucket, and at most 16 + size / 16 entries crowded.
8. Reseeding stops once it has failed to help the set number of times. That counts the reseeds that I ask for too, over the map's whole life, and nothing wins a failure back.
9. When `change_seed` succeeds, the map hashes by what was its oldest spare seed. When it fails, nothing changes.
10. A discarded seed never becomes the map's seed, and discarding changes nothing but the spares.
11. The health report accounts for every remedy, in at most 64 lines of history besides its totals and the failed reseeds. It never gives away a seed or a key.
12. No keys, however they hash, make a call panic or hang, until the map runs out of room.
13. Unless they know the seed, nobody can make keys with different hashes share a bucket more often than chance would.

## Other rules
- A lower reservation only gives memory back if it makes the table shrink.
- A tree becomes a flat bucket again as soon as it's down to 8 entries. That isn't a remedy, so the report doesn't list it.
- Adding a seed to a crowded map doesn't make it reseed. Only a new key does, and each key sets off at most one remedy, so after one that fills the table the seed is still spare.
- A seed that fails to help stays in use, since the one before it may have leaked.
- The diagnosis goes by the spares that there are now, so discarding them turns `unlucky_seed` into `undetermined`.
- The map mixes its seed into every hash, so a function that ignores its seed is only weak where it gives keys the very same hash.
- Keys are listed in the order they were added, except that a removal moves the last one into the gap.
- A line of the history gives the counts just before its remedy. The report only has a line on the reserved room while that's more than 0.
- A line on trees stays where the first of its trees put it, and has the counts at the latest.
- Failed reseeds keep their places among the history's other lines. In its totals, growths include those for a reservation, and a line on trees adds as many as it counted.
