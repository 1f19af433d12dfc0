# Notes

## Open questions
None.

## Rules that must always hold
1. I get back what I last stored under a key, until I remove it. Storing or removing one key never changes another.
2. No remedy loses, repeats or changes an entry.
3. A lookup takes a logarithmic number of comparisons, even when every key has the same hash.
4. Collisions alone never make a sparsely filled table grow. That's any table with at most 2 entries for each bucket.
5. Reseeding stops once it has failed to help the set number of times, counted over the map's whole life. That includes the reseeds that the caller asks for.
6. The health report accounts for every remedy, and never gives away a seed or a key.
7. A bucket of more than 64 entries is never put down to chance.
8. A reseed that leaves a bucket of more than 32 entries counts as a failure.
9. No keys, however they hash, make a call panic or hang, until the map runs out of room.
10. Unless they know the seed, nobody can make keys with different hashes share a bucket more often than chance would.
11. However large it once was, a table has at most 4 buckets for each entry, unless it's at its floor. It's never below its floor.
12. Shrinking and reserving never lose, repeat or change an entry, and never win back a failed reseed.
13. The history never has more than 64 lines besides its totals and the failed reseeds, and together they account for every remedy.
14. Changing the seed never loses, repeats or changes an entry, and leaves the keys in their order.
15. When `change_seed` succeeds, the map hashes by what was its oldest spare seed. When it fails, nothing changes.
16. A discarded seed never becomes the map's seed, and discarding changes nothing but the spares.
17. A change of seed that I ask for never counts as a failure if it leaves at most 16 + size / 16 entries crowded and no bucket above 32.

## Other rules
- A new map has reserved 0, so its table starts at a floor of 4 buckets.
- A lower reservation only gives memory back if it makes the table shrink.
- A tree becomes a flat bucket again as soon as it's down to 8 entries. That isn't a remedy, so the report doesn't list it.
- Only a new key sets off a remedy for crowding, and at most one. So a seed that's added to a crowded map is used at the next new key, even if the table is resized first.
- Spare seeds are used oldest first. A seed that fails to help stays in use, since the one before it may have leaked.
- The diagnosis goes by the spares that there are now, so discarding them turns `unlucky_seed` into `undetermined`. Discarding isn't a remedy, so the report doesn't list it.
- The map mixes its seed into every hash, so a function that ignores its seed is only weak where it gives keys the very same hash.
- Keys are listed in the order they were added, except that a removal moves the last one into the gap.
- The report has a line for each shrink, and for each reservation that grows the table, with the counts just before the rebuild. While more than 0 is reserved, it says how much.
- Trees that a growth, a shrink or a reseed leaves are reported as part of it. Between two of those, all the trees that have one cause share a line of the report, which stays where the first of them put it.
- Failed reseeds keep their places among the history's other lines. In its totals, growths include those for a reservation, and a line on trees adds as many as it counted.
