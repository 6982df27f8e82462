# Notes

## Open questions
- The brief asks for a text file, and names formats for pictures and sound in case there are any.
  This program makes the text and, on request, a map. It makes no sound. Is a recording wanted?
- The brief says that helpers amend every set of directions. Here a helper is someone who has been
  serenaded. People who were only woken by a jam walk along and amend nothing. Should they?

## Rules that must always hold
1. The song reaches the right ears by dawn.
2. Every wrong turn follows from the town's map and from a habit that I've already been told about,
   so I can work out the next balcony before the band gets there.
3. Everyone who is wrongly serenaded weeps, gives directions, comes down, and then amends every
   later set, always in the same way.
4. Anyone who joins stays accounted for: nobody vanishes, and nobody is counted twice.
5. The band walks along real streets, a block at a time, and never leaves town.
6. The same seed tells the same night.
