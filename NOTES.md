# Notes

## Rules that must always hold
1. The song reaches the right ears by dawn. The client's song is heard once, and last, at the right
   balcony.
2. Every wrong turn follows from the town's map and from a habit that I've already been told about,
   so I can work out the next balcony before the band gets there.
3. Everyone who is wrongly serenaded weeps, gives directions, comes down, and then amends every
   later set, always in the same way.
4. Anyone who joins stays accounted for: nobody vanishes, and nobody is counted twice.
5. The band walks along real streets, a block at a time, and never leaves town.
6. The same seed and start give the same chronicle, map, sleeve and recording, byte for byte, and
   no `--start` is the same as `--start 10:00`. A later start never changes a seed's town, or who
   lives where.
7. Whatever the chronicle or the map says happened, did happen: each figure, and each remark. What's
   said of a serenade and can be heard is true of its track, whoever says it and wherever in the
   scene. The narrator's opinions aren't facts. Finding a landmark "without difficulty", and a
   neighbor's having "helped" to lead the band back, are opinions.
8. The recording, the sleeve and the chronicle tell the same night. Every song, voice, block and jam
   is heard once and in order, each track starts at the very sample that the sleeve says, and the
   file stops at `End`.
9. The band is in tune, and is louder than the feet. Nothing clips or clicks.
10. Code 0 means that everything I asked for was written, and no part replaced another. A part is
    refused only if it would replace an earlier one, and the map and the recording go by the same
    rule. The file then keeps the earlier part, the message names the option, and the code is 2.
    - Naming a file asks for it to be replaced, even by a stream that's redirected to it. So
      `--map /dev/stdout > f` and `--record /dev/stdout > f`, with no `--out`, are refused. If the
      stream is standard error, the message may be lost.
    - Two hard links may each be given a part, since saving to the first makes it a file of its own.
      But a hard link to a file that a part was redirected to counts as naming it.
    - A named pipe stays open until the last of its parts is written, so one reader gets them all.
    - The first failure ends the run, and so may a pipe that closes early.

## Other rules
### The night
- Whenever the band sets out, midnight is at twelve and dawn is at six. A wrong serenade takes 22
  minutes, each helper's turn 2, a block 2, a jam 7 more, and the client's song 5.
- A seed skips towns whose night, begun at ten, would end before three, or would go back to a balcony
  more than once. It also fixes that night's kind of ending: the guitarrón player steps in on about
  half of them. A later start is played out afresh in the same town, and is held to none of this. If
  it's spared some jams, it may even have time for a balcony more.
- The first wrong balcony is always at the north end of the right avenue, by the leader's habit.
- The band walks to a landmark east or west first, and then north or south. At the edge of town it
  turns about and walks the blocks that are left. A negative number of blocks is walked backward,
  and a turn is taken from whichever way the band is facing.
- Neighbors give directions from their nearest landmark, except that those who go by the old bakery
  always start there. Asked again, they go the other way round the block, so a third visit
  hears the first one's directions. Nobody amends their own directions.
- A habit can find nothing to change: swapping two equal numbers, or going by the old bakery when the
  landmark is the church or the cantina. So a resident now and then gives the right directions.
- A neighbor who is already in the procession goes back upstairs to be serenaded.
- People who were only woken by a jam amend nothing, and so have no voice in the recording.
- Only the midnight bells and the client's song wake the sweetheart. Jams don't. If midnight strikes
  between corners, the distance to the sweetheart is taken from the corner ahead, or in a jam from
  the corner behind.
- Head counts include the five musicians and each household, but no animals.

### The chronicle and the map
- When the guitarrón player speaks up, his reason is that, left to the helpers, the song wouldn't be
  over by dawn. Such a night's ending may give the time that was left, but never talks as if there
  had been no danger.
- If midnight strikes on the way to the first balcony, or on reaching it, the napkin's chapter tells it.
- Only a song with one bass note and three beats to the bar is called a waltz. A corrido or a son
  isn't.
- On the map, a balcony that's visited again has each earlier walk's color as a ring around it.

### The recording and the sleeve
- The bells follow the serenade (all 22 minutes of it), directions, block or jam during which
  midnight strikes, or which ends just then. A jam is heard before its alley's block.
- A block is one stride. Its slippers are those of everyone who was in the street when it began. On
  the sleeve, blocks in a row share a line, and a walk of no blocks has none.
- Every title has its own tune, and each habit its own phrase, the same on every night. A tune has
  its own key too, and is moved to G when the chronicle says so.
- A serenade's two verses are its two lines. Its words aren't sung on the track, and its length in
  the chronicle, such as Doña Chayo's "three minutes", goes by the town's clock.

### The command line
- An option that's given twice takes its last value, and the earlier one isn't checked.
- `--out`, `--map` and `--record` replace files that were there before the run.
