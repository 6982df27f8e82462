0:00.0  Walk, 4 blocks
0:02.0  "Open, If Only an Inch", for Doña Chayo
0:18.0  Midnight
0:24.0  Directions, 1 voice
0:25.0  Walk, 6 blocks
0:28.0  "Bury Me Near the Bus Stop", for Ingeniera Robles
0:44.0  Directions, 2 voices
0:46.0  Walk, 8 blocks
0:50.0  "Sleep, Then", for Señor Baltasar
1:06.0  Directions, 3 voices
1:09.0  Jam in Pardon-Me Passage
1:11.0  Walk, 1 block
1:11.5  Jam in Wardrobe Lane
1:13.5  Walk, 4 blocks
1:15.5  Jam in After-You Alley
1:17.5  Walk, 1 block
1:18.0  "The Ungrateful Dove", for Captain Ulloa
1:34.0  Directions, 4 voices
1:38.0  Jam in After-You Alley
1:40.0  Walk, 3 blocks
1:41.5  Jam in After-You Alley
1:43.5  Walk, 3 blocks
1:45.0  "Four Walls and Your Absence", for Captain Ulloa
2:01.0  Directions, 4 voices
2:05.0  Jam in After-You Alley
2:07.0  Walk, 4 blocks
2:09.0  Jam in Wardrobe Lane
2:11.0  Walk, 1 block
2:11.5  Jam in the Needle's Eye
2:13.5  Walk, 1 block
2:14.0  "The Swallow's Forwarding Address", for Regidor Zamudio
2:30.0  Directions, 5 voices
2:35.0  Jam in the Needle's Eye
2:37.0  Walk, 1 block
2:37.5  Jam in Wardrobe Lane
2:39.5  Walk, 1 block
2:40.0  Jam in Wardrobe Lane
2:42.0  Walk, 1 block
2:42.5  Jam in the Needle's Eye
2:44.5  Walk, 2 blocks
2:45.5  Jam in Stuck Bishop Alley
2:47.5  Walk, 1 block
2:48.0  "Before the Roosters", for Itzel
3:20.0  End
