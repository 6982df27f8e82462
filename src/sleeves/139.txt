0:00.0  Walk, 7 blocks
0:03.5  "Little Green Lime", for Licenciado Bravo
0:19.5  Directions, 1 voice
0:20.5  Walk, 13 blocks
0:27.0  "Ashes of Tuesday", for Maestra Imelda
0:43.0  Directions, 2 voices
0:45.0  Walk, 6 blocks
0:48.0  "Bury Me Near the Bus Stop", for Doña Fortunata
1:04.0  Midnight
1:10.0  Directions, 3 voices
1:13.0  Jam in One Donkey Lane
1:15.0  Walk, 8 blocks
1:19.0  "Sleep, Then", for Ingeniera Robles
1:35.0  Directions, 4 voices
1:39.0  Jam in Elbow Alley
1:41.0  Walk, 4 blocks
1:43.0  Jam in Stuck Bishop Alley
1:45.0  Walk, 1 block
1:45.5  Jam in Stuck Bishop Alley
1:47.5  Walk, 3 blocks
1:49.0  "The Horse Knows the Way", for Doña Chayo
2:05.0  Directions, 5 voices
2:10.0  Walk, 4 blocks
2:12.0  "Open, If Only an Inch", for Tía Socorro
2:28.0  Directions, 6 voices
2:34.0  Walk, 4 blocks
2:36.0  Jam in Elbow Alley
2:38.0  Walk, 4 blocks
2:40.0  Jam in Stuck Bishop Alley
2:42.0  Walk, 3 blocks
2:43.5  Jam in the Corset
2:45.5  Walk, 1 block
2:46.0  "No Other Window", for Azucena
3:18.0  End
