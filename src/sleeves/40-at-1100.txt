0:00.0  Walk, 2 blocks
0:01.0  "Little Green Lime", for Doña Fortunata
0:17.0  Directions, 1 voice
0:18.0  Walk, 5 blocks
0:20.5  "Lie to Me Slower", for Don Casimiro
0:36.5  Directions, 2 voices
0:38.5  Midnight
0:44.5  Walk, 6 blocks
0:47.5  "Your Mother Was Right", for Doña Chonita
1:03.5  Directions, 3 voices
1:06.5  Walk, 5 blocks
1:09.0  "I Am Perfectly Well", for Señor Baltasar
1:25.0  Directions, 4 voices
1:29.0  Walk, 6 blocks
1:32.0  "Four Walls and Your Absence", for Captain Ulloa
1:48.0  Directions, 5 voices
1:53.0  Walk, 4 blocks
1:55.0  "Sleep, Then", for Doña Remedios
2:11.0  Directions, 6 voices
2:17.0  Jam in the Alley of the Kiss
2:19.0  Walk, 1 block
2:19.5  Jam in the Alley of the Kiss
2:21.5  Walk, 4 blocks
2:23.5  "Ashes of Tuesday", for Don Evaristo
2:39.5  Directions, 7 voices
2:46.5  Walk, 4 blocks
2:48.5  "Rain on the Other Roof", for Don Nicanor
3:04.5  Directions, 8 voices
3:12.5  Walk, 4 blocks
3:14.5  Jam in Elbow Alley
3:16.5  Walk, 2 blocks
3:17.5  "No Other Window", for Maricela
3:49.5  End
