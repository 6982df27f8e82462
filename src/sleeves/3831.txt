0:00.0  Walk, 2 blocks
0:01.0  "Your Mother Was Right", for Señor Cifuentes
0:17.0  Directions, 1 voice
0:18.0  Walk, 5 blocks
0:20.5  "Ashes of Tuesday", for Señorita Pilar
0:36.5  Directions, 2 voices
0:38.5  Walk, 4 blocks
0:40.5  "The Well", for Maestra Imelda
0:56.5  Directions, 3 voices
0:59.5  Walk, 4 blocks
1:01.5  "Four Walls and Your Absence", for Tía Socorro
1:17.5  Midnight
1:23.5  Directions, 4 voices
1:27.5  Walk, 4 blocks
1:29.5  "Sleep, Then", for Don Nicanor
1:45.5  Directions, 5 voices
1:50.5  Jam in the Alley of the Kiss
1:52.5  Walk, 8 blocks
1:56.5  "Moon, Mind Your Business", for Doña Remedios
2:12.5  Directions, 6 voices
2:18.5  Walk, 5 blocks
2:21.0  "The Ungrateful Dove", for Doña Chayo
2:37.0  Directions, 7 voices
2:44.0  Walk, 2 blocks
2:45.0  "Rain on the Other Roof", for Señora Montaño
3:01.0  Directions, 8 voices
3:09.0  Walk, 1 block
3:09.5  "Lie to Me Slower", for Doña Herminia
3:25.5  Directions, 9 voices
3:34.5  "The Horse Knows the Way", for Doña Herminia
3:50.5  Directions, 9 voices
3:59.5  Walk, 2 blocks
4:00.5  "Little Green Lime", for Sergeant Ponce
4:16.5  Directions, 11 voices
4:27.5  Walk, 3 blocks
4:29.0  Jam in the Corset
4:31.0  Walk, 2 blocks
4:32.0  "The Long Way Round", for Leandro
5:04.0  End
