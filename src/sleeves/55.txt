0:00.0  Walk, 5 blocks
0:02.5  "The Well", for Captain Ulloa
0:18.5  Directions, 1 voice
0:19.5  Walk, 9 blocks
0:24.0  "Lie to Me Slower", for Sergeant Ponce
0:40.0  Directions, 2 voices
0:42.0  Walk, 6 blocks
0:45.0  "Four Walls and Your Absence", for Doña Chonita
1:01.0  Directions, 3 voices
1:04.0  Walk, 3 blocks
1:05.5  Jam in After-You Alley
1:07.5  Midnight
1:13.5  Walk, 3 blocks
1:15.0  Jam in After-You Alley
1:17.0  Walk, 1 block
1:17.5  "The Swallow's Forwarding Address", for Señorita Pilar
1:33.5  Directions, 4 voices
1:37.5  Walk, 6 blocks
1:40.5  "Ashes of Tuesday", for Doña Petra
1:56.5  Directions, 5 voices
2:01.5  Walk, 6 blocks
2:04.5  "I Am Perfectly Well", for Doña Eufrosina
2:20.5  Directions, 6 voices
2:26.5  Walk, 6 blocks
2:29.5  "Half a Tortilla", for Señorita Pilar
2:45.5  Directions, 6 voices
2:51.5  Walk, 6 blocks
2:54.5  "Your Mother Was Right", for Don Melitón
3:10.5  Directions, 7 voices
3:17.5  Jam in One Donkey Lane
3:19.5  Walk, 6 blocks
3:22.5  "Little Green Lime", for Señora Montaño
3:38.5  Directions, 8 voices
3:46.5  Walk, 7 blocks
3:50.0  "Open, If Only an Inch", for Doña Fortunata
4:06.0  Directions, 9 voices
4:15.0  Walk, 2 blocks
4:16.0  "The Long Way Round", for Graciela
4:48.0  End
