0:00.0  Walk, 2 blocks
0:01.0  "Your Mother Was Right", for Don Fulgencio
0:17.0  Directions, 1 voice
0:18.0  Walk, 4 blocks
0:20.0  "Four Walls and Your Absence", for Don Abundio
0:36.0  Directions, 2 voices
0:38.0  Walk, 3 blocks
0:39.5  "The Well", for Doña Eufrosina
0:55.5  Directions, 3 voices
0:58.5  Midnight
1:04.5  Walk, 3 blocks
1:06.0  "I Am Perfectly Well", for Doña Fortunata
1:22.0  Directions, 4 voices
1:26.0  Walk, 4 blocks
1:28.0  "Rain on the Other Roof", for Don Aurelio
1:44.0  Directions, 5 voices
1:49.0  Walk, 5 blocks
1:51.5  "Ashes of Tuesday", for Don Evaristo
2:07.5  Directions, 6 voices
2:13.5  Walk, 4 blocks
2:15.5  "Lie to Me Slower", for Doña Chayo
2:31.5  Directions, 7 voices
2:38.5  Walk, 3 blocks
2:40.0  "Moon, Mind Your Business", for Don Fulgencio
2:56.0  Directions, 7 voices
3:03.0  Walk, 7 blocks
3:06.5  "Bury Me Near the Bus Stop", for Sergeant Ponce
3:22.5  Directions, 8 voices
3:30.5  Walk, 3 blocks
3:32.0  "What the Water Left", for Maricela
4:04.0  End
