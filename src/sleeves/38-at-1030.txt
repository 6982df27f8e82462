0:00.0  Walk, 4 blocks
0:02.0  "The Swallow's Forwarding Address", for Güero Lalo
0:18.0  Directions, 1 voice
0:19.0  Walk, 11 blocks
0:24.5  "Lie to Me Slower", for Doña Eufrosina
0:40.5  Directions, 2 voices
0:42.5  Walk, 7 blocks
0:46.0  Midnight
0:52.0  Walk, 3 blocks
0:53.5  "The Well", for Señor Ibarra
1:09.5  Directions, 3 voices
1:12.5  Walk, 8 blocks
1:16.5  "Your Mother Was Right", for Sergeant Ponce
1:32.5  Directions, 4 voices
1:36.5  Walk, 3 blocks
1:38.0  Jam in the Needle's Eye
1:40.0  Walk, 7 blocks
1:43.5  "Moon, Mind Your Business", for Don Abundio
1:59.5  Directions, 5 voices
2:04.5  Walk, 2 blocks
2:05.5  Jam in the Needle's Eye
2:07.5  Walk, 1 block
2:08.0  Jam in the Needle's Eye
2:10.0  Walk, 4 blocks
2:12.0  "The Ungrateful Dove", for Doña Fortunata
2:28.0  Directions, 6 voices
2:34.0  Walk, 1 block
2:34.5  Jam in the Alley of the Held Breath
2:36.5  Walk, 2 blocks
2:37.5  Jam in Stuck Bishop Alley
2:39.5  Walk, 11 blocks
2:45.0  "Rain on the Other Roof", for Don Evaristo
3:01.0  Directions, 7 voices
3:08.0  Walk, 2 blocks
3:09.0  Jam in Wardrobe Lane
3:11.0  Walk, 4 blocks
3:13.0  "What the Water Left", for Azucena
3:45.0  End
