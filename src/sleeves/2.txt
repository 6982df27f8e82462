0:00.0  Walk, 3 blocks
0:01.5  "Four Walls and Your Absence", for Señora Montaño
0:17.5  Directions, 1 voice
0:18.5  Walk, 5 blocks
0:21.0  "The Horse Knows the Way", for Doña Chonita
0:37.0  Directions, 2 voices
0:39.0  Walk, 7 blocks
0:42.5  "The Ungrateful Dove", for Doña Remedios
0:58.5  Directions, 3 voices
1:01.5  Walk, 2 blocks
1:02.5  Jam in Wardrobe Lane
1:04.5  Walk, 4 blocks
1:06.5  Midnight
1:12.5  Walk, 1 block
1:13.0  "Moon, Mind Your Business", for Sergeant Ponce
1:29.0  Directions, 4 voices
1:33.0  Walk, 6 blocks
1:36.0  "The Well", for Señor Baltasar
1:52.0  Directions, 5 voices
1:57.0  Walk, 4 blocks
1:59.0  Jam in One Donkey Lane
2:01.0  Walk, 1 block
2:01.5  Jam in One Donkey Lane
2:03.5  Walk, 1 block
2:04.0  "Rain on the Other Roof", for Señor Baltasar
2:20.0  Directions, 5 voices
2:25.0  Walk, 6 blocks
2:28.0  "Ashes of Tuesday", for Señor Ibarra
2:44.0  Directions, 6 voices
2:50.0  Walk, 4 blocks
2:52.0  "The Swallow's Forwarding Address", for Don Aurelio
3:08.0  Directions, 7 voices
3:15.0  Walk, 5 blocks
3:17.5  "The Long Way Round", for Maximino
3:49.5  End
