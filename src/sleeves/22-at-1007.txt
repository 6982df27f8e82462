0:00.0  Walk, 9 blocks
0:04.5  "Four Walls and Your Absence", for Madame Zoraida
0:20.5  Directions, 1 voice
0:21.5  Walk, 4 blocks
0:23.5  "Moon, Mind Your Business", for Don Abundio
0:39.5  Directions, 2 voices
0:41.5  Walk, 3 blocks
0:43.0  "The Well", for Don Fulgencio
0:59.0  Directions, 3 voices
1:02.0  Walk, 3 blocks
1:03.5  Jam in After-You Alley
1:05.5  Midnight
1:11.5  Walk, 5 blocks
1:14.0  "The Ungrateful Dove", for Don Melitón
1:30.0  Directions, 4 voices
1:34.0  Walk, 5 blocks
1:36.5  "Lie to Me Slower", for Regidor Zamudio
1:52.5  Directions, 5 voices
1:57.5  Walk, 4 blocks
1:59.5  Jam in Stuck Bishop Alley
2:01.5  Walk, 1 block
2:02.0  "Bury Me Near the Bus Stop", for Maestra Imelda
2:18.0  Directions, 6 voices
2:24.0  Jam in Wardrobe Lane
2:26.0  Walk, 4 blocks
2:28.0  "Little Green Lime", for Licenciado Bravo
2:44.0  Directions, 7 voices
2:51.0  Walk, 6 blocks
2:54.0  "Ashes of Tuesday", for Don Nicanor
3:10.0  Directions, 8 voices
3:18.0  Jam in After-You Alley
3:20.0  Walk, 3 blocks
3:21.5  Jam in After-You Alley
3:23.5  Walk, 5 blocks
3:26.0  "The Swallow's Forwarding Address", for Don Melitón
3:42.0  Directions, 9 voices
3:51.0  Walk, 2 blocks
3:52.0  Jam in One Donkey Lane
3:54.0  Walk, 3 blocks
3:55.5  "The Long Way Round", for Maricela
4:27.5  End
