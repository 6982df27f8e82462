0:00.0  Walk, 4 blocks
0:02.0  "Bury Me Near the Bus Stop", for Doctora Quiroga
0:18.0  Directions, 1 voice
0:19.0  Walk, 7 blocks
0:22.5  "The Swallow's Forwarding Address", for Tía Socorro
0:38.5  Directions, 2 voices
0:40.5  Walk, 1 block
0:41.0  Jam in the Alley of the Kiss
0:43.0  Walk, 8 blocks
0:47.0  Jam in After-You Alley
0:49.0  Walk, 1 block
0:49.5  "Ashes of Tuesday", for Don Abundio
1:05.5  Midnight
1:11.5  Directions, 3 voices
1:14.5  Jam in After-You Alley
1:16.5  Walk, 9 blocks
1:21.0  "Lie to Me Slower", for Don Aurelio
1:37.0  Directions, 4 voices
1:41.0  Jam in After-You Alley
1:43.0  Walk, 7 blocks
1:46.5  "I Am Perfectly Well", for Don Melitón
2:02.5  Directions, 5 voices
2:07.5  Walk, 1 block
2:08.0  Jam in After-You Alley
2:10.0  Walk, 9 blocks
2:14.5  "The Horse Knows the Way", for Don Evaristo
2:30.5  Directions, 6 voices
2:36.5  Walk, 1 block
2:37.0  Jam in Pardon-Me Passage
2:39.0  Walk, 5 blocks
2:41.5  "Your Mother Was Right", for Sergeant Ponce
2:57.5  Directions, 7 voices
3:04.5  Walk, 6 blocks
3:07.5  "The Ungrateful Dove", for Don Evaristo
3:23.5  Directions, 7 voices
3:30.5  Walk, 1 block
3:31.0  Jam in Pardon-Me Passage
3:33.0  Walk, 5 blocks
3:35.5  "No Other Window", for Graciela
4:07.5  End
