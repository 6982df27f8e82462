0:00.0  Walk, 4 blocks
0:02.0  "Lie to Me Slower", for Doña Chayo
0:18.0  Directions, 1 voice
0:19.0  Walk, 7 blocks
0:22.5  "Open, If Only an Inch", for Doña Petra
0:38.5  Directions, 2 voices
0:40.5  Walk, 6 blocks
0:43.5  "The Swallow's Forwarding Address", for Tía Socorro
0:59.5  Directions, 3 voices
1:02.5  Walk, 4 blocks
1:04.5  Jam in the Needle's Eye
1:06.5  Midnight
1:12.5  Walk, 1 block
1:13.0  "Little Green Lime", for Doctora Quiroga
1:29.0  Directions, 4 voices
1:33.0  Jam in the Needle's Eye
1:35.0  Walk, 3 blocks
1:36.5  Jam in the Alley of the Kiss
1:38.5  Walk, 2 blocks
1:39.5  "The Horse Knows the Way", for Don Evaristo
1:55.5  Directions, 5 voices
2:00.5  Walk, 1 block
2:01.0  Jam in the Alley of the Kiss
2:03.0  Walk, 3 blocks
2:04.5  Jam in the Alley of the Kiss
2:06.5  Walk, 3 blocks
2:08.0  "Bury Me Near the Bus Stop", for Doña Fortunata
2:24.0  Directions, 6 voices
2:30.0  Jam in After-You Alley
2:32.0  Walk, 6 blocks
2:35.0  Jam in Elbow Alley
2:37.0  Walk, 2 blocks
2:38.0  "Half a Tortilla", for Güero Lalo
2:54.0  Directions, 7 voices
3:01.0  Walk, 1 block
3:01.5  Jam in Elbow Alley
3:03.5  Walk, 6 blocks
3:06.5  Jam in After-You Alley
3:08.5  Walk, 1 block
3:09.0  "Your Mother Was Right", for Doña Fortunata
3:25.0  Directions, 8 voices
3:33.0  Walk, 5 blocks
3:35.5  "Before the Roosters", for Valentín
4:07.5  End
