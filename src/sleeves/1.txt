0:00.0  Walk, 3 blocks
0:01.5  "The Ungrateful Dove", for Doña Chonita
0:17.5  Directions, 1 voice
0:18.5  Walk, 5 blocks
0:21.0  "Open, If Only an Inch", for Captain Ulloa
0:37.0  Directions, 2 voices
0:39.0  Walk, 6 blocks
0:42.0  "Moon, Mind Your Business", for Señor Cifuentes
0:58.0  Directions, 3 voices
1:01.0  Walk, 3 blocks
1:02.5  "The Horse Knows the Way", for Güero Lalo
1:18.5  Midnight
1:24.5  Directions, 4 voices
1:28.5  Walk, 5 blocks
1:31.0  "The Swallow's Forwarding Address", for Señor Ibarra
1:47.0  Directions, 5 voices
1:52.0  Walk, 8 blocks
1:56.0  "Ashes of Tuesday", for Doctora Quiroga
2:12.0  Directions, 6 voices
2:18.0  Jam in Stuck Bishop Alley
2:20.0  Walk, 6 blocks
2:23.0  "Lie to Me Slower", for Señora Montaño
2:39.0  Directions, 7 voices
2:46.0  Walk, 5 blocks
2:48.5  "Bury Me Near the Bus Stop", for Doña Chayo
3:04.5  Directions, 8 voices
3:12.5  Walk, 6 blocks
3:15.5  "Little Green Lime", for Don Evaristo
3:31.5  Directions, 9 voices
3:40.5  Walk, 6 blocks
3:43.5  "Half a Tortilla", for Licenciado Bravo
3:59.5  Directions, 11 voices
4:10.5  Walk, 3 blocks
4:12.0  Jam in the Needle's Eye
4:14.0  Walk, 1 block
4:14.5  Jam in One Donkey Lane
4:16.5  Walk, 8 blocks
4:20.5  "No Other Window", for Maricela
4:52.5  End
