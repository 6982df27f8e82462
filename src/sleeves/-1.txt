0:00.0  Walk, 5 blocks
0:02.5  "Lie to Me Slower", for Don Aurelio
0:18.5  Directions, 1 voice
0:19.5  Walk, 10 blocks
0:24.5  "I Am Perfectly Well", for Doña Remedios
0:40.5  Directions, 2 voices
0:42.5  Walk, 5 blocks
0:45.0  "Open, If Only an Inch", for Licenciado Bravo
1:01.0  Directions, 3 voices
1:04.0  Walk, 1 block
1:04.5  Jam in Stuck Bishop Alley
1:06.5  Midnight
1:12.5  Walk, 7 blocks
1:16.0  "Your Mother Was Right", for Ingeniera Robles
1:32.0  Directions, 4 voices
1:36.0  Walk, 1 block
1:36.5  Jam in After-You Alley
1:38.5  Walk, 5 blocks
1:41.0  "The Well", for Don Tiburcio
1:57.0  Directions, 5 voices
2:02.0  Walk, 4 blocks
2:04.0  Jam in After-You Alley
2:06.0  Walk, 1 block
2:06.5  "Four Walls and Your Absence", for Señor Cifuentes
2:22.5  Directions, 6 voices
2:28.5  Jam in After-You Alley
2:30.5  Walk, 5 blocks
2:33.0  "The Swallow's Forwarding Address", for Señorita Pilar
2:49.0  Directions, 7 voices
2:56.0  Walk, 9 blocks
3:00.5  Jam in After-You Alley
3:02.5  Walk, 3 blocks
3:04.0  "Little Green Lime", for Don Melitón
3:20.0  Directions, 8 voices
3:28.0  Walk, 8 blocks
3:32.0  "Half a Tortilla", for Doña Herminia
3:48.0  Directions, 10 voices
3:58.0  Walk, 4 blocks
4:00.0  Jam in the Corset
4:02.0  Walk, 2 blocks
4:03.0  "Before the Roosters", for Graciela
4:35.0  End
