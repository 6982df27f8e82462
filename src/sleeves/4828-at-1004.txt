0:00.0  Walk, 5 blocks
0:02.5  "Sleep, Then", for Güero Lalo
0:18.5  Directions, 1 voice
0:19.5  Walk, 5 blocks
0:22.0  "Your Mother Was Right", for Don Melitón
0:38.0  Directions, 2 voices
0:40.0  Walk, 10 blocks
0:45.0  "I Am Perfectly Well", for Don Tiburcio
1:01.0  Directions, 3 voices
1:04.0  Walk, 2 blocks
1:05.0  Midnight
1:11.0  Walk, 5 blocks
1:13.5  "The Swallow's Forwarding Address", for Ingeniera Robles
1:29.5  Directions, 4 voices
1:33.5  Walk, 8 blocks
1:37.5  "Ashes of Tuesday", for Regidor Zamudio
1:53.5  Directions, 5 voices
1:58.5  Walk, 8 blocks
2:02.5  "Rain on the Other Roof", for Doctora Quiroga
2:18.5  Directions, 6 voices
2:24.5  Walk, 9 blocks
2:29.0  Jam in the Corset
2:31.0  Walk, 1 block
2:31.5  "The Well", for Ingeniera Robles
2:47.5  Directions, 6 voices
2:53.5  Jam in the Corset
2:55.5  Walk, 3 blocks
2:57.0  Jam in the Needle's Eye
2:59.0  Walk, 1 block
2:59.5  Jam in the Needle's Eye
3:01.5  Walk, 4 blocks
3:03.5  "Little Green Lime", for Señor Ibarra
3:19.5  Directions, 7 voices
3:26.5  Walk, 1 block
3:27.0  Jam in One Donkey Lane
3:29.0  Walk, 6 blocks
3:32.0  Jam in the Corset
3:34.0  Walk, 1 block
3:34.5  "Half a Tortilla", for Ingeniera Robles
3:50.5  Directions, 8 voices
3:58.5  Jam in the Corset
4:00.5  Walk, 5 blocks
4:03.0  Jam in the Alley of the Held Breath
4:05.0  Walk, 1 block
4:05.5  "Before the Roosters", for Leandro
4:37.5  End
