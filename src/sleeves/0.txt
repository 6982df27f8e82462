0:00.0  Walk, 2 blocks
0:01.0  "Half a Tortilla", for Don Nicanor
0:17.0  Directions, 1 voice
0:18.0  Walk, 5 blocks
0:20.5  "Your Mother Was Right", for Doña Chonita
0:36.5  Directions, 2 voices
0:38.5  Walk, 7 blocks
0:42.0  "Open, If Only an Inch", for Doña Fortunata
0:58.0  Directions, 3 voices
1:01.0  Walk, 10 blocks
1:06.0  Midnight
1:12.0  "Rain on the Other Roof", for Don Evaristo
1:28.0  Directions, 4 voices
1:32.0  Walk, 6 blocks
1:35.0  "The Horse Knows the Way", for Maestra Imelda
1:51.0  Directions, 5 voices
1:56.0  Walk, 6 blocks
1:59.0  "I Am Perfectly Well", for Señor Baltasar
2:15.0  Directions, 6 voices
2:21.0  Walk, 4 blocks
2:23.0  Jam in Stuck Bishop Alley
2:25.0  Walk, 1 block
2:25.5  Jam in Stuck Bishop Alley
2:27.5  Walk, 1 block
2:28.0  "Sleep, Then", for Regidor Zamudio
2:44.0  Directions, 7 voices
2:51.0  Walk, 2 blocks
2:52.0  Jam in the Corset
2:54.0  Walk, 4 blocks
2:56.0  "Ashes of Tuesday", for Doctora Quiroga
3:12.0  Directions, 8 voices
3:20.0  Walk, 4 blocks
3:22.0  Jam in the Corset
3:24.0  Walk, 4 blocks
3:26.0  "Moon, Mind Your Business", for Doña Fortunata
3:42.0  Directions, 9 voices
3:51.0  Walk, 9 blocks
3:55.5  "The Long Way Round", for Graciela
4:27.5  End
