ONE MORE WRONG BALCONY
============================================================================

Being a true account of night no. 1173 in Santa Úrsula de Casi Llegar, set
down by the guitarrón player of Mariachi Brújula de Oro, since nobody else
was taking notes.


THE NAPKIN
11:58, at the cantina
----------------------------------------------------------------------------

I want it understood that we played beautifully. Whatever else is said about
that night, and I know that things are said, there has never been a
complaint about the music.

The band is Don Refugio, who leads, on first violin; young Beto on second;
Chema on trumpet; La Nena on vihuela; and myself. I play the guitarrón,
which is the size of a calf, and I am not consulted. Chema also owns a spare
trumpet. It has never been needed. He asked me to hold it for a moment nine
years ago.

We were engaged by Marisol, the stationmaster's daughter, to sing "Before
the Roosters" before dawn to one Azucena. Our client could not come along,
having fainted twice merely in placing the order. From a description lasting
most of an hour I retained that Azucena has green paint on one elbow, and
that she sleeps through everything on earth but the midnight bells and her
own song. That song we would therefore save until we were sure of the house.

The address was written on a napkin. Our client then thought of something
else to say about love, and wept on it. What remained was this:

      Avenida Paciencia, at the corner of ~~~~~~~~

Here is the town. There is a balcony on every corner. I have marked the
right one, which gives you an advantage that we did not enjoy.

        Progreso    Soledad    Reforma    Olvido    Paciencia  Desengaño
 Limones    o----------o----------o----------o----------o----------o
            |          |          |          |          |          |
            |          |          |          |          |          |
 Nogales    o----------o---------[+].........o----------o----------o
            |          |          |          |          |          |
            |          |          |          |          |          |
 Faroles    o..........o----------o..........o---------[*]---------o
            |          :          :          |          |          |
            |          :          :          |          |          |
 Jazmines  [B].........o----------o---------[C]---------o----------o
            |          |          |          |          |          |
            |          |          |          |          |          |
 Geranios  [D]---------o----------o----------o----------o..........o

  [C] the cantina   [+] the church   [*] the right balcony
  [B] the bakery    [D] the dentist's, where the bakery used to be
  Dotted blocks are alleys. North is up, toward the cemetery.

You should know three things. First, everybody here knows perfectly well
where everybody lives, and it is only in the telling that it goes wrong.
Second, the streets run out: at the cemetery to the north, the railway to
the east, the river to the south and the agave fields to the west. A
professional does not drop beats, so when we meet the edge of town with
blocks still owing, we turn about and walk them. Third, the alleys will pass
eleven people. They will not pass twelve.

As for the napkin, Don Refugio has one rule for a smudged part, and in forty
years he has never departed from it. He studied the blot, folded it into his
breast pocket, and raised his bow. "Avenida Paciencia," he said. "From the
top."

We took four blocks to get there, five musicians in silver buttons, with the
whole night before us.

The church struck midnight while we were at Paciencia and Jazmines. A door
opened somewhere close by, and a person with green paint on one elbow came
to see what the music was, and asked if there was anything that needed
carrying. I handed over the spare trumpet without looking round. It was the
best moment of my night so far.


WRONG BALCONY NUMBER ONE
12:06, at Paciencia and Limones
----------------------------------------------------------------------------

We formed our half circle, and Don Refugio shot his cuffs. The last chord
hung in the street so long that we could have walked off and left it.

      "Bury Me Near the Bus Stop"
        Lay me down where the six-fifteen passes, my friends,
        for she sometimes gets off with her shopping.

The lamp was lifted, and shone on the wet face of Señor Baltasar, the
typesetter. He said that he had set ten thousand wedding announcements, and
had never until now understood what they were about.

Señor Baltasar composes the weekly paper in lead, in reverse, and finds the
printed copy hard going. When it comes to directions, he says left for right
and right for left. You could set a watch by it.

"But you are nowhere near," he said. "From the church, two blocks east, turn
left, and one block. You can't miss it." A bolt was drawn, and there he
stood in a dressing gown, with his wife, who proofreads him.

I have since paced out what was meant, and I give the accounts as I kept
them all night, in pencil, on the back of the guitarrón. A dot means that
nothing was touched.

                    from       go  way    turn   go
  What was meant    church     2   east   right  1
  Señor Baltasar    .          .   .      left   .   swaps left and right
  What we did       church     2   east   left   1

The company stood at eight. Morale was, regrettably, high. It was three
blocks to the church. From there we faced east and walked two blocks. We
turned left and walked one block.

The person with the spare trumpet asked me what this Azucena was like. I
said, on the evidence, a great deal of trouble.


WRONG BALCONY NUMBER TWO
12:40, at Paciencia and Limones
----------------------------------------------------------------------------

I knew the geraniums. We had been here at 12:06, and Señor Baltasar, who had
helped to lead us back, went upstairs without being asked. Don Refugio does
not repeat a song in one night, nor acknowledge a balcony twice. Chema
pointed the bell at the stars, and they had nothing to add.

      "The Well"
        I let down my heart on a very long rope,
        and I'm listening still for the splash.

Señor Baltasar wept again, harder if anything, and said that one catches so
much more the second time. Having had a good walk to think it over, he was
also ready with fresh directions. As before, he says left for right and
right for left.

"Write this down," he said. "From the church, one block south, turn right,
and two blocks. Not on the napkin." He then rejoined us, having taken the
opportunity to change slippers.

                    from       go  way    turn   go
  What was meant    church     1   south  left   2
  Señor Baltasar    .          .   .      right  .   swaps left and right
  What we did       church     1   south  right  2

We marched, eight strong, the band in front and perfectly in line. We found
the church without difficulty, three blocks off. From there we faced south
and walked one block. We turned right and walked two blocks.


WRONG BALCONY NUMBER THREE
1:14, at Progreso and Faroles
----------------------------------------------------------------------------

La Nena looked up at it, and then at me, and tuned without a word. It was
flawless. I mention this only because it was the one thing that was.

      "Four Walls and Your Absence"
        I have set two cups on the table again,
        and I drink from them both, to be fair.

The person crying into the flowerpots proved to be Güero Lalo, the taxi
driver. He was so overcome that he reached back into the bedroom and turned
off the meter.

Güero Lalo is paid by the block, and it no longer takes any conscious
effort. In consequence he adds one block after the turn.

"I pass it every day," he said. "From the bakery, four blocks east, turn
left, and two blocks. If you see a dog, ignore it." Then he thought it safer
to show us, and came down in slippers with a fare from Tuesday.

We had picked up our feet to go when a throat was cleared. "You have it the
wrong way round," said Señor Baltasar, and made the left a right.

Güero Lalo took the opportunity to raise with Señor Baltasar the matter of a
pew. La Nena tuned until it was over.

                    from       go  way    turn   go
  What was meant    bakery     4   east   left   1
  Güero Lalo        .          .   .      .      2   adds one at the end
  Señor Baltasar    .          .   .      right  .   swaps left and right
  What we did       bakery     4   east   right  2

That made ten, of whom five had shoes on. First, one block to the bakery, in
order to begin. From there we faced east and walked four blocks. We turned
right and walked two blocks, with an about-turn at the river, which came
after one.

At the back I could make out the spare trumpet, and green paint on one
elbow.


WRONG BALCONY NUMBER FOUR
1:52, at Paciencia and Jazmines
----------------------------------------------------------------------------

It had wrought iron, a birdcage with a cloth over it, and excellent
acoustics. La Nena's vihuela ran underneath it all like water under a
bridge.

      "Sleep, Then"
        If you're dreaming of someone, dream on, I can wait,
        and I hope he is kind, and looks like me.

Nobody could have mistaken Señorita Pilar, the telephone operator, for
Azucena, even through so many tears. She said that she had heard a great
many people say such things, but never on her own line.

Señorita Pilar has been connecting callers for 12 to 21 since the exchange
opened. Three marriages have come of it. That is why she gives both numbers
faithfully, each in the other's place.

"I know the house well," she said. "From the cantina, one block north, turn
right, and one block. A child could find it." Sleep being now out of the
question, she joined us, along with two sisters, listening in.

There was a short silence, of the kind that comes before help. "It's a
little farther than that, chief," said Güero Lalo, and let out the last
stretch from one to two.

                    from       go  way    turn   go
  What was meant    cantina    1   north  right  1
  Señorita Pilar    .          .   .      .      .   (no objection)
  Señor Baltasar    .          .   .      left   .   swaps left and right
  Güero Lalo        .          .   .      .      2   adds one at the end
  What we did       cantina    1   north  left   2

Observe that until Señor Baltasar spoke, we were in possession of the
correct directions.

I counted thirteen heads, and we went. The cantina was one block away, and
shut. From there we faced north and walked one block. We turned left and
walked two blocks.

We stuck fast in After-You Alley. The violins played on with short bows.
When we moved again, so did Señor Cifuentes, the tax collector (with a goat,
held against arrears), and Don Casimiro, the sacristan (with two altar
boys).


WRONG BALCONY NUMBER FIVE
2:33, at Soledad and Faroles
----------------------------------------------------------------------------

We tuned, though we did not need to, and straightened our hats, though they
were straight. Beto took the second verse, and for once sounded as if
something had happened to him.

      "Moon, Mind Your Business"
        Moon, you have seen me here seven nights running.
        Moon, have you nowhere to be?

A handkerchief appeared, and then, by stages, Maestra Imelda, the dancing
teacher. She said that it was the first waltz she had ever heard all the way
through without somebody standing on her.

Maestra Imelda teaches facing the class, and has not used her own left since
she was nineteen. The result is that she says left for right and right for
left, just as Señor Baltasar does. Each thinks the other unreliable.

"It is the least I can do," she said. "From the church, one block south,
turn right, and two blocks. After that it's obvious." There followed the
sound, which I now hear in dreams, of slippers on a staircase. She had with
her her pianist.

The floor was thrown open, though nobody had asked for it to be. "One
moment, I'm reconnecting you," said Señorita Pilar, and the one and the
three changed places.

Between Señor Baltasar and Maestra Imelda lies the question of a casserole
dish that came back washed, but not dried. Whatever one says, the other
unsays, and this time it left something correct.

                    from       go  way    turn   go
  What was meant    church     1   south  left   2
  Maestra Imelda    .          .   .      right  .   swaps left and right
  Señor Baltasar    .          .   .      left   .   swaps left and right
  Güero Lalo        .          .   .      .      3   adds one at the end
  Señorita Pilar    .          3   .      .      1   swaps the numbers
  What we did       church     3   south  left   1

For a moment there, just before Güero Lalo, it was perfectly right. I did
not feel a thing.

We set off, nineteen of us. First, two blocks to the church, in order to
begin. From there we faced south and walked three blocks. We turned left and
walked one block.

We jammed in the Alley of the Kiss, where I learned a good deal about the
person behind me. The noise brought down Doña Chonita, the fruit seller
(with two grandchildren, and one extra). The spare trumpet was keeping up
well, and had begun to hum the second violin part.


WRONG BALCONY NUMBER SIX
3:20, at Olvido and Geranios
----------------------------------------------------------------------------

It looked exactly like the balcony of somebody who is loved. They all do.
There is a run for the guitarrón in the ninth bar. I do not wish to boast.

      "Lie to Me Slower"
        I know that it's false that you love me, my own,
        but you say it too fast to enjoy.

The shutters opened on Licenciado Bravo, the lawyer, in tears. He asked that
the record show that he had something in his eye, and then, on reflection,
changed his plea.

Licenciado Bravo has been contesting the bakery's change of address for
thirty-one years, and cannot be seen to recognize it. I know now that he
calls the dentist's the bakery, and takes anyone bound for the bakery to the
dentist's.

"Nothing simpler," he said. "From the bakery, two blocks north, turn right,
and four blocks. I could walk it in my sleep." We thanked him, but he was
already on the stairs, with two witnesses.

They were not bad directions, as they stood, but they were not left
standing. "The other foot, dear," said Maestra Imelda, and made the left a
right.

                    from       go  way    turn   go
  What was meant    dentist's  2   north  right  4
  Licenciado Bravo  bakery     .   .      .      .   goes by the old bakery
  Señor Baltasar    .          .   .      left   .   swaps left and right
  Güero Lalo        .          .   .      .      5   adds one at the end
  Señorita Pilar    .          5   .      .      2   swaps the numbers
  Maestra Imelda    .          .   .      right  .   swaps left and right
  What we did       bakery     5   north  right  2

There were twenty-six of us by now, and somebody had brought coffee. The
bakery was four blocks away, and shut. From there we faced north and walked
five blocks (we reached the cemetery after three, bared our heads, and
turned about). We turned right and walked two blocks, though the agave
fields intervened at once, and we had to take the balance in the other
direction.

We lodged in the Corset, and had to breathe out on Don Refugio's count.


WRONG BALCONY NUMBER SEVEN
4:19, at Reforma and Faroles
----------------------------------------------------------------------------

Nobody was home. Señor Cifuentes, who had been with us since 2:29, remarked
that it was a handsome house, looked again, and asked us to wait. We gave
him time to get upstairs. A serenade is a serenade. Chema's entrance was so
soft that it seemed to have been there already.

      "Half a Tortilla"
        I had little enough, and I tore it in two,
        and I found I had more than before.

Out came Señor Cifuentes, the tax collector, a little short of breath, and
burst into tears. He said that nobody had ever come to his house
voluntarily, and asked if he might have a receipt.

Señor Cifuentes cannot let any sum pass through his hands without
withholding something at the source. It follows that he takes off one block
before the turn. Kindly remember this, as we did not.

"It's a common mistake," he said. "From the church, one block east, turn
right, and one block. There is a flowerpot outside." And down he came again,
with a cushion this time.

Everyone agreed with this entirely, and would only like to go over it.
Nobody said anything that we had not heard before.

Licenciado Bravo bowed coldly to Señor Cifuentes. I asked, and was told
about a rooster that keeps Madrid time, and was sorry that I had.

                    from       go  way    turn   go
  What was meant    church     2   east   right  1
  Señor Cifuentes   .          1   .      .      .   takes one off first
  Señor Baltasar    .          .   .      left   .   swaps left and right
  Güero Lalo        .          .   .      .      2   adds one at the end
  Señorita Pilar    .          2   .      .      1   swaps the numbers
  Maestra Imelda    .          .   .      right  .   swaps left and right
  Licenciado Bravo  .          .   .      .      .   (no objection)
  What we did       church     2   east   right  1

Compare the top line with the bottom. I have checked it many times. Every
single error had met another coming the opposite way.

We proceeded as a body of twenty-six. We found the church without
difficulty, one block off. From there we faced east and walked two blocks.
We turned right and walked one block.

There was a stoppage in the Alley of the Held Breath, where someone turned
round to look for a slipper. We were pulled free by Don Evaristo, the
retired tragedian (with his understudy), and Doña Eufrosina, the oldest
inhabitant (with two impatient heirs), who then wanted to see how it ended.
Whoever had the spare trumpet offered to suggest a route, and was told that
we had plenty of help.


THE RIGHT BALCONY
5:06, at Paciencia and Faroles
----------------------------------------------------------------------------

And so we arrived, by the shortest way from the landmark, like people who
knew what they were doing. Each of our helpers privately takes the credit.
It was a plain little balcony with one geranium. I would not have looked at
it twice.

The balcony was dark, and the shutters stood open on an empty bed.
"Azucena!" called Don Refugio, and there was a silence in which I felt my
whole age.

"Yes?" said the person with the spare trumpet.

I took my first proper look, and there stood somebody with green paint on
one elbow. It was put to the helpers that they must have known. They said
that of course they had, now that they looked, but that we had only ever
asked where she lived. It was put to Azucena that she might have spoken. She
said that she had been thinking all night how lucky that other Azucena must
be.

Don Refugio observed, with no change of expression, that the engagement
specified a balcony. She went upstairs. We gave her time to light the lamp
and be surprised, and then we played the song that we had carried all night
without spilling.

      "Before the Roosters"
        The moon has gone home, and the lamp's burning low,
        and I've worn through the soles of my pride.
        There is one thing on earth I am sure that I know,
        and it's sleeping just inside.

Seven rehearsals had done it no harm. The whole street came in on the
refrain, each in a dependable key of their own, and the errors canceled. We
finished with forty-nine minutes of night to spare.

Azucena wrote an answer for our client, and dropped it down to us. It was
one word, and a good one. Don Refugio asked for it again, on something
waterproof.

In the general emotion Señor Baltasar embraced Güero Lalo, and no more will
be said about a pew. Licenciado Bravo and Señor Cifuentes wish it known that
they merely stood close together.


THE ROLL
After sunup, on the steps of the bakery (the present one)
----------------------------------------------------------------------------

Don Refugio will not dismiss a company without counting it.

  since  who               why      with                              heads
  11:58  The band          paid     our dignity                           5
  12:00  Azucena           bells    the spare trumpet                     1
  12:28  Señor Baltasar    sung to  his wife, who proofreads him          2
   1:36  Güero Lalo        sung to  a fare from Tuesday                   2
   2:14  Señorita Pilar    sung to  two sisters, listening in             3
   2:29  Señor Cifuentes   a jam    a goat, held against arrears          1
   2:29  Don Casimiro      a jam    two altar boys                        3
   2:55  Maestra Imelda    sung to  her pianist                           2
   3:14  Doña Chonita      a jam    two grandchildren, and one extra      4
   3:42  Licenciado Bravo  sung to  two witnesses                         3
   5:00  Don Evaristo      a jam    his understudy                        2
   5:00  Doña Eufrosina    a jam    two impatient heirs                   3
         All present                                                     31

Nobody was lost, apart from in the obvious sense. We had walked forty-eight
blocks to reach the house, which is two from the cantina. Azucena has given
me back the spare trumpet. It was not needed.

We have been asked to play at the wedding. I have requested the address in
ink.

We played beautifully.
