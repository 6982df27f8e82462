ONE MORE WRONG BALCONY
============================================================================

Being a true account of night no. 1109 in San Telmo de las Vueltas, set down
by the guitarrón player of Mariachi Brújula de Oro, since nobody else was
taking notes.


THE NAPKIN
11:58, at the cantina
----------------------------------------------------------------------------

Several versions of that night are in circulation. Mine is the one with the
times in it. All of them agree that we played beautifully, and I ask you to
hold on to that.

The band is Don Refugio, who leads, on first violin; young Beto on second;
Chema on trumpet; La Nena on vihuela; and myself. I play the guitarrón,
which is the size of a calf, and I am not consulted. Chema also owns a spare
trumpet. It has never been needed. He asked me to hold it for a moment nine
years ago.

We were engaged by Inocencia, the librarian, to sing "No Other Window"
before dawn to one Rosalinda. Our client was too nervous to stand, and
proposed to wait under the table for news. From a description lasting most
of an hour I retained that Rosalinda has a pencil behind each ear, and that
she sleeps through everything on earth but the midnight bells and her own
song. That song we would therefore save until we were sure of the house.

The address was written on a napkin. We then drank to the success of the
enterprise, and the napkin had most of mine. What remained was this:

      Avenida Olvido, at the corner of ~~~~~~~~

Here is the town. There is a balcony on every corner. I have marked the
right one, which gives you an advantage that we did not enjoy.

        Progreso   Consuelo    Soledad   Concordia  Desengaño   Olvido
 Cántaros   o----------o----------o----------o----------o----------o
            |          |          |          |          |          |
            |          |          |          |          |          |
 Nogales   [C]---------o---------[+]---------o----------o..........o
            :          |          |          |          |          |
            :          |          |          |          |          |
 Gallos     o----------o----------o---------[B].........o----------o
            |          |          |          :          :          |
            |          |          |          :          :          |
 Grillos    o----------o----------o---------[D]---------o----------o
            |          |          |          |          |          :
            |          |          |          |          |          :
 Limones    o..........o----------o----------o----------o---------[*]

  [C] the cantina   [+] the church   [*] the right balcony
  [B] the bakery    [D] the dentist's, where the bakery used to be
  Dotted blocks are alleys. North is up, toward the cemetery.

You should know three things. First, everybody here knows perfectly well
where everybody lives, and it is only in the telling that it goes wrong.
Second, the streets run out: at the cemetery to the north, the railway to
the east, the river to the south and the agave fields to the west. A
professional does not drop beats, so when we meet the edge of town with
blocks still owing, we turn about and walk them. Third, the alleys will pass
eleven people. They will not pass twelve.

As for the napkin, Don Refugio has one rule for a smudged part, and in forty
years he has never departed from it. He studied the blot, folded it into his
breast pocket, and raised his bow. "Avenida Olvido," he said. "From the
top."

We took six blocks to get there, five musicians in silver buttons, with the
whole night before us.

The church struck midnight while we were at Consuelo and Nogales. Seven
blocks away, I am told, somebody woke, listened, was too far off to hear
anything, and turned over. I moved the spare trumpet to my other arm.


WRONG BALCONY NUMBER ONE
12:10, at Olvido and Cántaros
----------------------------------------------------------------------------

There was washing on the rail that should have told us something. We played
it in G, which is a key that forgives everybody.

      "Little Green Lime"
        So small and so bitter, so hard to get at,
        and nothing tastes right without you.

"Rosalinda?" called Don Refugio. "No," wept Doña Herminia, the mule driver,
"but go on." She said that nobody had ever before asked her for anything
nicely, and she blew her nose like a barge.

Doña Herminia has learned that the only way to get a mule to go north is to
insist on south, and she sees no reason to treat people differently. And so,
without fail, she sets off in exactly the opposite direction.

"I pass it every day," she said. "From the church, three blocks north, turn
left, and three blocks. If you see a dog, ignore it." She would not hear of
our going alone, and brought a mule named Prudencia.

I have since paced out what was meant, and I give the accounts as I kept
them all night, in pencil, on the back of the guitarrón. A dot means that
nothing was touched.

                    from       go  way    turn   go
  What was meant    church     3   south  left   3
  Doña Herminia     .          .   north  .      .   goes the opposite way
  What we did       church     3   north  left   3

That made six, of whom five had shoes on. First, four blocks to the church,
in order to begin. From there we faced north and walked three blocks (we
reached the cemetery after one, bared our heads, and turned about). We
turned left and walked three blocks.


WRONG BALCONY NUMBER TWO
12:52, at Olvido and Gallos
----------------------------------------------------------------------------

La Nena looked up at it, and then at me, and tuned without a word. The last
chord hung in the street so long that we could have walked off and left it.

      "Moon, Mind Your Business"
        Moon, you have seen me here seven nights running.
        Moon, have you nowhere to be?

It was not Rosalinda. It was Don Aurelio, the tailor, weeping openly. He
wept through a mouthful of pins, which is dangerous, and afterward we had
him count them.

Don Aurelio has never finished anything without leaving a little at the
bottom to let down later. When it comes to directions, he adds one block
after the turn. You could set a watch by it.

"Love must not be kept waiting," he said. "From the bakery, two blocks
south, turn left, and three blocks. I would stake my life on it." Sleep
being now out of the question, he joined us, along with a customer, still
pinned.

We had picked up our feet to go when a throat was cleared. "That's just what
they want you to think," said Doña Herminia, and south became north.

It emerged that Doña Herminia will not walk next to Don Aurelio, because of
a funeral at which one of them looked too well. We put Beto between them.

                    from       go  way    turn   go
  What was meant    bakery     2   south  left   2
  Don Aurelio       .          .   .      .      3   adds one at the end
  Doña Herminia     .          .   north  .      .   goes the opposite way
  What we did       bakery     2   north  left   3

Eight of us moved out, with a noise like a long sweeping. It was two blocks
to the bakery. From there we faced north and walked two blocks. We turned
left and walked three blocks.


WRONG BALCONY NUMBER THREE
1:30, at Progreso and Cántaros
----------------------------------------------------------------------------

There were geraniums, and a lamp, and every reason for confidence. Beto took
the second verse, and for once sounded as if something had happened to him.

      "The Ungrateful Dove"
        I fed you all winter, my dove, from my hand,
        and you nest on the roof of my cousin.

We had reduced to tears, at some expense of talent, Don Casimiro, the
sacristan. He said that he had been promised something of the kind in the
next life, and had not expected to get it in his nightshirt.

Don Casimiro goes by the church weathercock, whose N was knocked round to
the west by a festival rocket. He does not feel that it is his place to
question it. In consequence he is a quarter turn out: east for north, south
for east, and so on round.

"It's a common mistake," he said. "From the cantina, five blocks south, turn
right, and three blocks. There is a flowerpot outside." We said that there
was no need to come down. He came down, with two altar boys.

There was a short silence, of the kind that comes before help. "You'll grow
into it," said Don Aurelio, and let out the last stretch from three to four.

                    from       go  way    turn   go
  What was meant    cantina    5   east   right  3
  Don Casimiro      .          .   south  .      .   is a quarter turn out
  Doña Herminia     .          .   north  .      .   goes the opposite way
  Don Aurelio       .          .   .      .      4   adds one at the end
  What we did       cantina    5   north  right  4

I counted eleven heads, and we went. We found the cantina without
difficulty, one block off. From there we faced north and walked five blocks,
though the cemetery intervened after one, and we had to take the balance in
the other direction. We turned right and walked four blocks, meeting the
agave fields at once and wheeling about like cavalry.


WRONG BALCONY NUMBER FOUR
2:16, at Desengaño and Limones
----------------------------------------------------------------------------

Jasmine grew up one side of it, and I leaned on the other. Chema pointed the
bell at the stars, and they had nothing to add.

      "Your Mother Was Right"
        She said I was idle, she said I was poor,
        she said I'd be back. Here I am.

The shutters opened on Don Evaristo, the retired tragedian, in tears. He had
wept professionally in eleven states, and was alarmed to find how different
it feels.

Don Evaristo takes all his bearings from the stage, looking out, and regards
the rest of us as the stalls. I know now that he says left for right and
right for left.

"Whoever sent you here is a fool," he said. "From the dentist's, two blocks
east, turn left, and one block. Don't ask anyone else." Then he thought it
safer to show us, and came down in slippers with his understudy.

I put down the guitarrón. I had learned to, at this stage. "That is not the
teaching of the weathercock," said Don Casimiro, and west became north.

Don Evaristo took the opportunity to raise with Don Casimiro the matter of a
remark made at a christening. La Nena tuned until it was over.

                    from       go  way    turn   go
  What was meant    dentist's  2   east   right  1
  Don Evaristo      .          .   .      left   .   swaps left and right
  Doña Herminia     .          .   west   .      .   goes the opposite way
  Don Aurelio       .          .   .      .      2   adds one at the end
  Don Casimiro      .          .   north  .      .   is a quarter turn out
  What we did       dentist's  2   north  left   2

Don Refugio gave the downbeat, and thirteen people stepped off on the same
foot. The dentist's was two blocks away, and shut. From there we faced north
and walked two blocks. We turned left and walked two blocks.

In the Corset we set solid, all thirteen, like a flan. The noise brought
down Don Abundio, the butcher (with his wife and several hopeful dogs), and
Regidor Zamudio, the town's opposition (with both of his voters).


WRONG BALCONY NUMBER FIVE
3:03, at Consuelo and Nogales
----------------------------------------------------------------------------

A cat was sitting on the rail with the air of having expected us. The
violins went up in thirds, like two swallows with one idea.

      "The Horse Knows the Way"
        I swore that I'd never come back to your street,
        but nobody swore in the horse.

Nobody could have mistaken Maestra Imelda, the dancing teacher, for
Rosalinda, even through so many tears. She said that it was the first tune
she had ever heard all the way through without somebody standing on her.

Maestra Imelda teaches facing the class, and has not used her own left since
she was nineteen. Like Don Evaristo, then, she says left for right and right
for left.

"It is the least I can do," she said. "From the cantina, five blocks east,
turn left, and three blocks. After that it's obvious." We thanked her, but
she was already on the stairs, with her pianist.

The floor was thrown open, though nobody had asked for it to be. "One exits
on the other side," said Don Evaristo, and made the left a right.

Don Evaristo happened to undo the damage done by Maestra Imelda. The two
have not agreed on anything since the matter of a pew, and it was good to
see this put to use.

                    from       go  way    turn   go
  What was meant    cantina    5   east   right  3
  Maestra Imelda    .          .   .      left   .   swaps left and right
  Doña Herminia     .          .   west   .      .   goes the opposite way
  Don Aurelio       .          .   .      .      4   adds one at the end
  Don Casimiro      .          .   north  .      .   is a quarter turn out
  Don Evaristo      .          .   .      right  .   swaps left and right
  What we did       cantina    5   north  right  4

We marched, twenty strong, the band in front and perfectly in line. First,
one block to the cantina, in order to begin. From there we faced north and
walked five blocks, with an about-turn at the cemetery, which came after
one. We turned right and walked four blocks, with an about-turn at the agave
fields, which came at once.

We jammed in the Needle's Eye, where I learned a good deal about the person
behind me. This woke Captain Ulloa, the retired mariner (with a parrot), and
Güero Lalo, the taxi driver (with a fare from Tuesday), who came down to
complain and could not get back against the current. Pardon-Me Passage was
not built for twenty-three and a guitarrón. We came out richer by Ingeniera
Robles, the town surveyor (with a husband, to hold the tape), and Madame
Zoraida, the astrologer (with her twins).


WRONG BALCONY NUMBER SIX
4:07, at Desengaño and Limones
----------------------------------------------------------------------------

I knew the geraniums. We had been here at 2:16, and Don Evaristo, who had
helped to lead us back, went upstairs without being asked. Don Refugio does
not repeat a song in one night, nor acknowledge a balcony twice. We breathed
together, as we do, and the whole street leaned in.

      "The Swallow's Forwarding Address"
        Every year she comes back to the very same eave.
        Who tells her? And would he tell me?

Don Evaristo wept again, harder if anything, and said that one catches so
much more the second time. Having had a good walk to think it over, he was
also ready with fresh directions. As before, he says left for right and
right for left.

"Now listen carefully," he said. "From the dentist's, one block south, turn
right, and two blocks. I have never been wrong about this." He then rejoined
us, having taken the opportunity to change slippers.

Now, a bass player listens. It is most of the job. I had every one of these
people written on the back of my instrument, I could see just which way they
were about to send us, and I could see that if it were left to them, from
here on, the song would never be sung by dawn.

It seemed useless to announce the right directions, since they would only be
corrected. So I took what Don Evaristo had said, and subtracted Don
Evaristo. That gave me the truth. Then I ran the truth backward through four
helpers, last to first, spoiling it by exactly as much as each of them would
improve it. I played a low G for silence.

"Forgive me," I said, "but surely it's from the dentist's, one block west,
turn right, and one block."

It was the first opinion I had offered in nine years. They looked at me with
pity, and then, one after another, they put me right.

                    from       go  way    turn   go
  What was meant    dentist's  1   south  left   2
  Don Evaristo      .          .   .      right  .   swaps left and right
  What I said       dentist's  1   west   right  1
  Doña Herminia     .          .   east   .      .   goes the opposite way
  Don Aurelio       .          .   .      .      2   adds one at the end
  Don Casimiro      .          .   south  .      .   is a quarter turn out
  Maestra Imelda    .          .   .      left   .   swaps left and right
  What we did       dentist's  1   south  left   2

Don Refugio looked at me for some time, and touched his hat.

The company stood at twenty-eight. Morale was, regrettably, high. We found
the dentist's without difficulty, two blocks off. From there we faced south
and walked one block. We turned left and walked two blocks.


THE RIGHT BALCONY
4:47, at Olvido and Limones
----------------------------------------------------------------------------

It came out exactly. I do not expect to be thanked, and I have not been. Don
Refugio held the napkin up to the street sign, and the blot was just the
right length.

Twenty-three people in slippers fell silent without being asked. We had been
on our feet for over four hours, and there was not a button undone among us.
Don Refugio lifted his bow, and we played the song that we had carried all
night without spilling. At the second line a lamp was lit. At the third
there was somebody at the rail, with a pencil behind each ear, and it was
Rosalinda.

      "No Other Window"
        There are other windows, I am told,
        and other hands that draw the blind.
        I have stood beneath them in the cold
        with no one else in mind.

Six rehearsals had done it no harm. The whole street came in on the refrain,
each in a dependable key of their own, and the errors canceled. We finished
with sixty-eight minutes of night to spare, and I know who saved them.

Rosalinda wrote an answer for our client, and dropped it down to us. It was
one word, and a good one. Don Refugio asked for it again, on something
waterproof.

In the general emotion Doña Herminia embraced Don Aurelio, and no more will
be said about a funeral at which one of them looked too well. Don Evaristo
and Maestra Imelda wish it known that they merely stood close together.


THE ROLL
After sunup, on the steps of the bakery (the present one)
----------------------------------------------------------------------------

Don Refugio will not dismiss a company without counting it.

  since  who               why      with                              heads
  11:58  The band          paid     our dignity                           5
  12:32  Doña Herminia     sung to  a mule named Prudencia                1
   1:14  Don Aurelio       sung to  a customer, still pinned              2
   1:52  Don Casimiro      sung to  two altar boys                        3
   2:38  Don Evaristo      sung to  his understudy                        2
   2:55  Don Abundio       a jam    his wife and several hopeful dogs     2
   2:55  Regidor Zamudio   a jam    both of his voters                    3
   3:25  Maestra Imelda    sung to  her pianist                           2
   3:46  Captain Ulloa     a jam    a parrot                              1
   3:46  Güero Lalo        a jam    a fare from Tuesday                   2
   3:59  Ingeniera Robles  a jam    a husband, to hold the tape           2
   3:59  Madame Zoraida    a jam    her twins                             3
         All present                                                     28

Nobody was lost, apart from in the obvious sense. We had walked fifty-four
blocks to reach the house, which is eight from the cantina. The spare
trumpet was not needed.

We have been asked to play at the wedding. I have requested the address in
ink.

We played beautifully.
