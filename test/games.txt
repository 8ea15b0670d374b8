# The games that tests work out by hand. site/src/games.tests and games.py both read this file.
#
# Each paragraph is a game's name and then its answers, five to a line. In sea>craft, the sea was
# chosen over making things. An earlier game's name stands for all of its answers.

# The sea wins 4 of 5, a full table 4 of 5 and making things 3 of 4. Nothing calm is ever chosen.
# Turns 1, 8 and 14 go round in a circle.
sample_game
  sea>craft friends>slowness care>rhythm partner>surprise city>solitude
  mountains>discovery sea>city craft>friends friends>partner craft>care
  sea>mountains partner>slowness city>slowness friends>sea partner>care
  discovery>rhythm craft>discovery partner>mountains friends>solitude sea>surprise

# Turns 7 and 16 put time alone above the city, and nothing leads back up. Time alone is on a
# circle at the top, by turns 7, 20 and 13.
solitude_game
  partner>craft slowness>city solitude>discovery friends>rhythm surprise>care
  mountains>sea solitude>partner surprise>slowness solitude>friends surprise>mountains
  solitude>rhythm care>craft surprise>solitude city>mountains discovery>care
  partner>city discovery>surprise friends>slowness sea>rhythm partner>surprise

# The sea and the city never meet, and the sea has the better record. But turns 10 and 1 put the
# city above it.
city_game
  craft>sea care>surprise partner>discovery friends>mountains city>slowness
  solitude>rhythm partner>friends craft>care solitude>partner city>craft
  solitude>discovery rhythm>surprise solitude>city partner>mountains rhythm>slowness
  sea>mountains solitude>craft rhythm>city sea>care rhythm>craft

# These ten extra choices leave no dilemma and no open question, but still one close call.
answered_game
  city_game
  partner>rhythm friends>sea friends>rhythm solitude>friends friends>city
  partner>sea friends>care partner>craft city>sea rhythm>care

# Nothing compares the city with the sea or the mountains, or slow hours with room for surprise.
close_game
  rhythm>sea craft>surprise city>discovery care>mountains slowness>solitude
  partner>friends care>craft slowness>rhythm city>partner care>slowness
  city>friends mountains>sea care>city slowness>sea partner>solitude
  surprise>discovery care>partner slowness>city surprise>mountains slowness>partner

# The sea leads. One dear person has a better record than making things, but turns 19 and 10 put
# making things above it.
workbench_game
  rhythm>mountains care>city discovery>friends sea>craft solitude>surprise
  partner>slowness care>discovery partner>solitude sea>rhythm care>partner
  sea>mountains slowness>surprise sea>care rhythm>slowness craft>city
  partner>friends care>solitude partner>rhythm craft>care sea>partner

# Being needed wins 5 of 6 and slow hours 1 of 3, but turn 11 goes to slow hours. Turns 14, 11 and
# 9 put them on one circle.
open_door_game
  sea>solitude craft>slowness care>city partner>rhythm friends>mountains
  discovery>surprise care>craft friends>partner care>discovery sea>friends
  slowness>care surprise>rhythm mountains>city discovery>slowness care>sea
  mountains>surprise care>friends surprise>solitude partner>mountains friends>surprise

# The sea leads. Being needed wins 2 of 5 and time alone 3 of 5, but turn 11 goes to being needed.
own_room_game
  city>discovery sea>surprise partner>rhythm solitude>slowness mountains>craft
  friends>care solitude>partner sea>mountains solitude>friends sea>city
  care>solitude surprise>slowness discovery>craft partner>care surprise>rhythm
  sea>solitude care>slowness surprise>discovery city>care partner>sea

# Slow hours wins 5 of 6 and the city 1 of 3, but turn 11 goes to the city. The mountains have the
# best record of the runners-up, but turns 14, 11 and 20 put being needed above them.
long_afternoon_game
  surprise>sea slowness>care rhythm>city discovery>mountains solitude>craft
  friends>partner slowness>surprise solitude>friends slowness>rhythm discovery>solitude
  city>slowness care>craft mountains>sea care>city slowness>discovery
  mountains>solitude discovery>friends mountains>surprise discovery>care slowness>mountains

# With seed 7, the next pair is making things and the mountains, and chains join them both ways.
both_ways_game
  city>slowness sea>craft partner>care solitude>discovery mountains>surprise
  rhythm>friends city>sea solitude>partner city>mountains rhythm>solitude
  surprise>city craft>discovery surprise>rhythm craft>city care>friends
  solitude>slowness

# These thirty choices have 17 dilemmas.
wavering_game
  rhythm>solitude surprise>discovery partner>slowness sea>craft care>friends
  city>mountains surprise>rhythm sea>city care>partner sea>surprise
  slowness>care friends>solitude discovery>craft slowness>friends discovery>care
  partner>rhythm discovery>sea city>partner surprise>slowness friends>partner
  surprise>city city>friends sea>care discovery>city slowness>city
  discovery>slowness slowness>sea surprise>partner rhythm>friends discovery>rhythm

# Only places are ever chosen, so the title names no other wish.
only_places_game
  sea>friends sea>partner sea>solitude sea>craft sea>care
  sea>discovery sea>slowness sea>rhythm sea>surprise city>friends
  city>partner city>solitude city>craft city>care city>discovery
  city>slowness city>rhythm city>surprise mountains>friends mountains>partner

# Turns 9 to 20 go round all twelve wishes, which makes the longest dilemma that there can be.
longest_game
  solitude>friends sea>partner city>solitude mountains>sea craft>city
  care>mountains discovery>craft slowness>care friends>partner partner>solitude
  solitude>sea sea>city city>mountains mountains>craft craft>care
  care>discovery discovery>slowness slowness>rhythm rhythm>surprise surprise>friends
