// The pieces of fiction that a day is written from. Each keeps to its own facet, so that any of
// them can follow any other.
import ./wishes { Facet, Wish }

pub data Passages {
  // The start of a title, and a prophecy, for when this wish leads a fortune.
  title: Text,
  prophecy: Text,
  // The wish at its best. Company and place come twice in a day, and so have a reprise.
  arrival: Text,
  reprise: Text = "",
  // A taste of it, for a runner-up.
  cameo: Text,
  // A sight of it from a life that went another way.
  farewell: Text,
  // Completes the words "You want".
  longing: Text,
  last_thought: Text,
}

pub fn passages_for(wish: Wish) -> Passages {
  match wish {
    :friends => Passages {
      title: "The Long Table",
      prophecy: "You will never own enough chairs.",
      arrival: "Lunch was meant to be a sandwich. Then two friends turn up with half a pie and an argument they need you to judge, and a third arrives because she saw the bicycles outside.",
      reprise: "Dinner is nine people and seven chairs. Someone tells the story about the canoe again, and everyone corrects it in the same places.",
      cameo: "You run into three old friends at once, and the four of you block a doorway for half an hour.",
      farewell: "You pass a window with a crowded, roaring table behind it. You're glad for them, and you keep walking.",
      longing: "a houseful for dinner",
      last_thought: "Somebody has left a scarf on the banister. Good, you think. They'll have to come back.",
    }
    :partner => Passages {
      title: "Two Cups",
      prophecy: "You will be known by heart.",
      arrival: "You meet for lunch on the usual bench. You hand over your olives without being asked, and the conversation picks up from a sentence that one of you left unfinished on Sunday.",
      reprise: "One of you washes and the other dries. You report the day in the shorthand you've built together, in which a single eyebrow is a whole paragraph.",
      cameo: "A message comes from the one person who would have found that funny. It's three words long, and you read it twice.",
      farewell: "A couple goes by, sharing one umbrella badly. You wish them well, and enjoy having the whole of yours.",
      longing: "one familiar voice in the next room",
      last_thought: "The breathing beside you slows. You had one more thing to say, and there's all of tomorrow to say it in.",
    }
    :solitude => Passages {
      title: "A Room of Your Own",
      prophecy: "You will turn out to be excellent company.",
      arrival: "You eat lunch alone, with a book propped against the teapot. A thought that you began last week walks back in, and for once there's nobody to interrupt it.",
      reprise: "The evening is entirely yours. You cook something that nobody else would like, and the cat reads over your shoulder.",
      cameo: "For twenty minutes, nobody on earth knows where you are. You spend them all.",
      farewell: "You see an advertisement for a silent retreat, one bed to a cabin. You'd last until about lunch.",
      longing: "a closed door and a long evening",
      last_thought: "The house ticks and settles. Every sound in it is one that you know, and none of them needs an answer.",
    }
    :sea => Passages {
      title: "by the Sea",
      prophecy: "You will tell the time by the tide.",
      arrival: "The gulls wake you. You can tell from the sound alone that the tide is halfway out, and you open a window that's stiff with salt to see that you were right.",
      reprise: "You walk down to the harbor wall as the boats come in. The water is a color that it has never been before, as it is every evening.",
      cameo: "The wind changes, and for a moment you can smell the sea. You look up the trains to the coast, and pencil in Saturday.",
      farewell: "A postcard comes, with a lighthouse on it. You put it on the fridge, where it's just enough sea.",
      longing: "salt on the windows",
      last_thought: "Out in the dark the tide turns, and starts bringing everything back.",
    }
    :city => Passages {
      title: "above the City",
      prophecy: "You will have a thousand neighbors, and a favorite corner.",
      arrival: "The first tram wakes you, five floors down. The bakery's shutter goes up, somebody is practicing the trumpet, and the whole enormous machine starts without your having to push.",
      reprise: "You take the long way home as the windows light up. There's a shop on your own street that you'd swear wasn't there yesterday.",
      cameo: "An errand takes you into the thick of a city crowd, and you let it carry you two streets past where you were going.",
      farewell: "A friend writes about a flat downtown, close to everything. You find that you don't need to be close to everything.",
      longing: "lit streets at your door",
      last_thought: "Across the street, one window is still lit. Somebody is always awake here, so you needn't be.",
    }
    :mountains => Passages {
      title: "in the Mountains",
      prophecy: "You will look down on the weather.",
      arrival: "The cold wakes you, smelling of pine. The valley has filled with cloud overnight, and you stand on the porch in a blanket while the sun finds the peaks one at a time.",
      reprise: "You split kindling while the ridge turns pink. Far below, a single car is threading its way up to somebody else's house.",
      cameo: "You come across your walking boots, with last summer's mountain still on them, and decide not to clean them yet.",
      farewell: "The calendar has turned to a picture of an alp. It's very fine, and you're happy to leave it up there.",
      longing: "thin air and a long view",
      last_thought: "The stove clicks as it cools. The mountain will be exactly where you left it.",
    }
    :craft => Passages {
      title: "The Workbench",
      prophecy: "Things that you made will outlive you, in daily use.",
      arrival: "At the bench, yesterday's mistake turns out to be the best thing about the piece. Your hands take over, and when you next look up there's something in the world that wasn't there at breakfast.",
      cameo: "You mend a drawer that has stuck for a year, and then open it several more times than you need to.",
      farewell: "At a stall, someone is selling bowls that she made herself. You buy one, with no urge at all to learn how.",
      longing: "something half made on the bench",
      last_thought: "There's still a little of the day's work under your thumbnail. You already know what you'll try tomorrow.",
    }
    :care => Passages {
      title: "The Open Door",
      prophecy: "You will be the turning point in other people's stories.",
      arrival: "Your first visitor has been stuck for months, and says so to the floor. You ask the one right question. By eleven they're explaining it to you, and have forgotten that they ever needed help.",
      cameo: "A neighbor's child needs someone to hold the back of the bicycle. You let go at just the right moment, and don't mention it.",
      farewell: "Somewhere a phone is ringing for the person that everybody depends on. It isn't yours, and you finish your tea.",
      longing: "someone who's better off for your morning",
      last_thought: "You think of somebody who is sleeping more easily tonight, and probably couldn't say why.",
    }
    :discovery => Passages {
      title: "The Unfinished Map",
      prophecy: "You will be wrong in ways that nobody has ever been wrong before.",
      arrival: "You go back to the question that you've been asking for six years. One number is not what it should be. You check it three times, and it stays wonderfully wrong.",
      cameo: "You look up one small fact, and surface forty minutes later, knowing a great deal about eels.",
      farewell: "The radio says that somebody has solved a famous problem after thirty years. You're pleased that it got done, and that it wasn't your thirty years.",
      longing: "a question too big to finish",
      last_thought: "Just as you're drifting off, you think: unless it's the other way round. You feel for the pencil.",
    }
    :slowness => Passages {
      title: "The Long Afternoon",
      prophecy: "You will be rich in afternoons.",
      arrival: "Breakfast takes as long as it takes. You watch a patch of sun cross the whole width of the table, and nothing anywhere is the worse for it.",
      cameo: "Something is canceled. You lie on the floor in the hour that it leaves, and don't replace it with anything.",
      farewell: "There's a hammock in a shop window. You try to picture yourself in it, and the you in the picture gets up.",
      longing: "an afternoon with nothing in it",
      last_thought: "You don't set an alarm. You aren't sure where it is.",
    }
    :rhythm => Passages {
      title: "The Well-Worn Path",
      prophecy: "Your days will rhyme.",
      arrival: "It's Tuesday, so there's bread to set rising. Then comes the same walk as always, on which you're the only one to notice that the pear tree has started.",
      cameo: "At twenty past three you make tea in the blue cup, as you do every day. It's a small peg, and a lot hangs on it.",
      farewell: "You find a diary in which every week was going to be the same. It's blank after the ninth of January.",
      longing: "a week that keeps its promises",
      last_thought: "You wind the clock and put out the blue cup. Tomorrow already knows the way.",
    }
    :surprise => Passages {
      title: "The Packed Bag",
      prophecy: "You will often say, “You won't believe where I am.”",
      arrival: "The plan for the day lasts until the toast. Then someone calls to ask whether you could be in Lisbon by Friday, and you hear yourself saying that you don't see why not.",
      cameo: "You take the wrong turning on purpose, and come out at a brass band's rehearsal.",
      farewell: "Someone has a spare ticket, leaving tonight, to a place you can't spell. You say no, thank you, and feel only comfort.",
      longing: "a bag by the door and no idea why",
      last_thought: "You have no idea what happens tomorrow. You fall asleep like a child before a holiday.",
    }
  }
}

// How a day goes in a facet that was always traded away, the first time and then the second.
pub fn plain_passages(facet: Facet) -> (Str, Str) {
  match facet {
    :company => (
      "You eat lunch among people whose surnames you don't know. It's friendly enough, and your mind is on other things.",
      "There are a few messages that you'll answer sometime. The evening isn't about who's in it.",
    )
    :place => (
      "You wake in a flat by the ring road. It could be anywhere, and that's the bargain you made: the good things in this life aren't out of the window.",
      "The streetlights come on over the parking lot. You've never once taken a photograph of this town.",
    )
    :work => (
      "You do your job, which is fine. It pays for the rest of the day, and has the good manners not to follow you home.",
      "",
    )
    :calm => (
      "You eat breakfast standing up, already ten minutes late. It's what the rest of this life costs, and you pay it on the run.",
      "",
    )
  }
}
