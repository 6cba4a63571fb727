// The passages of her letters that depend on who she has become.
import ./evidence { Cause }
import ./portrait { Portrait }

pub table salutation(portrait: Portrait) -> Str {
  :timid         => "Dear Dot,"
  :superstitious => "Dear Dot (touch wood),"
  :weather_bound => "Dear Dot (wind south-west, glass falling),"
  :driven        => "Dot, in haste,"
  :steady        => "Dearest Dot,"
  :cocky         => "My dear little Dot,"
}

pub table signature(portrait: Portrait) -> Str {
  :timid         => "Sorry to go on so. Nell"
  :superstitious => "Fingers crossed, Nell"
  :weather_bound => "Yours, weather permitting, Nell"
  :driven        => "Back to it. N."
  :steady        => "All my love, Nell"
  :cocky         => "Yours from on high, E. M. Tarrant (Pilot)"
}

table boast(story: Cause) -> Str {
  :skill   => "I have a gift."
  :effort  => "I have nothing left to learn."
  :weather => "the sky is fond of me."
  :luck    => "I was born lucky."
}

table fatalism(has_drilled: Bool) -> Str {
  true  => "I still get up to drill, but only as one touches wood. If your number is up it's up."
  false => "I've given up reading the manual. If your number is up it's up, and if it isn't, why spoil your eyes?"
}

// Each voice goes a little further with every letter that she writes in it. `story` is her story of
// success, and `has_drilled` says whether she drilled before either of the letter's flights.
pub fn confession(
  portrait: Portrait,
  earlier_letters: Size,
  story: Cause,
  has_drilled: Bool,
) -> Text {
  require earlier_letters < 5

  passages: [Text; 5] = match portrait {
    :timid => [
      "I keep expecting a man from the Ministry to come and ask for the licence back. I have it ready in an envelope, to save him waiting.",
      "The other pilots go off south in the mornings, and I hold their ropes. They're very nice to me. It's how one is nice to an invalid.",
      "I was sick behind the hangar again before take-off. The mechanic has put a bucket there, without a word, and I could have wept at the tact of it.",
      "Sometimes I get out the southern chart and follow it with my finger, all the way down. Then I fold it up very carefully, for whoever has it next.",
      "Is the stool at the post office still going? I only ask. I was always accurate with stamps.",
    ]
    :superstitious => [
      "I've been wearing the same left stocking for every flight, and I don't see how I can stop now. Please send another exactly like it.",
      "I walk round the Petrel three times before I get in. The mechanic thinks that I'm inspecting her.",
      "I've worked out that a person is given only so much luck, like sugar, and I lie awake wondering how near I am to the bottom of the tin.",
      fatalism(has_drilled),
      "I tossed a penny to see whether I should write tonight. You had heads. I let it settle most things now, and it's very restful.",
    ]
    :weather_bound => [
      "I've bought a barometer of my own. I tap it last thing at night, the way that Mother looks under the bed.",
      "Someone asked how my flying was coming on, and I found that I had told him the wind speeds for a week. It seemed to me to be the answer.",
      "I don't think of it as flying any more so much as being allowed. One goes to the door of the sky with one's hat in one's hands.",
      "I've left the column for 'pilot's remarks' out of my logbook, to make more room for clouds.",
      "If the sky wants the mail delivered, it will be. I sit in the front and hold the stick, for the look of the thing.",
    ]
    :driven => [
      "I have made a timetable. It begins at five and has a quarter of an hour in it for meals, which I think can be improved on.",
      "There was a dance at the Seamen's Hall. I could hear it quite well from the hangar, where I was doing my cockpit drill blindfold.",
      "My hands do the checks in my sleep. The landlady says that she can hear me through the wall, changing tanks.",
      "Somebody called me a natural, and I was really angry. There isn't one inch of it that I haven't dug out with a spoon.",
      "I took Sunday afternoon off, as you told me to, and felt it all draining out of me by the minute. I was back in the hangar by three.",
    ]
    :steady => [
      "An odd thing happened. I was some way out, with plenty to do, and I noticed that I had forgotten to be frightened. I was so startled that I was frightened at once. Still, it's a beginning.",
      "I still get the cold feeling before take-off, but I've started to listen to it as I do to the engine. Sometimes it's telling me something, and sometimes it's only cold.",
      "There are things that I can do and things that I can't do yet, and I mostly know which are which. You wouldn't think that such a dull sentence could make a person so happy.",
      "The new boy was green before his first trip, and I heard someone telling him calm, sensible things. It was me, Dot.",
      "I looked down today, just for pleasure. There were whales. I suppose that they've been there all along.",
    ]
    :cocky => [
      "I can't think why I made such a fuss. Between ourselves, I believe that {boast(story)} The older pilots do go on about caution, but then I expect that they need it.",
      "I've stopped bothering with the checklist, which is really meant for people who can't feel an aeroplane. The mechanic said something about it, and I was very gracious.",
      "I have bought a white silk scarf, and had my photograph taken looking at the horizon. I enclose six. You might let the Gazette have one.",
      "The superintendent had me in for a 'little talk'. Jealousy is so sad in a man of his age. I told him that the Petrel can't always keep up with me.",
      "You say that I don't sound like myself, and that Mother cried. I'm afraid that people on the ground can never really understand. Do keep my letters. Someone will want to publish them.",
    ]
  }

  passages[earlier_letters]
}

// What she says in her last letter, in place of a confession.
pub table farewell(portrait: Portrait) -> Str {
  :timid         => "They've asked if I'll come back in spring, and I said that they must be very short of people. I've lasted the season without anyone finding me out. I suppose that's a kind of flying."
  :superstitious => "I have come through, and I don't mean to ask why, in case it hears me. I'm bringing the stocking home. Nobody is to wash it."
  :weather_bound => "They've asked if I'll come back in spring, and I said that it depends on the spring. It was a remarkable season for weather. I'm glad to have been present."
  :driven        => "I shan't come home for long. There's a winter course in instruments, and if I stop I don't know what would be left. I'm good now, I think. I should like some day to have time to enjoy it."
  :steady        => "I've signed on for spring. I used to think that there were real pilots, and then there was me. But there's only weather, and luck, and what you've learned, and sorting out afterward which was which."
  :cocky         => "I've told them that I shall want a faster machine in spring, and I'm thinking of the Pole. They all went rather quiet. It takes people that way when they meet the real thing."
}

// The thread of news from home, which runs through her six letters.
pub const home_news: List<Text> = [
  "Thank you for the socks. Tell Mother that I'm eating, and that the aeroplane has a door.",
  "So Mr Pruitt has called twice, and the second time he brought a marrow! I think that you must prepare yourself.",
  "I'm sorry about the brown hen. And no, I don't think that a man can be refused for the way he says 'indeed'.",
  "Engaged! I read it on the slipway and frightened a seal. Of course I'll be bridesmaid, only not in mauve.",
  "The nights are drawing in, and there was ice in my jug this morning. I see that it is to be mauve.",
  "This is the last before I come home for the wedding. They've put the Petrel in her shed, with a blanket over her nose.",
]
