// What the travelers say at the desk, and what their referees say about them.
import ../rules/season { Season }
import ../rules/travelers { Stamp, Traveler }
import ../rules/week { Week }

// What a traveler says now: an answer to this week's stamp if there is one, or else a plea.
pub fn speech(season: Season, who: Traveler) -> Str {
  // Whoever is stamped says goodbye just when they'll be gone once the gate opens.
  spec is_leaving = season.current.place(who) == :gone
  claim if season.current.stamps.has(who) { (result == parting(who)) == is_leaving }
  claim if season.current.stamps.get(who) == :delay and not is_leaving { result == grumble(who) }

  if season.current.stamps.get(who) is some(stamp) { return answer(season.current, who, stamp) }
  has_been_delayed = season.past.any(week => week.stamps.get(who) == :delay)
  match season.place(who) {
    :gone => parting(who)
    :town if not who.follows_winter or season.current.number > 3 => settled(who)
    _ if has_been_delayed or season.current.is_visa_ending(who) => second_plea(who)
    else => first_plea(who)
  }
}

fn answer(week: Week, who: Traveler, stamp: Stamp) -> Str {
  match stamp {
    :admit => thanks(who)
    :expel => parting(who)
    :delay => if week.place(who) == :gone { parting(who) } else { grumble(who) }
  }
}

table first_plea(who: Traveler) -> Str {
  :frost     => "Leave? I have four hundred windows half painted. Would you have hurried the Old Masters?"
  :snow      => "I’ve only just got everyone tucked in, dear. Let them lie a little longer."
  :evenings  => "There’s no rush, is there? Sit down. I was just getting to the middle of a story."
  :wolf      => "I’m a simple gardener. The fork is for gardening. So is the napkin."
  :wind      => "I AM NOT SHOUTING. THIS IS MY INDOOR VOICE. WERE THOSE YOUR PAPERS?"
  :sunshine  => "Darling! Five months abroad, and you’ve all gone gray. Let me in and I’ll see to it."
  :mud       => "Nobody ever sends for me, and I always come. I have wiped my feet. It made no difference."
  :seedlings => "We’re nearly an inch tall! Is this the field? Are we there yet?"
  :rain      => "I expect you’ll say no. People do. I’ll just stand here and drip."
  :lambs     => "Good day. I am one adult sheep, traveling on ba-a-usiness."
  :blossom   => "I appear for a limited engagement only, and I do not perform in the cold."
  :bees      => "Twenty thousand skilled workers, one form. We’ve all signed it."
}

table second_plea(who: Traveler) -> Str {
  :frost     => "I’m entering my late period. The critics say that a late Frost is unforgettable."
  :snow      => "I’m a little gray at the edges, I know. Have a peppermint, and put that stamp down."
  :evenings  => "Where was I? No matter. I’ll begin again from the beginning."
  :wolf      => "Anyone new in the queue? Anyone small? I ask as a friend of youth."
  :wind      => "I HAVE RETURNED MOST OF THE HATS."
  :sunshine  => "I have other hemispheres, you know. They beg me to stay."
  :mud       => "I’m starting to crust over, officer. It’s not a good look on me."
  :seedlings => "Our roots are coming out of the pot, and Nigel has gone yellow."
  :rain      => "I don’t want to make a scene, but I can’t hold it in much longer."
  :lambs     => "My middle is tired, and my legs want a turn on top. As is normal in an adult."
  :blossom   => "I dropped a petal in your queue. A petal! I have only five."
  :bees      => "The members have voted. It’s in, or we swarm to the next valley."
}

table settled(who: Traveler) -> Str {
  :frost     => "I’m thinking of a retrospective. In June, perhaps, on the strawberries."
  :snow      => "I’ve found a nice shady spot behind the church. You won’t know I’m there."
  :evenings  => "And that, to cut a long story short, brings us to the end of the prologue."
  :wolf      => "I’ve joined the choir. I’m practically a pillar of the community."
  :wind      => "I FEEL THAT THE WEATHERCOCK AND I HAVE AN UNDERSTANDING."
  :sunshine  => "I’ve shown everyone how dirty their windows are. They’re thrilled."
  :mud       => "I’ve been in every house in the village. Up the stairs, too."
  :seedlings => "We’ve got a second leaf! Look! You’re not looking!"
  :rain      => "Somebody said the garden needed me. I’ve been thinking about it all day."
  :lambs     => "I have been jumping off a bale. For professional reasons."
  :blossom   => "Three poets have fainted. It’s a quiet house, but an attentive one."
  :bees      => "Can’t stop. Busy."
}

// Winter's followers begin in town, so they're never admitted.
table thanks(who: Traveler) -> Str {
  :sunshine  => "You angel. Have a freckle."
  :mud       => "Let me shake your hand. Oh. That’ll brush off when it’s dry."
  :seedlings => "Race you to the field! Slowly!"
  :rain      => "Really? Oh dear. I think I’m going to cry."
  :lambs     => "It worked! I mean: I should think so too."
  :blossom   => "Naturally. Have the orchard sent to my dressing room."
  :bees      => "Motion carried. Back to work, sisters."
  else       => "Much obliged."
}

table parting(who: Traveler) -> Str {
  :frost     => "Philistine. You’ll be hearing from me in October."
  :snow      => "I’ll just melt away, then. You’ll find your other glove by the pump."
  :evenings  => "Goodness, is that the time? It never is, usually."
  :wolf      => "No hard feelings. What big stamps you have."
  :wind      => "FINE. I SHALL SLAM EVERY DOOR ON THE WAY."
  :sunshine  => "Well! I shall be behind a cloud, if anyone wants to apologize."
  :mud       => "Fair enough. I’ve left a bit on your carpet to remember me by."
  :seedlings => "But we were going to be barley when we grew up."
  :rain      => "I knew it. I’ll come again another day."
  :lambs     => "We’re telling Mum. I’m telling Mum."
  :blossom   => "I shall fall beautifully, and it will be your fault."
  :bees      => "The Queen will hear of this."
}

table grumble(who: Traveler) -> Str {
  :frost     => "A patron of the arts! I shall do your inkwell next."
  :snow      => "There’s a good child. Five more minutes."
  :evenings  => "Delay. Now there’s a lovely word."
  :wolf      => "I’m very good at waiting. Behind things, mostly."
  :wind      => "THANK YOU. I SHALL KEEP IT DOWN."
  :sunshine  => "Sunny later. Always sunny later."
  :mud       => "Right you are. I’ll stick around."
  :seedlings => "How long is a week? Is it now?"
  :rain      => "Postponed. Usually I’m the reason."
  :lambs     => "Very well. Stop wriggling. Not you, officer."
  :blossom   => "Nipped in the bud, by a clerk."
  :bees      => "We’ll be billing for this."
}

pub data Reference { words: Str, key referee: Str }

pub fn references(who: Traveler) -> List<Reference> {
  [praise(who), caution(who)].map(((words, referee)) => Reference { words, referee })
}

table praise(who: Traveler) -> (Str, Str) {
  :frost     => ("Breaks up Mud a treat, and with Sunshine he makes the sap run.", "Old Tapper")
  :snow      => ("Keeps Frost off the Seedlings like a quilt.", "Farmer Oakes")
  :evenings  => ("Give them Blossom and a long dusk, and they’ll be engaged by Sunday.", "Aunt Philippa")
  :wolf      => ("One look at him, and no hare goes near a Seedling again.", "Sister Agnes")
  :wind      => ("Blows Rain right up to the millpond, and dries the fields after.", "Miller Grist")
  :sunshine  => ("A week with Snow, and the brook is full to the brim.", "Ferryman Pike")
  :mud       => ("Wonderful with Seedlings. Do not let him sit down.", "Farmer Oakes")
  :seedlings => ("Promising pupils. Two weeks with Mud would be the making of them.", "Their nursery")
  :rain      => ("Two weeks’ turn about with Sunshine, and you can hear the grass grow.", "Carter Jo")
  :lambs     => ("Give me them and two weeks of Long Evenings, and I’ll clothe the parish.", "Granny Purl")
  :blossom   => ("A triumph, but fruitless without two weeks of Bees.", "Widow Pippin")
  :bees      => ("Tireless, given a week of Sunshine.", "Brother Ambrose")
}

table caution(who: Traveler) -> (Str, Str) {
  :frost     => ("If he so much as looks at Blossom, I’ll have your job.", "Widow Pippin")
  :snow      => ("More than a week with Mud, and it’s all slush in my brook.", "Ferryman Pike")
  :evenings  => ("Put my Bees to sleep with one anecdote.", "Brother Ambrose")
  :wolf      => ("Excellent with Lambs. Also with mint.", "A. Shepherd (paw print)")
  :wind      => ("Once said hello to Blossom. We found the petals in Moravia.", "Aunt Philippa")
  :sunshine  => ("Charming, but never stays where she’s kept waiting.", "The Equator")
  :mud       => ("Leads Snow astray, and worse in wet company.", "The doormat maker")
  :seedlings => ("Not to be left with Frost, unless Snow is minding them.", "Label on the pot")
  :rain      => ("Turns to ice with Frost, to flood with Snow, and to bog with Mud.", "The Parish Insurer")
  :lambs     => ("Ate my Seedlings in three weeks. Denied it in three voices.", "Sister Agnes")
  :blossom   => ("Will not share a stage with Frost, or with any draft.", "Her agent")
  :bees      => ("Members will not work Long Evenings.", "The Amalgamated Hive")
}
