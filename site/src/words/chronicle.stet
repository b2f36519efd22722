// The almanac's account of the year that followed.
import ../rules/harvests { Fault, Harvest, Outcome, as_told }
import ../rules/season { Season }
import ../rules/travelers { Traveler }
import ../rules/years { Year }
import ./phrases

pub table Quarter | title: Str {
  spring          | "Spring"
  summer          | "Summer"
  autumn          | "Autumn"
  winter          | "Winter again"
}

pub table quarter_of(harvest: Harvest) -> Quarter {
  :syrup or :trout or :wool         => :spring
  :hay or :honey or :barley         => :summer
  :apples or :potatoes or :cabbages => :autumn
  :flour or :weddings               => :winter
}

// The chapter that tells what became of a traveler.
pub table chapter_of(who: Traveler) -> Quarter {
  :snow or :mud or :blossom       => :spring
  :evenings or :sunshine or :rain => :summer
  :seedlings or :lambs or :bees   => :autumn
  :frost or :wolf or :wind        => :winter
}

pub fn opening(season: Season, quarter: Quarter) -> Text {
  season.year()
    .cast()
    .filter(who => chapter_of(who) == quarter)
    .map(who => fate(season, who))
    .join(" ")
}

fn fate(season: Season, who: Traveler) -> Text {
  if season.place(who) == :town { return stayed(who) }
  if who.follows_winter or not season.weeks_in_town(who).is_empty() {
    left(who)
  } else {
    never_came(who)
  }
}

pub fn story(harvest: Harvest, outcome: Outcome) -> Str {
  match outcome {
    :good => plenty(harvest)
    :failed(cause, _) => if cause.blame == :missed { want(harvest) } else { ruin(harvest) }
  }
}

pub table charge(blame: harvests.Blame) -> Str {
  :missed        => "The meeting that was missed"
  :not_prevented => "The meeting that should have been prevented"
}

pub fn evidence(harvest: Harvest, fault: Fault, year: Year) -> Text {
  terms = match (fault.blame, harvest.danger().at_most) {
    (:missed, _) => "They needed {harvest.need().at_least.with_noun("week", "weeks")} together."
    (:not_prevented, 0) => "Even one week was too many."
    (:not_prevented, grace) => "More than {grace.with_noun("week", "weeks")} was too many."
  }

  "{phrases.met(as_told(fault.meeting, year), fault.weeks)}. {terms}"
}

pub fn verdict(gathered: Int, at_stake: Int) -> Str {
  if gathered == at_stake {
    return "A golden year. The clerk was carried three times round the square, and dropped only once."
  }

  if gathered == 0 {
    return "The village lived on turnips. The clerk is now a figure in the dance, and is chased."
  }

  if gathered * 4 >= at_stake * 3 {
    return "A fat year, with just enough to grumble about. The clerk was voted a new cushion."
  }

  if gathered * 2 >= at_stake {
    return "A middling year. Half the village still says good morning to the clerk."
  }

  "A lean year. The clerk has taken to going home by the back lane."
}

pub fn dancers_word(season: Season) -> Text {
  stragglers = season.all_in(:town).filter(who => who.follows_winter)
  if stragglers.is_empty() {
    return "The dancers saw the last of Winter off, and hung up their bells."
  }

  "The dancers never did get rid of {phrases.names(stragglers)}."
}

table stayed(who: Traveler) -> Str {
  :snow      => "Snow lay behind the church until May, handing out peppermints."
  :mud       => "Mud settled in, and eleven boots were never seen again."
  :blossom   => "Blossom gave nine farewell performances."
  :evenings  => "With Long Evenings still in town, Midsummer Day was over by four."
  :sunshine  => "Sunshine went to every picnic, invited or not."
  :rain      => "Rain was asked to the fête, and wept with gratitude throughout."
  :seedlings => "The Seedlings spent all year in the field, asking if it was autumn yet."
  :lambs     => "The Lambs outgrew their coat, shortly after being elected to the council."
  :bees      => "The Bees filed their accounts early, in triplicate."
  :frost     => "Frost, having never left, came out of the ice house and claimed to be early."
  :wolf      => "The Wolf sang at the carol service, where the choir seemed smaller than before."
  :wind      => "North Wind had stayed all year, and no one still owned their original hat."
}

table left(who: Traveler) -> Str {
  :snow      => "Snow went quietly, leaving behind fourteen gloves and a wheelbarrow."
  :mud       => "Mud was shown out, and his route can be followed to this day."
  :blossom   => "Blossom’s run was cut short, which she told everyone was her own idea."
  :evenings  => "With Long Evenings gone it was light until ten, and no one heard the end of the story."
  :sunshine  => "Sunshine, once expelled, shone pointedly on the next valley."
  :rain      => "Rain was sent away, and wrote a damp postcard to say it was no surprise."
  :seedlings => "The eldest Seedlings were sent abroad, and left their cousins to mind the field."
  :lambs     => "The Lambs were put out as one sheep, and were last seen running off as three."
  :bees      => "The Bees were dismissed, and picketed the gate until October."
  :frost     => "Frost came back refreshed, and did the clerk’s window first, unkindly."
  :wolf      => "The Wolf returned from the hills with a new fork."
  :wind      => "North Wind could be heard coming home from three days off."
}

table never_came(who: Traveler) -> Str {
  :mud       => "Mud never came. The floors were spotless, and the fields were like brick."
  :blossom   => "Blossom never appeared, and the poets had to write about twigs."
  :sunshine  => "Sunshine was never let in. Summer is believed to have been a Tuesday."
  :rain      => "Rain never got in, and the ducks took up walking."
  :seedlings => "The Seedlings were never admitted, and took root in the ditch outside."
  :lambs     => "No Lambs came, and with nothing to count, nobody slept."
  :bees      => "The Bees never came, and the whole year was oddly quiet."
  else       => "Nobody remembers who else came."
}

table plenty(harvest: Harvest) -> Str {
  :syrup    => "Sharp nights and bright days filled ninety buckets. The Mayor stuck to his chair."
  :trout    => "The thaw ran high and clear. Ferryman Pike caught a trout that is still growing."
  :wool     => "Granny Purl knitted for everyone, and then for the pump, the goat and the steeple."
  :hay      => "The meadow was cut three times. The dog was found during the second."
  :honey    => "Brother Ambrose ran out of jars, then jugs, and at last had to borrow the font."
  :barley   => "It stood as high as a hat. Nobody recalls the harvest supper, which is the best sign."
  :apples   => "The boughs had to be propped. Widow Pippin was seen to smile, and a doctor was called."
  :potatoes => "They came out of the crumbled earth like eggs. One was the image of the Mayor."
  :cabbages => "Not a hare came near. The largest cabbage was given a pew of its own."
  :flour    => "The pond stayed full and the wheel turned all year. There was gingerbread until Lent."
  :weddings => "Four weddings, all traced to one dusk in the orchard. Aunt Philippa wore out the hat."
}

table want(harvest: Harvest) -> Str {
  :syrup    => "The sap never properly ran. Pancake Day was observed dry, and in silence."
  :trout    => "No meltwater came down. The fishing contest was won with a kettle."
  :wool     => "The fleece never got spun. Families took turns with the sock."
  :hay      => "The grass came up like a young man’s beard. It was carted home in an apron."
  :honey    => "The combs stayed empty. Tea was taken bitter, and so was the conversation."
  :barley   => "Nothing took root. The scarecrow left to look for work in the city."
  :apples   => "No fruit set. The boys who came to steal it left Widow Pippin a small donation."
  :potatoes => "The clods were never broken, and the potatoes could find no way in or out."
  :cabbages => "The hares had nothing to fear, and by November could no longer get through the hedge."
  :flour    => "The millpond sank to a puddle. The midwinter loaf was described from memory."
  :weddings => "There was never the right moment to ask. Several people took up the accordion."
}

table ruin(harvest: Harvest) -> Str {
  :syrup    => "An ice storm broke the maples. It was very pretty, as Old Tapper was often told."
  :trout    => "Slush choked the brook. The ferry can still be seen where it set."
  :wool     => "The flock went bald with fright, and Granny Purl had to knit for the sheep."
  :hay      => "The meadow was churned to a slide. Carter Jo’s horse spent the year on crackers."
  :honey    => "The hives dozed off in the long dusk, and woke asking if they had missed anything."
  :barley   => "The shoots were nipped in their beds. The inn served water, with an apology."
  :apples   => "The flowers were scorched brown in one night. There was turnip cider."
  :potatoes => "The field turned to bog. Digger Murphy went out to look, and was retrieved by rope."
  :cabbages => "Every row was grazed flat. Sister Agnes has stopped singing hymns about lambs."
  :flour    => "Rain fell on snow, and the flood took the mill wheel. It writes now and then."
  :weddings => "A gale stripped the courting orchard. One question was popped, but not heard."
}
