// What the villagers write to the clerk.
import ../rules/harvests { Harvest, as_told }
import ../rules/meetings { Meeting }
import ../rules/outlook { Letter, News }
import ../rules/travelers { Roll }
import ../rules/years { Year }
import ./phrases

pub table heading(news: News) -> Str {
  :begun              => "A hopeful note"
  :promised           => "Thanks"
  :warning            => "A warning"
  :missed or :spoiled => "A complaint"
}

pub table sender(harvest: Harvest) -> Str {
  :syrup    => "Old Tapper"
  :trout    => "Ferryman Pike"
  :wool     => "Granny Purl"
  :hay      => "Carter Jo"
  :honey    => "Brother Ambrose"
  :barley   => "Farmer Oakes"
  :apples   => "Widow Pippin"
  :potatoes => "Digger Murphy"
  :cabbages => "Sister Agnes"
  :flour    => "Miller Grist"
  :weddings => "Aunt Philippa"
}

pub fn body(letter: Letter) -> Str {
  match letter.news {
    :begun => hope(letter.harvest)
    :promised => thanks(letter.harvest)
    :warning => warning(letter.harvest)
    :missed => regret(letter.harvest)
    :spoiled => outrage(letter.harvest)
  }
}

// The plain facts behind a letter that came at the end of the last of these weeks.
pub fn reason(letter: Letter, year: Year, rolls: [Roll]) -> Text {
  (need, danger) = (letter.harvest.need().meeting, letter.harvest.danger().meeting)
  match letter.news {
    :begun | :promised => "{phrases.met(need, need.weeks(rolls))}."
    :warning | :spoiled => "{phrases.met(as_told(danger, year), danger.weeks(rolls))}."
    :missed => why_missed(need, rolls)
  }
}

fn why_missed(meeting: Meeting, rolls: [Roll]) -> Text {
  gone = [meeting.first, meeting.second].filter(
    who => rolls.last() is some(now) and now.place(who) == :gone
  )
  if gone.is_empty() { return "Time has run out for {phrases.pair(meeting)}." }
  "{phrases.pair(meeting)} can’t have their time together, with {if gone.size == 2 { "both" } else { phrases.names(gone) }} gone."
}

table hope(harvest: Harvest) -> Str {
  :syrup  => "I heard a drip in the bucket. Another week like this one, if you please."
  :wool   => "I’ve knitted one of every pair. Give me a week for the others."
  :hay    => "It’s up to the dog’s knees. One week more and we’ll lose him altogether."
  :barley => "They’ve got a toe in. Don’t move anybody for a week."
  :apples => "Half the orchard is humming. They need a week for the other half."
  else    => "A good beginning. Keep them together."
}

table warning(harvest: Harvest) -> Str {
  :trout    => "The brook’s the color of tea. Another week of slush and it’ll be gravy."
  :hay      => "There are skid marks all down my meadow. It won’t stand another week."
  :cabbages => "Somebody in a long coat is nibbling my rows. They won’t survive a third week."
  else      => "Those two will be the ruin of me. Part them soon."
}

table thanks(harvest: Harvest) -> Str {
  :syrup    => "Cold nights, bright days, and the sap is galloping. Sorry this note is sticky."
  :trout    => "Good clear meltwater, right up to the bank. The trout send their regards."
  :wool     => "Fleece to spin, and all night to spin it. What size are your feet?"
  :hay      => "Shower, shine, shower, shine. Lovely grass. Has anyone seen the dog?"
  :honey    => "The hives are warm and singing. I have put you in my prayers, near the top."
  :barley   => "Rooted like teeth, every one. You’d make a farmer, if you ever went outdoors."
  :apples   => "Every flower has had a caller. I take back most of what I’ve said about you."
  :potatoes => "Frost has crumbled them clods like cake. The spade goes in by itself."
  :cabbages => "The hares have seen the Wolf and emigrated. Providence is very odd."
  :flour    => "Every cloud in the county has been blown into my millpond. The wheel’s turning!"
  :weddings => "Four couples went to look at the orchard at dusk. None of them can describe it."
}

table regret(harvest: Harvest) -> Str {
  :syrup    => "Ninety buckets I hung out. I’ve collected one moth."
  :trout    => "No thaw, no brook. I am carrying my passengers across."
  :wool     => "It takes a fleece and a long night both, dear. I’ve had to unravel the cat’s bed."
  :hay      => "Grass wants wetting and warming by turns. My horse would like a word."
  :honey    => "My hives have not had one warm working day. I forgive you, as I’m obliged to."
  :barley   => "Nothing’s taken root. I have a scarecrow on full pay guarding nothing."
  :apples   => "Did nobody ever explain to you about the flowers and the bees?"
  :potatoes => "Nothing’s broke the clods, so the clods have broke my spade. Bill enclosed."
  :cabbages => "Nobody frightened the hares. They have started bringing friends."
  :flour    => "The clouds never got as far as my pond. I’m grinding my teeth, for want of corn."
  :weddings => "No dusk under the boughs, so no proposals. I had already bought the hat."
}

table outrage(harvest: Harvest) -> Str {
  :syrup    => "The rain froze as it fell, and my maples snapped like barley sugar."
  :trout    => "The brook is solid slush. The trout have left on foot."
  :wool     => "The flock saw that napkin, and their wool fell out from fright."
  :hay      => "They’ve made a mudslide of my meadow, and they’re charging for turns."
  :honey    => "One bedtime story, and the whole hive is snoring. I can’t wake them."
  :barley   => "Frost got at the little ones with no blanket on. Black as bootlaces, they are."
  :apples   => "He kissed her hand and the whole orchard turned brown. I hope you like turnips."
  :potatoes => "With no wind to dry it, the field is soup. Not even potato soup."
  :cabbages => "Eaten to the stalk. The gentleman in the coat has three green chins."
  :flour    => "Rain on snow! My wheel was last seen passing through the next parish."
  :weddings => "Every petal has blown away, and so has young Albert, in mid-proposal."
}
