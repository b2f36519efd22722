// The almanac, which tells the year that followed from the clerk's stamps.
import ../art/emblems { Emblem }
import ../desk/register { Overlap, Register }
import ../game
import ../link { CopyLinks }
import ../rules/harvests { Harvest, at_stake, gathered }
import ../unsaved { Unsaved }
import ../words/chronicle { Quarter }
import ../words/phrases
import ./plates { Plate, WheelOfTheYear }
import ./stamp_log { StampLog }

pub view Almanac() {
  <article class="almanac">
    <Unsaved/>
    <TitlePage/>
    for quarter in Quarter.all { <Chapter quarter={quarter}/> }
    <section class="chapter">
      <h3>"How it came about"</h3>
      <Register season={game.season}/>
      <StampLog/>
    </section>
    <footer>
      if game.year.next() is some(next) {
        <button class="brass" on.click={game.turn_to(next)}>"On to {next.title()}"</button>
      } else {
        grade = game.year.grade()
        <button class="brass" on.click={_ = game.draw(grade)}>
          "On to another {grade.name} year"
        </button>
      }
    </footer>
  </article>
}

view TitlePage() {
  live good = gathered(game.year, game.rolls)
  live total = at_stake(game.year).size

  <header class="title-page" tabindex="-1" autofocus>
    <div>
      <p class="imprint">"The Little Thawing Almanac"</p>
      <h2>{game.year.title()}</h2>
      <p class="score">"{@good.size} of {@total} harvests gathered"</p>
      <p class="verdict">
        "{chronicle.verdict(@good.size, @total)} {chronicle.dancers_word(game.season)}"
      </p>
      <footer>
        <button on.click={game.close_almanac()}>"Back to the desk"</button>
        if game.year is :numbered(_) { <CopyLinks season={game.season}/> }
      </footer>
    </div>
    <WheelOfTheYear/>
  </header>
}

view Chapter(quarter: Quarter) {
  <section class="chapter {quarter.name}">
    <h3>{quarter.title}</h3>
    <Plate quarter={quarter}/>
    <p class="opening">{chronicle.opening(game.season, quarter)}</p>
    <div class="months">
      for harvest in at_stake(game.year) {
        if chronicle.quarter_of(harvest) == quarter { <Month harvest={harvest}/> }
      }
      if quarter == :winter { <February/> }
    </div>
  </section>
}

view Month(harvest: Harvest) {
  live outcome = harvest.outcome(game.rolls)
  live is_good = @outcome is :good
  live needed = harvest.need().meeting

  <section class="month of-{harvest.name}" class.failed={not @is_good}>
    <header>
      <Emblem harvest={harvest} is_good={@is_good}/>
      <div>
        <p class="imprint">{harvest.month}</p>
        <h4>
          if @is_good { "{harvest.title} in plenty" } else { "No {harvest.title.lower_ascii()}" }
        </h4>
      </div>
    </header>
    <p class="story">{chronicle.story(harvest, @outcome)}</p>
    if @is_good {
      <figure>
        <figcaption>
          <b>"The meeting to thank"</b><p>"{phrases.met(@needed, @needed.weeks(game.rolls))}."</p>
        </figcaption>
        <Overlap season={game.season} meeting={@needed}/>
      </figure>
    }
    for fault in @outcome.faults() {
      <figure>
        <figcaption>
          <b>{chronicle.charge(fault.blame)}</b>
          <p>{chronicle.evidence(harvest, fault, game.year)}</p>
        </figcaption>
        <Overlap season={game.season} meeting={fault.meeting}/>
      </figure>
    }
  </section>
}

view February() {
  <section class="month">
    <header><div><p class="imprint">"February"</p><h4>"Bells on the road"</h4></div></header>
    <p class="story">
      "The masks came down from the rafters, the moths were shaken out of the fur, and a queue began to form at the gate. Somebody went to wake the clerk."
    </p>
  </section>
}
