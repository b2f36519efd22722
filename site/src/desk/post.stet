// The villagers' letters, with the newest on top.
import ../art/emblems { Emblem }
import ../game
import ../rules/outlook { Letter }
import ../rules/travelers { Roll }
import ../words/letters

pub view Post() {
  // The key scrolls the pile back to its top each week.
  <section key={game.week.number} class="post" aria-label="The post" tabindex="0">
    for number in reverse 1..=game.rolls.size { <Delivery rolls={game.rolls[..number]}/> }
    <Welcome/>
  </section>
}

view Delivery(rolls: [Roll]) {
  live delivered = outlook.letters(game.year, rolls)

  <h2>"Post from week {rolls.size}"</h2>
  if @delivered.is_empty() { <p class="no-post">"Nobody wrote."</p> }
  for letter in @delivered { <Note letter={letter} rolls={rolls}/> }
}

view Note(letter: Letter, rolls: [Roll]) {
  <article class="letter news-{letter.news.name}">
    <Emblem harvest={letter.harvest} is_good={letter.news is not :missed | :spoiled}/>
    <h3>"{letters.heading(letter.news)}: {letter.harvest.title}"</h3>
    <p>{letters.body(letter)}</p>
    <cite>{letters.sender(letter.harvest)}</cite>
    <small>{letters.reason(letter, game.year, rolls)}</small>
  </article>
}

view Welcome() {
  <article class="letter">
    <h3>"To the new clerk"</h3>
    <p>"The dancers have come to chase Winter out, but somebody has to do the paperwork."</p>
    <p>
      "Pick a traveler and stamp their papers, then open the gate. All who are in town after that spend the week together."
    </p>
    <p>
      "Our harvests hang on who meets whom. Don’t be hasty: Winter’s lot have their uses, and nobody who goes comes back."
    </p>
    <cite>"The Mayor of Little Thawing"</cite>
  </article>
}
