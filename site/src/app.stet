import ./art/figures { Figure }
import ./rules/travelers { Traveler }

view Page() {
  <main>
    <h1>"Customs at Winter’s End"</h1>
    for who in Traveler.all {
      <svg viewBox="-45 -120 90 125" width="200" role="img" aria-label={who.title}>
        <Figure who={who}/>
      </svg>
    }
  </main>
}
