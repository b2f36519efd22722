// Every stamp of the season, in the order that it was given.
import fields
import extra/data_table
import ../art/figures { Face }
import ../game
import ../words/phrases

data Line { number: Int }
Line is fields.Fields

pub view StampLog() {
  live columns = [
    data_table.column("number", "Week", sortable: false),
    data_table.column("stamps", "Your order of stamps", sortable: false, has_data: false),
    data_table.column("redo", "Second thoughts?", sortable: false, has_data: false),
  ]
  live lines = game.season.past.map(week => Line { number: week.number })
  live table = data_table.table(@lines, line => "{line.number}", @columns)

  <data_table.Table table={@table} label="Your order of stamps" cards={false} class="stamp-log">
    view cell(line, field) {
      match field {
        "number" => "{line.number}"
        "stamps" => <Stamps number={line.number}/>
        else => <button class="link" on.click={game.go_back(line.number)}>
          "Redo from week {line.number}"
        </button>
      }
    }
  </data_table.Table>
}

view Stamps(number: Int) {
  <div class="given">
    week = game.season.past.get(number - 1) else return
    if week.stamps.size == 0 { <i>"None"</i> }
    for who, stamp in week.stamps {
      <span class="entry {stamp.name}">
        <Face who={who}/>"{phrases.impression(stamp)} {who.title}"
      </span>
    }
  </div>
}
