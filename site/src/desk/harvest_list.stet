// The village's list of harvests, with who must meet and who mustn't, and how each stands.
import fields
import extra/data_table
import ../art/emblems { Emblem }
import ../art/figures { Face }
import ../game
import ../rules/harvests { Danger, Harvest, Need, as_told, at_stake, can_happen }
import ../rules/meetings { Meeting }
import ../rules/outlook { Outlook, outlook_for }
import ../rules/years { Year }

data Line { harvest: Harvest }
Line is fields.Fields

pub view HarvestList() {
  live columns = [("harvest", "Harvest"), ("need", "Must meet"), ("danger", "Keep apart")].map(
    ((field, label)) => data_table.column(field, label, sortable: false, has_data: false)
  )
  live lines = at_stake(game.year).map(harvest => Line { harvest })
  live table = data_table.table(@lines, line => "{line.harvest.name}", @columns)

  <data_table.Table table={@table} label="Harvests" cards={false} class="harvest-list">
    view cell(line, field) {
      match field {
        "harvest" => <Standing harvest={line.harvest}/>
        "need" => <MustMeet need={line.harvest.need()}/>
        else => <KeepApart danger={line.harvest.danger()}/>
      }
    }
  </data_table.Table>
}

table outlook_word(outlook: Outlook, is_over: Bool) -> Str {
  :waiting  | _     => "waiting"
  :promised | false => "on course"
  :promised | true  => "safe"
  :missed   | _     => "missed"
  :spoiled  | _     => "spoiled"
}

view Standing(harvest: Harvest) {
  live standing = outlook_for(harvest, game.year, game.rolls)

  <div class="entry standing" class.done={@standing == :promised} class.lost={@standing.is_lost()}>
    <Emblem harvest={harvest} is_good={not @standing.is_lost()}/>
    <div><b>{harvest.title}</b><small>{outlook_word(@standing, game.season.is_over())}</small></div>
  </div>
}

view MustMeet(need: Need) {
  live count = min(need.meeting.weeks(game.rolls).size, need.at_least)

  <div class="need" class.done={@count == need.at_least}>
    <Pair meeting={need.meeting} terms="{@count} of {need.at_least.with_noun("week", "weeks")}"/>
  </div>
}

view KeepApart(danger: Danger) {
  live count = danger.meeting.weeks(game.rolls).size

  <div class="clash" class.lost={@count > danger.at_most}>
    if can_happen(danger.meeting, game.year) {
      <Pair meeting={danger.meeting} terms={danger_terms(danger, game.year, @count)}/>
    } else {
      <small>"nobody this year"</small>
    }
  </div>
}

view Pair(meeting: Meeting, terms: Str) {
  <div class="entry pair" class.relevant={meeting.involves(game.at_desk)}>
    <span class="faces"><Face who={meeting.first}/><Face who={meeting.second}/></span>
    <div>
      <span class="names">"{meeting.first.title} & {meeting.second.title}"</span>
      <small>{terms}</small>
    </div>
  </div>
}

fn danger_terms(danger: Danger, year: Year, count: Int) -> Text {
  if count > danger.at_most { return "met for {count.with_noun("week", "weeks")}" }
  if as_told(danger.meeting, year).chaperone is some(who) { return "unless {who.title} is in" }
  if danger.at_most == 0 { return "always" }
  "{(danger.at_most - count).with_noun("week’s", "weeks’")} grace left"
}
