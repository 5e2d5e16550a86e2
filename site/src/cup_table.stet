// The team cup, as it was posted and as it should have been.
import fields
import extra/data_table
import ./cup
import ./field { Runner, School }

data TeamScore { school: School, posted: Int?, really: Int? }
TeamScore is fields.Fields

pub view CupTable(posted: List<Runner>, really: List<Runner>) {
  var query = data_table.Query {}

  // The table leaves level schools as it's given them, so they're ranked for the column that sorts
  // it.
  live ranking = cup.ranking(if @query.order("posted").field == "really" { really } else { posted })
  live teams = @ranking.map(school => TeamScore {
    school,
    posted: cup.score(school, posted),
    really: cup.score(school, really),
  })

  live columns = [
    data_table.column("school", "School"),
    data_table.column("posted", "Posted"),
    data_table.column("really", "Really"),
  ]
  live table = data_table.table(
    @teams,
    it => it.school.title,
    @columns,
    @query,
    default_sort: "posted",
    on.query: @query = value,
  )

  <p class="cup-verdict">{verdict(cup.winner(posted), cup.winner(really))}</p>
  <data_table.Table table={@table} label="Team scores" cards={false} class="scores">
    view cell(team, column) {
      match column {
        "school" => {
          <span class="swatch kit-{team.school.name}"></span>
          {team.school.title}
        }
        "posted" => "{points(team.posted)}"
        else => "{points(team.really)}"
      }
    }
  </data_table.Table>
  <small class="muted">
    "A school scores the sum of its first four places, and the lowest wins. In a tie, the school "
    "whose fourth runner is ahead wins."
  </small>
}

fn points(score: Int?) -> Text {
  if score is some(sum) { "{sum}" } else { "no team" }
}

fn verdict(posted: School?, really: School?) -> Text {
  holder = posted else return "No school has four runners placed, so the cup stays in its box."
  rightful = really else holder
  if holder == rightful { return "{holder.title} take the cup, and they earned it." }
  "{holder.title} take the cup, but {rightful.title} really won it."
}

expect verdict(:ashgrove, :thornhill) == "Ashgrove take the cup, but Thornhill really won it."
