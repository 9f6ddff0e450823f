// Goes under the winner, for friends to go over who bluffed whom.
import fields
import extra/data_table { Query }
import ../../share/field { Field }
import ../../share/names
import ../../share/recap { Row, Taking }
import ../../src/watching { RaceView }
import ./naming { entrants_of, name_of }

const dash = "—"

// A row, in words.
data Line {
  at: Int,
  round: Int,
  boaster: Text,
  horse: Text,
  boasted: Int,
  taker: Text,
  choice: Text,
  stake: Text,
  verdict: Text,
}

Line is fields.Fields

pub view BoastList(race: RaceView, field: Field) {
  live rows = recap.rows(field.log, entrants_of(race), race.my_outcomes)

  // They're all on one page, so that none has to be looked for.
  live table = data_table.table(
    @rows.map(row => line(race, row)),
    it => "{it.at}",
    columns(field.is_staked),
    Query { page_size: max(@rows.size, 1) },
  )

  <div class="stack boast-list">
    <h2>"The boasts"</h2>
    if @rows.is_empty() {
      <p class="muted">"Nobody boasted."</p>
    } else {
      if recap.best_bluffers(@rows) is some(best) {
        bluffers = best.authors.map(author => name_of(race, author)).join(", ")
        <p class="best-bluffer">"Best bluffer: {bluffers} ({best.bluffs})"</p>
      }
      if @rows.any(is_between_others) {
        <small class="muted">
          "Only a stake's two riders see how it came out. The best bluffer goes by the stakes that you were in."
        </small>
      }
      <data_table.Table table={@table} label="The boasts" cards={false} class="boast-rows"/>
    }
  </div>
}

fn is_between_others(row: Row) -> Bool {
  row.taking is some(it) and it.choice is not none and it.was_honest is none
}

fn columns(is_staked: Bool) -> List<data_table.Column> {
  var all: List<(Str, Str)> = [
    ("round", "Round"), ("boaster", "Boaster"), ("horse", "Horse"), ("boasted", "Boast"),
    ("taker", "Taken by"),
  ]

  if is_staked { all.extend([("choice", "Choice"), ("stake", "Stake")]) }
  all.push(("verdict", "Verdict"))
  all.map(((name, label)) => data_table.column(name, label, sortable: false))
}

fn line(race: RaceView, row: Row) -> Line {
  Line {
    at: row.at,
    round: row.round,
    boaster: name_of(race, row.boaster),
    horse: names.horse(row.horse),
    boasted: row.boasted,
    taker: row.taking.map(it => name_of(race, it.taker)) else "Nobody took it",
    choice: match row.taking?.choice {
      some(:trust) => "Took their word"
      some(:call) => "Called the bluff"
      none => dash
    },
    stake: match row.taking?.was_honest {
      some(true) => "Honest"
      some(false) => "A lie"
      none => dash
    },
    verdict: row.taking.map(it => verdict_of(race, it)) else dash,
  }
}

fn verdict_of(race: RaceView, taking: Taking) -> Text {
  judgment = taking.judgment else return dash
  said = if judgment.verdict is :honest { "Called honest" } else { "Cried foul" }
  if judgment.judge == taking.taker { said } else { "{said} ({name_of(race, judgment.judge)})" }
}
