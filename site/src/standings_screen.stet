// Who wins, and whose word is good.
import extra/data_table
import ../../share/typed { isolated }
import ../../src/standings
import ./layout { Shell }

view StandingsScreen() at "/standings" in Shell {
  live rows = await Server.standings.list()
  live columns = [
    data_table.column("name", "Rider"),
    data_table.column("races", "Races", numeric: true),
    data_table.column("wins", "Wins", numeric: true),
    data_table.column("boasts", "Boasts", numeric: true),
    data_table.column("honest", "Called honest", numeric: true),
    data_table.column("foul", "Called foul", numeric: true),
  ]
  live table = data_table.table(@rows, row => row.id, @columns, is_paged: false)

  <title>"Standings"</title>
  <hgroup>
    <h1>"Standings"</h1>
    <p>"You and your rivals, over the races that you've finished together."</p>
  </hgroup>
  if @rows.is_empty() {
    <p class="empty">"Finish a race, and you'll see here who wins and whose word is good."</p>
  } else {
    <data_table.Table table={@table} label="Standings">
      view cell(row, field) { {isolated(@table.cell_text(row, field))} }
    </data_table.Table>
  }
}
