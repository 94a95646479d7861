// The committee's view of every choir. For anyone else the query is refused.
import extra/data_table { DataTable }
import ../../src/progress { ChoirProgress }
import ./layout { Shell }

view ProgressScreen() at "/progress" in Shell {
  live choirs = await Server.progress.of_choirs()
  live columns = [
    data_table.column("name", "Choir", cell_class: "wraps"),
    data_table.column("conductors", "Conductors", cell_class: "wraps"),
    data_table.column("printing", "Main printing", filter: true, cell_class: "wraps"),
    data_table.column("left", "To mark", numeric: true),
    data_table.column("erasures", "Of those, to erase", numeric: true),
    data_table.column("done", "Done", numeric: true),
    data_table.column("unchecked", "Not checked", numeric: true),
    data_table.column("songs", "Songs sung", numeric: true),
  ]
  live table = data_table.table(@choirs, row => row.id, @columns)

  <title>"Progress"</title>
  <header>
    <hgroup>
      <h1>"Progress"</h1>
      <p>"How far each choir has got with its books."</p>
    </hgroup>
  </header>
  if @choirs.is_empty() {
    <p class="empty">"No conductor has added a choir yet."</p>
  } else {
    <Totals choirs={@choirs}/>
    <DataTable table={@table} label="Choirs">
      view cell(row, field) {
        match field {
          "name" => <a class="row-link" href="/choirs/{row.id}">{row.name}</a>
          "erasures" if row.erasures > 0 => <span class="badge danger">{row.erasures}</span>
          "songs" if row.songs == 0 => <span class="badge warning">"None"</span>
          else => "{@table.cell_text(row, field)}"
        }
      }
    </DataTable>
  }
}

view Totals(choirs: [ChoirProgress]) {
  <dl class="stats" style.margin-block-end="1rem">
    <div><dt>"Choirs"</dt><dd>{choirs.size}</dd></div>
    <div>
      <dt>"Have every correction"</dt>
      <dd>{choirs.count(choir => choir.songs > 0 and choir.left == 0 and choir.unchecked == 0)}</dd>
    </div>
    <div><dt>"Have places to mark"</dt><dd>{choirs.count(choir => choir.left > 0)}</dd></div>
    <div><dt>"Have marks to erase"</dt><dd>{choirs.count(choir => choir.erasures > 0)}</dd></div>
  </dl>
}
