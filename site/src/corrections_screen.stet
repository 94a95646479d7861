// Every correction, in a table that can be searched, filtered and sorted.
import icons { Icon }
import locale
import extra/data_table { DataTable, FilterOption, Query }
import ../../src/account
import ../../src/corrections { Listed, Status }
import ./layout { Shell }

view CorrectionsScreen(
  edit search: Text = "",
  edit filter: Text = "",
  edit sort: Text = "",
  edit page: Int = 1,
  edit page_size: Int = 50,
) at "/corrections" in Shell {
  live listed = await Server.corrections.list()
  live is_on_committee = await Server.account.is_on_committee()
  live query = Query {
    search: @search,
    filter: @filter,
    sort: @sort,
    page: @page,
    page_size: @page_size,
  }

  live columns = correction_columns()
  live table = data_table.table(
    @listed,
    row => row.id,
    @columns,
    @query,
    on.query: (@search, @filter, @sort, @page, @page_size) = value.parts(),
  )

  <title>"Corrections"</title>
  <header>
    <hgroup>
      <h1>"Corrections"</h1>
      <p>"The committee's readings, for every printing."</p>
    </hgroup>
    if @is_on_committee {
      <a class="button primary" href="/corrections/new">
        <Icon name={icons.plus}/>"Record a correction"
      </a>
    }
  </header>
  if @listed.is_empty() {
    <p class="empty">"The committee hasn't recorded any corrections yet."</p>
  } else {
    <DataTable table={@table} label="Corrections">
      view cell(row, field) {
        <Cell row={row} field={field} text={@table.cell_text(row, field)}/>
      }
    </DataTable>
  }
}

fn correction_columns() -> List<data_table.Column> {
  statuses = Status.all.map(status => FilterOption { value: status.name, label: status.label })
  [
    data_table.column("song", "Song", filter: true, cell_class: "wraps"),
    data_table.column("measure", "Measure", numeric: true),
    data_table.column("voice", "Voice", filter: true),
    data_table.column("subject", "What", cell_class: "wraps"),
    data_table.column("reading", "Right reading", cell_class: "wraps"),
    data_table.column("wrong_in", "Wrong in", cell_class: "wraps"),
    data_table.column("status", "Status", filter: true, options: statuses),
    data_table.column("changed", "Changed", searchable: false),
  ]
}

view Cell(row: Listed, field: Str, text: Str) {
  match field {
    "song" => <a class="row-link" href="/corrections/{row.id}">{row.song}</a>
    "reading" => if row.status is :withdrawn { <del>{text}</del> } else { <strong>{text}</strong> }
    "wrong_in" if text.is_empty() => "–"
    "status" => <span
      class="badge"
      class.warning={row.status is :unchecked}
      class.success={row.status is :in_force}
    >
      {row.status.label}
    </span>
    "changed" => "{locale.moment_date(row.changed, :month_and_day)}"
    else => "{text}"
  }
}
