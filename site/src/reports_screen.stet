// A conductor's own reports, or for the committee, everyone's.
import icons { Icon }
import locale
import extra/data_table { DataTable, FilterOption, Query }
import ../../src/account
import ../../src/reports { ListedReport, Outcome }
import ./layout { Shell }

view ReportsScreen(
  edit search: Text = "",
  edit filter: Text = "",
  edit sort: Text = "",
  edit page: Int = 1,
  edit page_size: Int = 25,
) at "/reports" in Shell {
  live listed = await Server.reports.list()
  live is_on_committee = await Server.account.is_on_committee()
  live query = Query {
    search: @search,
    filter: @filter,
    sort: @sort,
    page: @page,
    page_size: @page_size,
  }

  live columns = report_columns(shows_sender: @is_on_committee)
  live table = data_table.table(
    @listed,
    row => row.id,
    @columns,
    @query,
    on.query: (@search, @filter, @sort, @page, @page_size) = value.parts(),
  )

  <title>"Reports"</title>
  <header>
    <hgroup>
      <h1>"Reports"</h1>
      if @is_on_committee {
        <p>"Mistakes that conductors have found. Those waiting for an answer come first."</p>
      } else {
        <p>"Mistakes that you've told the committee about, and its answers."</p>
      }
    </hgroup>
    <a class="button" class.primary={not @is_on_committee} href="/reports/new">
      <Icon name={icons.flag}/>
      "Report a mistake"
    </a>
  </header>
  if @listed.is_empty() {
    <p class="empty">"There are no reports yet."</p>
  } else {
    <DataTable table={@table} label="Reports">
      view cell(row, field) {
        <Cell row={row} field={field} text={@table.cell_text(row, field)}/>
      }
    </DataTable>
  }
}

fn report_columns(shows_sender: Bool) -> List<data_table.Column> {
  outcomes = Outcome.all.map(outcome => FilterOption { value: outcome.name, label: outcome.label })
  [
    data_table.column("song", "Song", filter: true, cell_class: "wraps"),
    data_table.column("measure", "Measure", numeric: true),
    data_table.column("voice", "Voice"),
    data_table.column("subject", "What", cell_class: "wraps"),
    data_table.column("printing", "Printing", cell_class: "wraps"),
    data_table.column("sender", "From", hidden: not shows_sender, cell_class: "wraps"),
    data_table.column("sent", "Sent", searchable: false),
    data_table.column("outcome", "Answer", filter: true, options: outcomes),
  ]
}

view Cell(row: ListedReport, field: Str, text: Str) {
  match field {
    "song" => <a class="row-link" href="/reports/{row.id}">{row.song}</a>
    "sent" => "{locale.moment_date(row.sent, :month_and_day)}"
    "outcome" => <OutcomeBadge outcome={row.outcome}/>
    else => "{text}"
  }
}

pub view OutcomeBadge(outcome: Outcome) {
  <span class="badge" class.warning={outcome is :waiting} class.success={outcome is :accepted}>
    {outcome.label}
  </span>
}
