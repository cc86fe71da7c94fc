// The planners' table of open suggestions. For anyone else the query is refused.
import extra/data_table { DataTable, Query }
import widgets/relative_time { RelativeTime }
import ../../share/visible { without_invisibles }
import ../../src/desk { DeskRow }
import ./district_tag { DistrictTag }
import ./layout { Shell }

view DeskScreen() at "/desk" in Shell {
  live rows = await Server.desk.open_suggestions()
  live unanswered = @rows.filter(row => row.replies == 0)

  <title>"Planning desk"</title>
  <main class="flow">
    <hgroup>
      <h1>"Planning desk"</h1>
      <p>"Open a suggestion to reply to it or retire it."</p>
    </hgroup>
    <dl class="stats">
      <div><dt>"Open suggestions"</dt><dd>{@rows.size.with_commas()}</dd></div>
      <div><dt>"Waiting for a reply"</dt><dd>{@unanswered.size.with_commas()}</dd></div>
      <div>
        <dt>"Waiting in the top ten"</dt>
        <dd>"{@unanswered.count(row => row.place is not none)}"</dd>
      </div>
    </dl>
    <DeskTable rows={@rows}/>
  </main>
}

view DeskTable(rows: List<DeskRow>) {
  var only_waiting = false
  var query = Query {}
  live shown = rows.filter(row => not @only_waiting or row.replies == 0)
  live columns = [
    data_table.column("title", "Suggestion", cell_class: "wrap", also_shows: ["searchable"]),
    data_table.column("place", "Place"),
    data_table.column("supporters", "Supporters"),
    data_table.column("listed_under", "District", filter: true),
    data_table.column("author", "Posted by"),
    data_table.column("posted_at", "Posted", searchable: false),
    data_table.column("replies", "Replies"),
  ]
  live table = data_table.table(
    @shown,
    row => row.id,
    @columns,
    query: @query,
    default_sort: "place",
    on.query: @query = Query { ..value, search: without_invisibles(value.search) },
  )

  <DataTable table={@table} label="Open suggestions" empty="There's nothing here for you to do.">
    view filters() {
      <label><input type="checkbox" checked={edit @only_waiting}/>"Only those waiting"</label>
    }
    view cell(row, field) {
      match field {
        "title" => <a class="row-link" href="/suggestions/{row.id}">{row.title}</a>
        "listed_under" => <DistrictTag district={row.district}/>
        "posted_at" => <RelativeTime at={row.posted_at} is_past={true}/>
        "replies" if row.replies == 0 => <span class="badge warning">"Waiting"</span>
        else => "{@table.cell_text(row, field)}"
      }
    }
  </DataTable>
}
