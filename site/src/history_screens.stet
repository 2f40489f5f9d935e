// The revisions that have been published, and one of them in full.
import extra/data_table
import ../../share/words
import ../../src/history
import ./change_table { ChangeRow, ChangeTable, Stage }
import ./layout { Shell }
import ./ledger_screen { SeenStatus }
import ./page_links { PageLinks }

view HistoryScreen(from: Int? = none) at "/published" in Shell {
  live listing = await Server.history.list(from)
  live columns = [
    data_table.column("reason", "Revision", sortable: false, cell_class: "wrap"),
    data_table.column("published", "Published", sortable: false),
    data_table.column("seen", "Seen by", has_data: false),
    data_table.column("changes", "Changes", sortable: false),
    data_table.column("minutes", "Cost", sortable: false),
  ]
  live table = data_table.table(@listing.revisions, revision => "{revision.number}", @columns)

  <title>"Published"</title>
  <header>
    <hgroup>
      <h1>"Published"</h1>
      <p>"Every revision that officers have been told of, and what it cost."</p>
    </hgroup>
  </header>
  <data_table.Table table={@table} label="Revisions" empty="Nothing has been published yet.">
    view cell(revision, field) {
      match field {
        "reason" => <a class="row-link" href="/published/{revision.number}">{title(revision)}</a>
        "published" => <span>
          {revision.published}<small class="muted">" by {revision.publisher}"</small>
        </span>
        "seen" => {
          <span class="status {if revision.seen_by == revision.officers { "success" } else { "warning" }}">
            "{revision.seen_by} of {revision.officers}"
          </span>
        }
        "changes" => "{revision.changes}"
        else => <span class.earned={revision.minutes > 0}>{words.minutes(revision.minutes)}</span>
      }
    }
  </data_table.Table>
  <PageLinks
    address="/published"
    items="revisions"
    is_newest={from is none}
    older={@listing.older}
  />
}

fn title(revision: history.Summary) -> Text {
  if revision.reason.is_blank() { return "Revision {revision.number}" }
  "Revision {revision.number}: {revision.reason}"
}

view RevisionScreen(number: Int) at "/published/{number}" in Shell {
  live details = await Server.history.one(number)
  live summary = @details.summary
  live rows = @details.recipients.flat_map(officer => officer.bulletin.changes.map(change => {
    stage: Stage = if officer.bulletin.is_seen { :seen } else { :published }
    ChangeRow(officer.id, officer.name, change, stage)
  }))

  <title>"Revision {number}"</title>
  <header>
    <hgroup>
      <h1>{title(@summary)}</h1>
      <p>"Published {@summary.published} by {@summary.publisher}"</p>
    </hgroup>
  </header>
  <dl class="stats">
    <div><dt>"Cost"</dt><dd>{words.minutes(@summary.minutes)}</dd></div>
    <div><dt>"Changes"</dt><dd>"{@summary.changes}"</dd></div>
    <div><dt>"Seen by"</dt><dd>"{@summary.seen_by} of {@summary.officers}"</dd></div>
  </dl>
  <ChangeTable rows={@rows}/>
}
