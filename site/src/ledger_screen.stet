// Everyone's time off, for planners and supervisors.
import extra/data_table { DataTable }
import ../../share/words
import ../../src/compensation
import ./layout { Shell }

view LedgerScreen() at "/time-off" in Shell {
  live accounts = await Server.compensation.ledger()
  live columns = [
    data_table.column("name", "Officer"),
    data_table.column("unseen", "Latest changes", numeric: false, searchable: false),
    data_table.column("earned", "Earned", searchable: false),
  ]
  live table = data_table.table(@accounts, account => account.id, @columns, default_sort: "name")

  <title>"Time off"</title>
  <header>
    <hgroup>
      <h1>"Time off"</h1>
      <p>"What changes to the roster have earned. Each officer sees only their own."</p>
    </hgroup>
  </header>
  <dl class="stats">
    <div><dt>"Earned in all"</dt><dd>{words.minutes(@accounts.sum(it => it.earned))}</dd></div>
  </dl>
  <DataTable table={@table} label="Time off" empty="There are no officers yet.">
    view cell(account, field) {
      match field {
        "name" => <a class="row-link" href="/time-off/{account.id}">{account.name}</a>
        "unseen" => <SeenStatus is_seen={account.unseen == 0}/>
        else => "{words.minutes(account.earned)}"
      }
    }
  </DataTable>
}

pub view SeenStatus(is_seen: Bool) {
  if is_seen {
    <span class="status success">"Seen"</span>
  } else {
    <span class="status warning">"Not seen"</span>
  }
}
