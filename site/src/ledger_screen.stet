// Everyone's time off, for planners and supervisors.
import extra/data_table { DataTable }
import ../../share/words
import ../../src/compensation
import ./layout { Shell }

view LedgerScreen() at "/time-off" in Shell {
  live accounts = await Server.compensation.ledger()
  live columns = [
    data_table.column("name", "Officer"),
    data_table.column("unseen", "Latest changes", numeric: false, searchable: false),
    data_table.column("earned", "Earned", searchable: false),
    data_table.column("taken", "Taken", searchable: false),
    data_table.column("left", "Left", searchable: false),
  ]
  live table = data_table.table(@accounts, account => account.id, @columns, default_sort: "name")

  <title>"Time off"</title>
  <header>
    <hgroup>
      <h1>"Time off"</h1>
      <p>"What changes to the roster have earned. Each officer sees only their own."</p>
    </hgroup>
  </header>
  <Totals earned={@accounts.sum(it => it.earned)} taken={@accounts.sum(it => it.taken)}/>
  <DataTable table={@table} label="Time off" empty="There are no officers yet.">
    view cell(account, field) {
      match field {
        "name" => <a class="row-link" href="/time-off/{account.id}">{account.name}</a>
        "unseen" => <SeenStatus is_seen={account.unseen == 0}/>
        "earned" => "{words.minutes(account.earned)}"
        "taken" => "{words.minutes(account.taken)}"
        else => <strong>{words.minutes(account.left)}</strong>
      }
    }
  </DataTable>
}

pub view SeenStatus(is_seen: Bool) {
  if is_seen {
    <span class="status success">"Seen"</span>
  } else {
    <span class="status warning">"Not seen"</span>
  }
}

pub view Totals(earned: Int, taken: Int) {
  <dl class="stats">
    <div><dt>"Left to take"</dt><dd>{words.minutes(earned - taken)}</dd></div>
    <div><dt>"Earned"</dt><dd>{words.minutes(earned)}</dd></div>
    <div><dt>"Taken"</dt><dd>{words.minutes(taken)}</dd></div>
  </dl>
}
