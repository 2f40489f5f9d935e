// Everyone's time off, for planners and supervisors.
import extra/data_table { DataTable }
import ../../share/words
import ../../src/account
import ../../src/board
import ../../src/compensation
import ../../src/waiting
import ./layout { Shell }
import ./waiting_table { WaitingTable }

view LedgerScreen() at "/time-off" in Shell {
  live accounts = await Server.compensation.ledger()
  live queue = await Server.waiting.list()
  live leavers = await Server.board.leavers()
  live me = await Server.account.me()
  live columns = [
    data_table.column("name", "Officer"),
    data_table.column("unseen", "Latest changes", numeric: false, searchable: false),
    data_table.column("earned", "Earned", searchable: false),
    data_table.column("taken", "Taken", searchable: false),
    data_table.column("left", "Left", searchable: false),
  ]
  live table = data_table.table(@accounts, it => it.id, @columns, default_sort: "name")

  <title>"Time off"</title>
  <header>
    <hgroup>
      <h1>"Time off"</h1>
      <p>"What changes to the roster have earned. Each officer sees only their own."</p>
    </hgroup>
  </header>
  <Totals earned={@accounts.sum(it => it.earned)} taken={@accounts.sum(it => it.taken)}/>
  <WaitingTable queue={@queue} leavers={@leavers} me={@me}/>
  <section>
    <h2>"Balances"</h2>
    <DataTable table={@table} label="Time off" empty="There are no officers yet.">
      view cell(totals, field) {
        match field {
          "name" => <a class="row-link" href="/time-off/{totals.id}">{totals.name}</a>
          "unseen" => <SeenStatus is_seen={totals.unseen == 0}/>
          "earned" => "{words.minutes(totals.earned)}"
          "taken" => "{words.minutes(totals.taken)}"
          else => <strong>{words.minutes(totals.left)}</strong>
        }
      }
    </DataTable>
  </section>
}

pub view SeenStatus(is_seen: Bool) {
  if is_seen {
    <span class="status success">"Seen"</span>
  } else {
    <span class="status warning">"Not seen"</span>
  }
}

pub view Totals(earned: Int, taken: Int) {
  <dl class="stats">
    <div><dt>"Left to take"</dt><dd>{words.minutes(earned - taken)}</dd></div>
    <div><dt>"Earned"</dt><dd>{words.minutes(earned)}</dd></div>
    <div><dt>"Taken"</dt><dd>{words.minutes(taken)}</dd></div>
  </dl>
}
