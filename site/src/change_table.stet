// A table of priced changes, for the draft and for a revision that's been published.
import calls
import fields
import icons { Icon }
import extra/data_table
import ../../share/words
import ../../src/draft { Slot }
import ../../src/outlook { ShownChange }
import ../../src/planning
import ./ledger_screen { SeenStatus }
import ./shifts { BeforeAndAfter }

pub type Stage = drafted | published | seen

// The search reads only a row's fields, so `day` is the change's day as it's shown.
pub data ChangeRow { officer_id: Text, name: Text, day: Text, change: ShownChange, stage: Stage }

pub ChangeRow is fields.Fields

pub fn ChangeRow.new(officer_id: Text, name: Text, change: ShownChange, stage: Stage) -> ChangeRow {
  ChangeRow { officer_id, name, day: words.day(change.day), change, stage }
}

pub view ChangeTable(rows: List<ChangeRow>) {
  live columns = [
    data_table.column("name", "Officer"),
    data_table.column("change.day", "Day", also_shows: ["day"]),
    data_table.column(
      "duty",
      "Change",
      cell_class: "wrap",
      also_shows: ["change.was.post", "change.now.post"],
      has_data: false,
    ),
    data_table.column("change.notice", "Notice", searchable: false),
    data_table.column("change.minutes", "Time off", searchable: false),
    data_table.actions_column("Status", width: 110),
  ]
  live table = data_table.table(
    rows,
    row => "{row.officer_id} {row.change.day}",
    @columns,
    default_sort: "change.day,name",
  )

  <data_table.DataTable table={@table} label="Changes">
    view cell(row, field) {
      match field {
        "name" => "{row.name}"
        "change.day" => <a href="/roster?week={row.change.day}">{row.day}</a>
        "duty" => <BeforeAndAfter change={row.change}/>
        "change.notice" => "{words.length(1m * row.change.notice)}"
        "change.minutes" => {
          <span class.earned={row.change.minutes > 0}>{words.minutes(row.change.minutes)}</span>
          <small class="working muted">{shifts.working(row.change)}</small>
        }
        else => if row.stage is :drafted {
          <UndoButton row={row}/>
        } else {
          <SeenStatus is_seen={row.stage is :seen}/>
        }
      }
    }
  </data_table.DataTable>
}

view UndoButton(row: ChangeRow) {
  live decision = calls.deciding_on(Slot {
    officer_id: row.officer_id,
    day: row.change.day,
    published: row.change.was,
    planned: row.change.now,
  })

  <button
    class="ghost small"
    aria-label="Undo {row.name}, {row.day}"
    on.click={await Server.planning.set(@decision.seen, row.change.was)}
  >
    <Icon name={icons.undo_2}/>
    "Undo"
  </button>
}
