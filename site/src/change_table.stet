// A table of priced changes, for the draft and for a revision that's been published.
import fields
import extra/data_table
import ../../share/words
import ../../src/outlook { ShownChange }
import ./shifts { BeforeAndAfter }

pub data ChangeRow { officer_id: Text, name: Text, change: ShownChange }

pub ChangeRow is fields.Fields

// `extra` draws the last cell of each row.
pub view ChangeTable(rows: List<ChangeRow>, extra_label: Str, extra: view(ChangeRow)) {
  live columns = [
    data_table.column("name", "Officer"),
    data_table.column("change.day", "Day"),
    data_table.column("duty", "Change", has_data: false),
    data_table.column("change.notice", "Notice", searchable: false),
    data_table.column("change.minutes", "Time off", searchable: false),
    data_table.actions_column(extra_label, width: 110),
  ]
  live table = data_table.table(
    rows,
    row => "{row.officer_id} {row.change.day}",
    @columns,
    default_sort: "change.day,name",
  )

  if rows.size > 10 { <data_table.Toolbar table={@table}/> }
  <data_table.Table table={@table} label="Changes">
    view cell(row, field) {
      match field {
        "name" => "{row.name}"
        "change.day" => <a href="/roster?week={row.change.day}">{words.day(row.change.day)}</a>
        "duty" => <BeforeAndAfter change={row.change}/>
        "change.notice" => "{words.length(1m * row.change.notice)}"
        "change.minutes" => {
          <span class.earned={row.change.minutes > 0}>{words.minutes(row.change.minutes)}</span>
          <small class="working muted">{shifts.working(row.change)}</small>
        }
        else => extra(row)
      }
    }
  </data_table.Table>
  if rows.size > 25 { <data_table.Footer table={@table}/> }
}
