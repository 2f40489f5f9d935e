// The planners' week: a row for each officer, and a button for each day.
import calls { Seen }
import icons { Icon }
import time { Date }
import extra/data_table
import ../../share/shift { Shift }
import ../../share/words
import ../../src/board { Row, Week }
import ../../src/planning
import ./board_cell { DayButton }
import ./brushes { Brush, Brushes }
import ./day_editor { DayEditor }
import ./layout { Shell }
import ./repeat_menu { RepeatMenu }

view BoardScreen(week: Date? = none) at "/roster" in Shell {
  live board = await Server.board.week(week)
  live leavers = await Server.board.leavers()
  live sunday = @board.monday.plus_days(6) else @board.monday
  live cells = @board.rows.flat_map(row => row.cells)
  live changes = @cells.count(cell => cell.slot.planned != cell.slot.published)

  <title>"Roster"</title>
  <header>
    <hgroup>
      <h1>{words.period(@board.monday, @sunday)}</h1>
      <p role="status">
        if @changes == 0 {
          "This week is as officers were last told. Edits go into a private draft."
        } else {
          cost = words.minutes(@cells.sum(cell => cell.minutes))
          "This week has {@changes.with_noun("change", "changes")} in the draft, costing {cost} if published now."
        }
      </p>
    </hgroup>
    <div class="row">
      <a
        class="button icon"
        href="/roster?week={@board.monday.plus_days(-7) else @board.monday}"
        aria-label="Previous week"
      >
        <Icon name={icons.chevron_left}/>
      </a>
      <a class="button" href="/roster">"This week"</a>
      <a
        class="button icon"
        href="/roster?week={@board.monday.plus_days(7) else @board.monday}"
        aria-label="Next week"
      >
        <Icon name={icons.chevron_right}/>
      </a>
      if @sunday >= @board.today { <RepeatMenu monday={@board.monday}/> }
      if @changes > 0 {
        <a class="button primary wide-only" href="/draft">"Review the draft"</a>
      }
    </div>
  </header>
  if @board.is_new {
    <p class="alert primary">
      <Icon name={icons.globe}/>
      <span>
        "Times are in {@board.zone}, and the first duty fixes that. If it's wrong, have an admin change it in the "
        <a href="/rules">"rules"</a>
        " before you plan."
      </span>
    </p>
  }
  <Grid week={@board} leavers={@leavers}/>
}

view Grid(week: Week, leavers: List<Text>) {
  live days = week.monday.through(week.monday.plus_days(6) else week.monday)
  live columns = [data_table.column("name", "Officer")]
    + @days.map(day => data_table.column("{day}", words.day(day), has_data: false))
  live table = data_table.table(week.rows, row => row.id, @columns, default_sort: "name")
  var editing: (Text, Size)? = none  // The officer's id and the day's place in the week.
  var brush = Brush.editor

  fn press(row: Row, at: Size) {
    cell = row.cells[at]
    if @brush is :editor or cell.is_locked {
      @editing = (row.id, at)
      return
    }

    shift: Shift? = if @brush is :pattern(pattern) { pattern.over(cell.slot.planned) } else { none }

    // allow(unchecked-edit): planners paint the board as it changes, and the server still compares.
    await Server.planning.set(Seen.of(cell.slot), shift)
  }

  <div class="row">
    <Brushes patterns={week.patterns} brush={edit @brush}/>
    <div class="end wide-only"><data_table.Search table={@table}/></div>
  </div>
  <data_table.Table
    table={@table}
    label="Roster"
    empty="There are no officers yet. A supervisor invites them on the People screen."
    cards={false}
    class="board pin-first"
  >
    view header(index, column) {
      if Date.parse(column.field) is some(day) {
        <DayHeading week={week} leavers={leavers} day={day}/>
      } else {
        <data_table.Header table={@table} index={index} column={column}/>
      }
    }
    view cell(row, field) {
      if row.cells.find_where(cell => "{cell.slot.day}" == field) is some(at) {
        <DayButton name={row.name} cell={row.cells[at]} on.click={await press(row, at)}/>
      } else {
        <span class="officer">{row.name}</span>
        if leavers.has(row.id) {
          <small class="danger">"Disabled, so not counted from today"</small>
        } else if not row.is_rostered {
          <small class="muted">"No longer rostered"</small>
        }
      }
    }
  </data_table.Table>
  <data_table.Footer table={@table}/>
  if @editing is some((id, at)) and week.rows.first_where(row => row.id == id) is some(row) {
    <DayEditor
      key={(id, week.monday, at)}
      row={row}
      at={at}
      week={week}
      on.close={@editing = none}
    />
  }
}

view DayHeading(week: Week, leavers: List<Text>, day: Date) {
  live on_duty = week.rows.count(row => {
    (day < week.today or not leavers.has(row.id))
      and row.cells.any(cell => cell.slot.day == day and cell.is_on_duty)
  })

  <th scope="col" class="day" aria-current={if day == week.today { "date" }}>
    {words.day(day)}
    <small>"{@on_duty} on duty"</small>
  </th>
}
