// Fills a week from an earlier one, as far back as a usual rotation goes.
import icons { Icon }
import time { Date }
import widgets/menus
import widgets/toasts
import ../../share/words
import ../../src/planning { Copied, WeeksAgo }

const choices: List<WeeksAgo> = [1, 2, 3, 4, 5, 6, 7, 8]

pub view RepeatMenu(monday: Date) {
  <menus.Menu>
    view label() {
      <Icon name={icons.copy_plus}/>
      "Repeat a week"
    }
    for weeks_ago in choices key weeks_ago {
      source = monday.plus_days(-7 * weeks_ago) else continue
      <menus.MenuItem
        on.click={toasts.show(report(await Server.planning.repeat_week(monday, weeks_ago)))}
      >
        "Week of {words.day_and_month(source)}"
      </menus.MenuItem>
    }
  </menus.Menu>
}

fn report(copied: Copied) -> Text {
  done: Text = "Copied {copied.duties.with_noun("duty", "duties")} into the draft."
  if copied.passed_over > 0 {
    "{done} Left out {copied.passed_over} whose time has passed or is skipped by a clock change."
  } else if copied.duties == 0 {
    "There was nothing to copy. Only officers with an empty week are filled in."
  } else {
    done
  }
}
