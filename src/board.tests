import random
import test_tabs { BoundingBox, BrowserTab, css }
import server/scenarios { becomes_true, wait }
import ../share/words
import ./helpers {
  Week, ask_for, cell_of, day_on, edit_policy, friday_off, grant_to, hours, invited, plan, play,
  publish_draft, quote_of, signed_in, totals, week_of_earlies,
}
import ./people
import ./review
import ./roles { Role }

with scenarios, test_tabs

test "a planner sees what a duty would cost and that it leaves too little rest, and drafts it" {
  play(() => {
    (pat, ann, _) = (invited("pat", :planner).0, invited("Ann").1, invited("Bo"))
    plan(pat, ann, 2, hours(14, 22))
    tab = pat.open_tab("/roster")
    tab.click("Ann, Wed 3 Mar")
    tab.type("Starts", "06:00")
    tab.type("Ends", "12:30")
    tab.type("Post", "Custody")
    expect tab.texts(css(".preview :is(strong, small, p)")) == [
      "Costs 3 h 15 min if published now",
      "44 h 59 min of notice · 50% of 6 h 30 min",
      "Only 8 h of rest between Tue 2 Mar 14:00–22:00 and Wed 3 Mar 06:00–12:30.",
    ]

    tab.click("Save to draft")
    expect day_on(tab, "Ann, Wed 3 Mar")
      == ["06:00–12:30", "Custody", "New", "+3 h 15 min", "8 h rest"]
    expect day_on(tab, "Bo, Wed 3 Mar") == ["Off"]
    expect tab.count(css(".flagged")) == 2
    expect tab.is_visible(
      "This week has 2 changes in the draft, costing 7 h 15 min if published now."
    )
    expect tab.texts(css("th small"))[..4] == ["0 on duty", "1 on duty", "1 on duty", "0 on duty"]
  })
}

test "a planner swaps a day, and undoes it" {
  play(() => {
    (pat, ann, _) = (invited("pat", :planner).0, invited("Ann").1, invited("Bo"))
    plan(pat, ann, 9, hours(22, 6))
    tab = pat.open_tab("/roster")
    tab.click("Next week")
    expect tab.is_visible("8 Mar – 14 Mar 2027")
    tab.click("Ann, Tue 9 Mar")
    tab.click("Swap with…")
    tab.click("Bo: Off")
    expect day_on(tab, "Ann, Tue 9 Mar") == ["Off"]
    expect day_on(tab, "Bo, Tue 9 Mar") == ["22:00–06:00", "New", "+48 min"]
    tab.click("Bo, Tue 9 Mar")
    tab.click("Undo change")
    expect tab.count(css(".changed")) == 0
  })
}

test "an open editor doesn't overwrite another planner's edit unnoticed" {
  play(() => {
    (pat, kim, ann) = (invited("pat", :planner).0, invited("kim", :planner).0, invited("Ann").1)
    plan(pat, ann, 3, hours(6, 14))
    tab = pat.open_tab("/roster")
    tab.click("Ann, Wed 3 Mar")
    tab.type("Post", "Custody")
    plan(kim, ann, 3, hours(14, 22))
    expect becomes_true(5s, () => day_on(tab, "Ann, Wed 3 Mar")[0] == "14:00–22:00")
    tab.click("Save to draft")
    expect tab.has_text(css("dialog"), "has changed since")
    expect cell_of(kim, ann, 3).slot.planned == hours(14, 22)
  })
}

test "a planner adds a usual shift, and paints days with it" {
  play(() => {
    (pat, ann) = (invited("pat", :planner).0, invited("Ann").1)
    plan(pat, ann, 3, hours(6, 14, "Custody"))
    plan(pat, ann, 5, hours(6, 14))
    tab = pat.open_tab("/roster")
    tab.click("Edit the usual shifts")
    tab.click("Add a shift")
    tab.type("Name of shift 5", "Court")
    tab.type("Start of shift 5", "10:00")
    tab.type("End of shift 5", "16:00")
    tab.type("Post of shift 5", "Crown Court")
    tab.click("Save")

    for (brush, day) in [("Late", "Wed 3"), ("Court", "Thu 4"), ("Day off", "Fri 5")] {
      tab.click(brush)
      tab.click("Ann, {day} Mar")
    }

    expect [3, 4, 5].map(day => cell_of(pat, ann, day).slot.planned)
      == [hours(14, 22, "Custody"), hours(10, 16, "Crown Court"), none]

    tab.click("Early")
    tab.click("Ann, Mon 1 Mar")
    expect tab.has_text(css("body"), "That start time has passed.")
  })
}

test "saving a painted day as it is drafts nothing, even if its post has a stray space" {
  play(() => {
    (sam, _) = (invited("sam", :supervisor).0, invited("Ann"))
    tab = sam.open_tab("/roster")
    tab.click("Edit the usual shifts")
    tab.type("Post of shift 1", "Custody ")
    tab.click("Save")
    tab.click("Early")
    tab.click("Ann, Wed 3 Mar")
    _ = publish_draft(sam)

    tab.reload()
    tab.click("Ann, Wed 3 Mar")
    tab.click("Save to draft")
    expect day_on(tab, "Ann, Wed 3 Mar") == ["06:00–14:00", "Custody"]
    expect sam.send(Server.review.size()) == 0
  })
}

test "the editor fills in a usual shift" {
  play(() => {
    (pat, ann) = (invited("pat", :planner).0, invited("Ann").1)
    tab = pat.open_tab("/roster")
    tab.click("Ann, Wed 3 Mar")
    tab.click(css("dialog button", text: "Night"))
    expect tab.is_visible("It ends the next day.")
    tab.click("Save to draft")
    expect cell_of(pat, ann, 3).slot.planned == hours(22, 6)
    tab.click("Ann, Wed 3 Mar")
    tab.click(css("dialog button", text: "Day off"))
    expect tab.is_visible("That's what they were last told, so it costs nothing.")
  })
}

test "the editor warns of too little rest for the published hours, which still cost nothing" {
  play(() => {
    Week { sam, ann_id, .. } = week_of_earlies()
    for day in [5, 6] { plan(sam, ann_id, day, hours(14, 22)) }
    _ = publish_draft(sam)
    for day in [5, 6] { plan(sam, ann_id, day, hours(6, 14)) }
    is_undone = each(false, true)
    if is_undone { plan(sam, ann_id, 6, hours(14, 22)) }

    tab = sam.open_tab("/roster")
    tab.click("Ann, Fri 5 Mar")
    tab.click(css("dialog button", text: "Late"))
    free: Text = "That's what they were last told, so it costs nothing."
    warning: Text = "Only 8 h of rest between Fri 5 Mar 14:00–22:00 and Sat 6 Mar 06:00–14:00."
    expect tab.texts(css(".preview p")) == if is_undone { [free] } else { [free, warning] }
  })
}

table Usual | label: Str | start: Int? {
  early     | "Early"    | 6
  day       | "Day"      | 9
  late      | "Late"     | 14
  night     | "Night"    | 22
  off       | "Day off"  | none
}

fn Usual.shift(self) -> Shift? { @start.map(start => hours(start, (start + 8) % 24)) }

// The hours between these, on one day and the next, if that's under the minimum.
fn too_little_rest(earlier: Usual, later: Usual) -> Int? {
  rest = 24 + (try later.start) - (try earlier.start) - 8
  if rest < 11 { rest } else { none }
}

test "whatever hours are entered, the editor warns of just the short rests that they'd leave" (
  told: Usual,
  drafted: [Usual; 3],
) {
  play(() => {
    (sam, ann) = (invited("Sam", :supervisor).0, invited("Ann").1)
    plan(sam, ann, 5, told.shift())
    if told is not :off { _ = publish_draft(sam) }
    for i, usual in drafted { plan(sam, ann, 4 + i, usual.shift()) }

    tab = sam.open_tab("/roster")
    tab.click("Ann, Fri 5 Mar")
    for entered in Usual.all {
      tab.click(css("dialog button", text: entered.label))
      rests = [too_little_rest(drafted[0], entered), too_little_rest(entered, drafted[2])]
      expect tab.texts(css(".preview .danger")).map(it => Text(it.cut_text(" of rest").0))
        == rests.filter_map(rest => rest.map(it => "Only {words.minutes(it * 60)}"))
      expect tab.has_text(css(".preview"), "costs nothing") == (entered == told)
    }
  })
}

test "a planner repeats last week" {
  play(() => {
    (pat, ann) = (invited("pat", :planner).0, invited("Ann").1)
    plan(pat, ann, 16, hours(6, 14))
    tab = pat.open_tab("/roster?week=2027-03-22")
    tab.click("Repeat a week")
    tab.click("Week of 15 Mar")
    expect tab.is_visible("Copied 1 duty into the draft.")
    expect day_on(tab, "Ann, Tue 23 Mar") == ["06:00–14:00", "New"]
  })
}

test "the board shows what a change replaces, and locks a duty as it starts" {
  play(() => {
    (sam, ann) = (invited("sam", :supervisor).0, invited("Ann").1)
    for day in [1, 3, 4] { plan(sam, ann, day, hours(10, 18)) }
    _ = publish_draft(sam)
    plan(sam, ann, 3, hours(12, 20))
    plan(sam, ann, 4, none)
    wait(2h)

    tab = sam.open_tab("/roster")
    expect day_on(tab, "Ann, Wed 3 Mar") == ["12:00–20:00", "10:00–18:00", "+1 h"]
    expect day_on(tab, "Ann, Thu 4 Mar") == ["Off", "10:00–18:00", "+4 h"]
    expect tab.texts(css("th small"))[..4] == ["1 on duty", "0 on duty", "1 on duty", "0 on duty"]
    expect tab.is_disabled("Ann, Mon 1 Mar")
  })
}

test "duties that overlap are flagged in the editor, on the board and in the draft" {
  play(() => {
    tab = week_of_earlies().sam.open_tab("/roster")
    tab.click("Ann, Thu 4 Mar")
    tab.type("Starts", "22:00")
    tab.type("Ends", "07:00")
    warning: Text = "Thu 4 Mar 22:00–07:00 overlaps Fri 5 Mar 06:00–14:00."
    expect tab.texts(css(".preview :is(strong, p)"))
      == ["Costs 4 h 30 min if published now", warning]
    tab.click("Save to draft")
    expect day_on(tab, "Ann, Fri 5 Mar") == ["06:00–14:00", "Overlaps"]
    tab.visit("/draft")
    expect tab.texts(css(".problems li")) == ["Ann: {warning}"] and tab.is_disabled("Publish")
  })
}

test "the editor gives no price for a start that has passed, or that the clocks skip" {
  play(() => {
    edit_policy(signed_in("admin"), terms => terms.zone = "Europe/London")
    sam = week_of_earlies().sam
    tab = sam.open_tab("/roster")
    tab.click("Ann, Mon 1 Mar")
    tab.click(css("dialog button", text: "Early"))
    expect tab.texts(css(".preview")) == ["That start time has passed."]

    later = sam.open_tab("/roster?week=2027-03-28")
    later.click("Ann, Sun 28 Mar")
    later.type("Starts", "01:30")
    later.type("Ends", "09:00")
    expect later.texts(css(".preview"))
      == ["The clocks skip 01:30 on Sun 28 Mar. Choose another time."]
  })
}

test "a change that's left until its duty has started is flagged, and is undone from the board" {
  play(() => {
    Week { sam, ann, ann_id, .. } = week_of_earlies()
    plan(sam, ann_id, 2, hours(7, 15))
    wait(21h + 1m)
    tab = sam.open_tab("/draft")
    expect tab.texts(css(".problems li"))
      == ["Ann, Tue 2 Mar: This duty has already started. Undo that change."]
    expect tab.is_disabled("Publish")

    tab.visit("/roster")
    expect day_on(tab, "Ann, Tue 2 Mar") == ["07:00–15:00", "06:00–14:00", "Can't publish"]
    tab.click("Ann, Tue 2 Mar")
    tab.click("Undo change")
    expect day_on(tab, "Ann, Tue 2 Mar") == ["06:00–14:00"] and tab.is_disabled("Ann, Tue 2 Mar")
    expect totals(ann, ann_id) == [20, 0, 20]
  })
}

test "repeating a week says what it left out, and when there was nothing to copy" {
  play(() => {
    sam = week_of_earlies().sam
    wait(8 * 24h)
    tab = sam.open_tab("/roster")
    for report in [
      "Copied 8 duties into the draft. Left out 2 whose time has passed or is skipped by a clock change.",
      "There was nothing to copy. Only officers with an empty week are filled in.",
    ] {
      tab.click("Repeat a week")
      tab.click("Week of 1 Mar")
      expect tab.is_visible(report) and quote_of(sam).minutes == 36 * 60
    }
  })
}

test "the past is locked, and an officer is kept off the board" {
  play(() => {
    (pat, ann) = (invited("pat", :planner).0, invited("Ann").0)
    tab = pat.open_tab("/roster?week=2027-02-24")
    expect tab.is_disabled("Ann, Sun 28 Feb") and tab.has_text(css(".alert"), "Times are in UTC")
    expect ann.open_tab("/roster").is_visible(access.Action.plan.refusal)
  })
}

// ## Time off

test "the board shows time off, and doesn't count someone who has all of a duty off" {
  play(() => {
    Week { sam, ann, ann_id, .. } = friday_off(:last(180))
    ask_for(ann, 4)
    tab = sam.open_tab("/roster")
    expect day_on(tab, "Ann, Fri 5 Mar") == ["06:00–11:00", "Off 11:00–14:00"]
    expect tab.texts(css("th small"))[3..5] == ["2 on duty", "2 on duty"]

    grant_to(sam, ann_id, 4)
    expect becomes_true(5s, () => tab.texts(css("th small"))[3..5] == ["1 on duty", "2 on duty"])
    expect day_on(tab, "Ann, Thu 4 Mar") == ["Time off", "Off 06:00–14:00"]
    expect day_on(tab, "Bo, Thu 4 Mar") == ["06:00–14:00"]
  })
}

test "the editor, the board and the draft flag a change that would end time off, but not a post" {
  play(() => {
    Week { sam, ann_id, .. } = friday_off(:all)
    wait(48h)
    plan(sam, ann_id, 5, hours(6, 14, "Custody"))
    tab = sam.open_tab("/draft")
    expect tab.count(css(".ends")) == 0
    tab.visit("/roster")
    expect day_on(tab, "Ann, Fri 5 Mar")
      == ["Time off", "Off 06:00–14:00", "Custody", "06:00–14:00"]
    expect tab.texts(css("th small"))[4] == "1 on duty"

    warning: Text = "Ends time off, and returns 8 h. Priced against a day off."
    tab.click("Ann, Fri 5 Mar")
    tab.click(css("dialog button", text: "Day"))
    expect tab.texts(css(".preview :is(strong, small, p)"))
      == ["Costs 4 h if published now", "47 h 59 min of notice · 50% of 8 h", warning]
    tab.click("Save to draft")
    expect day_on(tab, "Ann, Fri 5 Mar")
      == ["09:00–17:00", "Custody", "06:00–14:00", "+4 h", "Ends 8 h off"]
    expect tab.texts(css("th small"))[4] == "2 on duty"
    tab.visit("/draft")
    expect tab.texts(css(".ends, .earned")) == [warning, "4 h"]
      and tab.is_visible("1 will end time off")
  })
}

// ## Who counts as on duty

test "from today on, a day's count leaves out a disabled officer, and their row says so" {
  play(() => {
    (admin, ann, bo, cy) = (signed_in("admin"), invited("Ann").1, invited("Bo").1, invited("Cy").1)
    for id in [ann, copy bo, copy cy] {
      for day in [2, 4] { plan(admin, id, day, hours(6, 14)) }
    }

    _ = publish_draft(admin)
    wait(48h)
    admin.send(Server.people.set_disabled(bo, true))
    admin.send(Server.people.set_role(cy, :planner))
    tab = admin.open_tab("/roster")
    expect tab.texts(css("th small"))[1..4] == ["3 on duty", "0 on duty", "2 on duty"]
    expect tab.texts(css("td:first-child :is(.officer, small)"))
      == ["Ann", "Bo", "Disabled, so not counted from today", "Cy", "No longer rostered"]

    admin.send(Server.people.set_disabled(bo, false))
    expect becomes_true(5s, () => tab.texts(css("th small"))[3] == "3 on duty")
    expect not tab.has_text(css("tbody"), "Disabled")
  })
}

type Stage = off | drafted | published | cancelled_in_draft
type AccountStep = set_role(Role) | set_disabled(Bool)
type Weekday = Int where 0 <= it <= 6

data Career { week: [Stage; 7], steps: [AccountStep; 3] }

test "a day counts everyone who's planned for it, unless it's to come and they can't sign in" (
  careers: [Career; 3],
  today: Weekday,
) {
  set_time_limit(2m)
  play(() => {
    admin = signed_in("admin")
    edit_policy(admin, terms => terms.zone = "Pacific/Honolulu")
    ids = ["Ann", "Bo", "Cy"].map(name => invited(name).1)
    for is_published in [true, false] {
      for i, career in careers {
        for day, stage in career.week {
          is_planned = stage is :published
            or if is_published { stage is :cancelled_in_draft } else { stage is :drafted }
          plan(admin, ids[i], 8 + day, if is_planned { hours(6, 14) } else { none })
        }
      }

      if is_published and admin.send(Server.review.size()) > 0 { _ = publish_draft(admin) }
    }

    // That's 23:00 there, when it's already the next day in UTC.
    wait(24h * (8 + today))
    var counts = [0; 7]
    for i, career in careers {
      var has_left = false
      for step in career.steps {
        match step {
          :set_role(role) => admin.send(Server.people.set_role(ids[i], role))
          :set_disabled(is_disabled) => {
            admin.send(Server.people.set_disabled(ids[i], is_disabled))
            has_left = is_disabled
          }
        }
      }

      for day, stage in career.week {
        if stage is :drafted | :published and (day < today or not has_left) { counts[day] += 1 }
      }
    }

    expect admin.open_tab("/roster").texts(css("th small")) == counts.map(it => "{it} on duty")
  })
}

// ## Scrolling

// Sam's roster for the week of earlies, in a unit with that many officers.
fn roster_of(officers: Int) -> BrowserTab {
  sam = week_of_earlies().sam
  for n in 2..officers {
    sam.send(Server.people.invite("Cy {n}", "{n}@example.com", :officer))
  }

  sam.open_tab("/roster")
}

// Whether all of it is in the window and in the roster's box, and clear of the top bar and of the
// column of names.
fn is_readable(tab: BrowserTab, heading: BoundingBox, width: Int, height: Int) -> Bool {
  (bar, box) = (tab.bounding_box(css(".shell > header")), tab.bounding_box(css(".board")))
  names = tab.bounding_box(css(".board th:first-child"))
  heading.y >= max(bar.y + bar.height, box.y)
    and heading.y + heading.height <= F64(height)
    and heading.x + 0.5 >= names.x + names.width
    and heading.x + heading.width <= min(box.x + box.width, F64(width))
}

fn scroll_to_the_end(tab: BrowserTab) {
  tab.scroll_by(css(".board"), 9_000.0, 9_000.0)
  tab.scroll_by(css(".shell > header"), 0.0, 9_000.0)
}

test "a day's date and count can be read at the end of a long roster, and on its last page" {
  set_time_limit(2m)
  officers = each(14, 61)
  play(() => {
    tab = roster_of(officers)
    expect tab.texts(css("th.day small"))[1] == "2 on duty"
    tuesday = css("th.day", showing: "Tue 2 Mar")
    for (width, height) in [(1_024, 768), (1_280, 800), (1_920, 1_080)] {
      tab.resize(width, height)
      scroll_to_the_end(tab)
      expect is_readable(tab, tab.bounding_box(tuesday), width, height)
      if officers == 14 { continue }

      tab.click("Page 3")
      expect tab.count(css(".officer")) == 11
      expect is_readable(tab, tab.bounding_box(tuesday), width, height)
      scroll_to_the_end(tab)
      expect is_readable(tab, tab.bounding_box(tuesday), width, height)
      tab.click("Page 1")
    }
  })
}

// A tab in Chromium is slow to open, so each is tried at many sizes.
test "in any large window, every day can be read however the roster is scrolled" {
  set_time_limit(2m)
  officers = each(2, 7, 9, 14, 30)
  play(() => {
    tab = roster_of(officers)
    var rng = random.new(u64(officers))
    drawn = List.filled_by(6, _ => (1_024 + rng.below(1_536), 768 + rng.below(672)))
    for (width, height) in [(1_024, 768)] + drawn {
      tab.resize(width, height)
      for step in 0..=4 {
        over = css(if rng.below(2) == 0 { ".shell > header" } else { ".board" })
        tab.scroll_by(over, F64(rng.below(4_000) - 2_000), F64(rng.below(4_000) - 2_000))
        if step == 4 { scroll_to_the_end(tab) }
        headings = tab.bounding_boxes(css("th.day"))
        expect headings.size == 7 and headings.all(it => is_readable(tab, it, width, height))
      }

      expect not tab.overflows_horizontally(css("th.day, .day-button"))
      if officers > 25 {
        button = tab.bounding_box("Page 2")
        expect button.y + button.height <= F64(height)
          and not button.overlaps(tab.bounding_box(css(".board")))
      }
    }
  })
}
