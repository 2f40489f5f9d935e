import test_tabs { BrowserTab, css }
import server/scenarios
import ./duty { hours }
import ./leave { Week, week_of_earlies }
import ./main { play }
import ./my_duties
import ./people { invited }
import ./planning { plan }
import ./review { publish_draft }

with scenarios

test "each revision has its cost, and says who has seen it" with test_tabs {
  play(() => {
    (sam, (ann, id), bo) = (invited("Sam", :supervisor).0, invited("Ann"), invited("Bo").1)
    tab = sam.open_tab("/published")
    expect tab.is_visible("Nothing has been published yet.")
    plan(sam, id, 3, hours(6, 14))
    plan(sam, id, 5, hours(6, 14))
    plan(sam, bo, 4, hours(6, 12))
    _ = publish_draft(sam, "Cup tie")
    ann.send(Server.my_duties.mark_seen(1))
    plan(sam, id, 3, hours(6, 15))
    _ = publish_draft(sam)

    tab.reload()
    stamp: Text = "Mon 1 Mar 2027, 09:00 by Sam"
    expect tab.texts(css("tbody td")).chunks(5).list() == [
      ["Revision 2", stamp, "0 of 1", "1", "30 min"],
      ["Revision 1: Cup tie", stamp, "1 of 2", "3", "9 h"],
    ]

    tab.click("Revision 1: Cup tie")
    expect tab.texts(css(".stats dd")) == ["9 h", "3", "1 of 2"]
    expect tab.texts(css("tbody :is(td:first-child, .earned, .status)"))
      == ["Ann", "4 h", "Seen", "Bo", "3 h", "Not seen", "Ann", "2 h", "Seen"]
  })
}

test "the second page of revisions starts where the first one ends" {
  play(() => {
    (sam, ann) = (invited("Sam", :supervisor).0, invited("Ann").1)
    for day in 2..23 {
      plan(sam, ann, day, hours(6, 14))
      _ = publish_draft(sam)
    }

    first = sam.send(Server.history.list(none))
    second = sam.send(Server.history.list(first.older))
    expect (first.revisions + second.revisions).map(it => it.number)
      == List.filled_by(21, i => 21 - i)
    expect second.older is none
  })
}

// ## Searching the changes

// The officer and the day of each row that's found.
fn found_by(tab: BrowserTab, typed: Str) -> List<Text> {
  tab.type(css("input[type=search]"), typed)
  test_tabs.wait(1s)
  cells = tab.texts(css("tbody tr:has(.before-and-after) td:nth-child(-n + 2)"))
  cells.chunks(2).list().map(row => row.join(", "))
}

test "a search finds a change by its day or its post, and doesn't narrow what's published"
    with test_tabs {
  play(() => {
    Week { sam, ann_id, bo_id, .. } = week_of_earlies()
    plan(sam, ann_id, 3, hours(7, 15, "Custody"))
    plan(sam, bo_id, 4, hours(7, 15))
    tab = sam.open_tab("/draft")
    for is_published in [false, true] {
      if is_published {
        tab.click("Publish")
        tab.click("Publish now")
        tab.visit("/published/2")
      }

      expect found_by(tab, "Fri").is_empty()
      expect found_by(tab, "Thu 4 Mar") == ["Bo, Thu 4 Mar"]
      for typed in ["Wed 3 Mar", "wed", "custody", "Ann", "2027-03-03"] {
        expect found_by(tab, typed) == ["Ann, Wed 3 Mar"]
      }
    }
  })
}

test "a search doesn't narrow what's discarded" with test_tabs {
  play(() => {
    Week { sam, ann_id, bo_id, .. } = week_of_earlies()
    for id in [ann_id, bo_id] { plan(sam, id, 3, hours(7, 15)) }
    tab = sam.open_tab("/draft")
    expect found_by(tab, "Ann") == ["Ann, Wed 3 Mar"]
    tab.click("Discard")
    tab.click("Discard them")
    expect sam.send(Server.review.size()) == 0
  })
}
