import test_tabs { BrowserTab, css }
import unicode
import server/scenarios
import ./helpers { Week, change_hours, hours, invited, plan, play, publish_draft, week_of_earlies }
import ./my_duties
import ./review

with scenarios

test "each revision has its cost, and says who has seen it" with test_tabs {
  play(() => {
    (sam, (ann, id), bo) = (invited("Sam", :supervisor).0, invited("Ann"), invited("Bo").1)
    tab = sam.open_tab("/published")
    expect tab.is_visible("Nothing has been published yet.")
    plan(sam, id, 3, hours(6, 14))
    plan(sam, id, 5, hours(6, 14))
    plan(sam, bo, 4, hours(6, 12))
    _ = publish_draft(sam, "Cup tie")
    ann.send(Server.my_duties.mark_seen(1))
    plan(sam, id, 3, hours(6, 15))
    _ = publish_draft(sam)

    tab.reload()
    stamp: Text = "Mon 1 Mar 2027, 09:00 by Sam"
    expect tab.texts(css("tbody td")).chunks(5).list() == [
      ["Revision 2", stamp, "0 of 1", "1", "30 min"],
      ["Revision 1: Cup tie", stamp, "1 of 2", "3", "9 h"],
    ]

    tab.click("Revision 1: Cup tie")
    expect tab.texts(css(".stats dd")) == ["9 h", "3", "1 of 2"]
    expect tab.texts(css("tbody :is(td:first-child, .earned, .status)"))
      == ["Ann", "4 h", "Seen", "Bo", "3 h", "Not seen", "Ann", "2 h", "Seen"]
  })
}

test "the second page of revisions starts where the first one ends" {
  play(() => {
    (sam, ann) = (invited("Sam", :supervisor).0, invited("Ann").1)
    for day in 2..23 {
      plan(sam, ann, day, hours(6, 14))
      _ = publish_draft(sam)
    }

    first = sam.send(Server.history.list(none))
    second = sam.send(Server.history.list(first.older))
    expect (first.revisions + second.revisions).map(it => it.number)
      == List.filled_by(21, i => 21 - i)
    expect second.older is none
  })
}

test "a list has links to its other pages only once it's longer than one" with test_tabs {
  play(() => {
    Week { sam, ann, ann_id, .. } = week_of_earlies()
    (hers, his) = (ann.open_tab("/time-off/{ann_id}"), sam.open_tab("/published"))
    (notices, revisions, links) = (css(".bulletin"), css("tbody tr"), css("[aria-label=Pages] a"))
    for count in 2..=21 {
      _ = change_hours(sam, ann_id, 18 + count, hours(6, 14))
      if count is 10 | 11 {
        hers.reload()
        expect hers.count(notices) == 10
        expect hers.texts(links) == if count == 11 { ["Older changes"] } else { [] }
      }

      if count is 20 | 21 {
        his.reload()
        expect his.count(revisions) == 20
        expect his.texts(links) == if count == 21 { ["Older revisions"] } else { [] }
      }
    }

    his.click("Older revisions")
    expect his.texts(css("tbody td:is(:first-child, :last-child)")) == ["Revision 1", "40 h"]
    expect his.texts(links) == ["Newest revisions"]
    his.click("Newest revisions")
    expect his.address() == "/published" and his.count(revisions) == 20

    hers.reload()
    hers.click("Older changes")
    expect hers.count(notices) == 10 and hers.texts(links) == ["Newest changes", "Older changes"]
    hers.click("Older changes")
    expect hers.count(notices) == 1 and hers.texts(css(".bulletin .badge")) == ["Earned 20 h"]
    expect hers.texts(links) == ["Newest changes"]
    hers.click("Newest changes")
    expect hers.address() == "/time-off/{ann_id}" and hers.count(notices) == 10
  })
}

// ## Searching the changes

// The officer and the day of each row that's found.
fn found_by(tab: BrowserTab, typed: Str) -> List<Text> {
  tab.type(css("input[type=search]"), typed)
  test_tabs.wait(1s)
  cells = tab.texts(css("tbody tr:has(.before-and-after) td:nth-child(-n + 2)"))
  cells.chunks(2).list().map(row => row.join(", "))
}

test "a search finds a change by its day or its post, and doesn't narrow what's published"
    with test_tabs {
  play(() => {
    Week { sam, ann_id, bo_id, .. } = week_of_earlies()
    plan(sam, ann_id, 3, hours(7, 15, "Custody"))
    plan(sam, bo_id, 4, hours(7, 15))
    tab = sam.open_tab("/draft")
    for is_published in [false, true] {
      if is_published {
        tab.click("Publish")
        tab.click("Publish now")
        tab.visit("/published/2")
      }

      expect found_by(tab, "Fri").is_empty()
      expect found_by(tab, "Thu 4 Mar") == ["Bo, Thu 4 Mar"]
      for typed in ["Wed 3 Mar", "wed", "custody", "Ann", "2027-03-03"] {
        expect found_by(tab, typed) == ["Ann, Wed 3 Mar"]
      }
    }
  })
}

test "a search doesn't narrow what's discarded" with test_tabs {
  play(() => {
    Week { sam, ann_id, bo_id, .. } = week_of_earlies()
    plan(sam, bo_id, 2, none)
    plan(sam, ann_id, 3, hours(7, 15, "Custody"))
    tab = sam.open_tab("/draft")
    expect found_by(tab, "Custody") == ["Ann, Wed 3 Mar"]
    tab.click("Discard")
    tab.click("Discard them")
    expect sam.send(Server.review.size()) == 0
  })
}

table Wording | text: Str {
  plain       | "Custody"
  spaced      | "Crown  Court\u{a0}2"
  marked      | "K-9, \"dogs\" (50%)"
  accented    | "Straße Süd"
  greek       | "Οδός Σταδίου"
  many_words  | "a b c d e f g h i j k l m n o p q r s t"
}

type DayOfMarch = Int where 2 <= it <= 365
type Place = Int where 0 <= it <= 39

// Some of the characters of `shown`, of which there's at least one.
fn piece_of(shown: Str, from: Int, length: Int) -> Text {
  var piece = "", at = 0
  first = from % shown.char_count()
  for char in shown.chars {
    if first <= at <= first + length { piece.push_char(char) }
    at += 1
  }

  piece
}

test "any piece of a row's officer, day or posts, as they're shown, finds it in any capitals" (
  day: DayOfMarch,
  was: Wording?,
  new: Wording?,
  from: Place,
  length: Place,
) with test_tabs {
  if was is none and new is none { return }
  play(() => {
    (sam, id) = (invited("Sam", :supervisor).0, invited("Ann O Neill").1)
    plan(sam, id, day, was.map(post => hours(6, 14, post.text)))
    if was is not none { _ = publish_draft(sam) }
    plan(sam, id, day, new.map(post => hours(7, 15, post.text)))

    tab = sam.open_tab("/draft")
    for is_published in [false, true] {
      if is_published {
        _ = publish_draft(sam)
        tab.visit("/published/{1 + Int(was is not none)}")
      }

      posts =
        tab.texts(css(".shift-chip")).filter_map(chip => chip.cut_text(", ").1.map(it => Text(it)))
      expect posts.size == Int(was is not none) + Int(new is not none)
      for shown in tab.texts(css("tbody td:nth-child(-n + 2)")) + posts {
        piece = piece_of(shown, from, length)
        for typed in [copy shown, unicode.upper(piece), unicode.lower(piece)] {
          expect found_by(tab, typed).size == 1
        }
      }
    }
  })
}
