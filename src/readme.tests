// Follows the example in README.md, click by click.
import test_tabs { css, open_tab }
import server/scenarios { checkpoint, wait }
import ../share/words
import ./helpers { mailed_code, march, play, sign_in_by_form }

// The reader's own date may be a day either side of the unit's, which is in UTC.
test "the example earns 2 h on any day of the week, at any hour" with scenarios, test_tabs {
  (today, time, ahead) = (each(2..=8), each(0m, 23h + 58m), each(4, 5, 6))
  play(() => {
    wait(24h * (today - 1) - 9h + time)
    (tab, since, day) = (open_tab("/"), checkpoint(), march(today + ahead))
    sign_in_by_form(tab, "admin", "a-password")
    tab.click("People")
    tab.click("Invite someone")
    tab.type("Their name", "Ann")
    tab.type("Their email", "ann@example.com")
    tab.click("Send invitation")
    code = mailed_code("ann", since)

    tab.click("Roster")
    if day.monday() != march(today).monday() { tab.click("Next week") }
    tab.click("Ann, {words.day(day)}")
    tab.click(css("dialog button", text: "Early"))
    expect tab.is_visible("Costs 2 h if published now")
    tab.click("Save to draft")
    tab.click("Review the draft")
    tab.click("Publish")
    tab.click("Publish now")

    tab.visit("/reset#{code}")
    tab.type("Password", "another-password")
    tab.click("Set password")
    tab.click("Sign in with it")
    sign_in_by_form(tab, "ann", "another-password")
    expect tab.is_visible("Your roster has changed") and tab.is_visible("Earned 2 h")
    expect tab.has_text(css(".bulletin"), "25% of 8 h")
      and tab.texts(css(".balance dd"))[0] == "2 h"
  })
}
