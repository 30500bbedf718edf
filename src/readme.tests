// The example in README.md, step by step. If either changes, change the other.
import test_tabs { css, open_tab }
import time { Date }
import server/scenarios { checkpoint, wait }
import ./account { mailed_code }
import ./browsing { fill_in_report }
import ./main { play }
import ./reports { Outcome }

with scenarios, test_tabs

test "the README's example gives the rate and the estimate that it states, on any day" {
  play(() => {
    // The pickups then span two months, one month, and two years.
    wait(24h * each(7, 20, 312))

    tab = open_tab("/")
    tab.click("Create an account")
    tab.type("Email", "lea@example.com")
    tab.type("Name", "Lea")
    tab.type("Password", "sweep-the-street")
    since = checkpoint()
    tab.click("Join")
    tab.type("Code", mailed_code("lea", since))
    for step in ["Join", "Start a neighborhood"] { tab.click(step) }
    tab.type("Neighborhood name", "Elmwood")
    for step in ["Start", "List the blocks"] { tab.click(step) }
    tab.type("New blocks, one on each line", "Oak St")
    for step in ["Add blocks", "Blocks", "Report a pickup"] { tab.click(step) }
    today = Date.parse(tab.value("Day")) else panic("the form starts at today")
    tab.click("Cancel")

    rows: [(Int, Str, Outcome)] = [(14, "100", :full), (10, "15", :partial), (4, "35", :full)]
    for (days_ago, pieces, outcome) in rows {
      day = today.plus_days(-days_ago) else panic("a test's date is valid")
      fill_in_report(tab, "Oak St", pieces, outcome: outcome, day: "{day}")
      tab.click("Save report")
    }

    expect tab.texts(css(".block dt"))[..2] == ["lying there today", "pieces a day"]
    expect tab.texts(css(".block dd"))[..2] == ["20", "5"]
    tab.click("Oak St")
    expect tab.texts(css(".working strong"))
      == ["50 pieces ÷ 10 days = 5 a day", "5 a day × 4 days ≈ 20 pieces"]
  })
}
