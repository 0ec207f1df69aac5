// Follows "Try it" in README.md, step by step.
import test_tabs { css, open_tab }
import server/scenarios { becomes_true, checkpoint, move_clock }
import ./main { play }
import ./scenes { mailed_code, sign_in_by_form }

test "the README's example works on a weekday or a weekend, early or late"
    with scenarios, test_tabs {
  set_time_limit(5m)
  play(() => {
    (days_later, hour) = each((0, 12), (5, 0), (6, 23))
    move_clock(days_later * 24h + (hour - 9) * 1h)
    office = open_tab("/")
    sign_in_by_form(office, "admin", "a-password")
    office.click("Load sample sites")

    office.click("Sites")
    office.type("Free space at Bus Interchange", "6")
    office.click("Post Bus Interchange")

    since = checkpoint()
    office.click("People")
    office.click("Invite someone")
    office.type("Their name", "Ann")
    office.type("Their email", "ann@example.com")
    office.click("Invite")

    tab = open_tab("/reset#{mailed_code("ann", since)}", browser: "private")
    tab.type("Password", "a-long-password")
    tab.click("Set password")
    tab.click("Sign in with it")
    sign_in_by_form(tab, "ann", "a-long-password")

    tab.click("Bus Interchange")
    tab.click("Key holder")
    tab.type("Crates for tomorrow", "2")
    tab.click("Join")

    office.click("Roster")
    row = css("tr", showing: "Bus Interchange")
    expect becomes_true(15s, () => office.has_text(row, "Confirmed"))
    expect office.has_text(row, "2 of 6")
  })
}
