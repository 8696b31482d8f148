import test_tabs { css, open_tab }
import server/scenarios
import ./account { join_by_form, joined }
import ./main { play }

with scenarios

test "someone joins, hosts a cookoff, and finds it listed" with test_tabs {
  play(() => {
    tab = open_tab("/")
    join_by_form(tab, "Hal")
    expect tab.is_visible("Nothing on the stove yet")
    tab.click("Host a cookoff")
    tab.type("Name of the cookoff", " ")
    tab.click("Create the cookoff")
    expect tab.is_visible("Name the cookoff, in up to 80 characters.")

    tab.type("Name of the cookoff", "Firehouse Chili")
    tab.type("Date", "2027-03-06")
    tab.type("Place and time", "Station 9, at noon")
    tab.click("Create the cookoff")
    tab.visit("/")
    expect tab.texts(css(".cookoffs h2")) == ["Firehouse Chili"]
    expect tab.texts(css(".facts li")) == ["Mar 6, 2027", "Station 9, at noon", "Hosted by Hal"]
  })
}

test "each person's list has only their own cookoffs, newest first" {
  play(() => {
    (hal, bo) = (joined("Hal"), joined("Bo"))
    for title in ["Spring", "Fall"] { _ = hal.send(Server.cookoffs.create(Details { title })) }
    expect hal.send(Server.cookoffs.mine()).map(it => Text(it.details.title)) == ["Fall", "Spring"]
    expect bo.send(Server.cookoffs.mine()).is_empty()
  })
}
