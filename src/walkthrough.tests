// The example in README.md, as one person plays it in one browser. Change the two together.
import test_tabs { BrowserTab, css, open_tab }
import server/scenarios
import ./account { join_by_form, sign_in_by_form }
import ./fair
import ./main { play }

with scenarios, test_tabs

const cooks: List<Text> = ["Ann", "Bo", "Cy", "Di", "Ed", "Flo"]

fn switch_to(tab: BrowserTab, name: Str) {
  tab.click("Sign out")
  sign_in_by_form(tab, name, "a-password")
  tab.click("County Fair")
}

// The host's screen names each pot's cook.
fn pots_by_cook(tab: BrowserTab) -> Map<Text, Text> {
  (names, pots) = (tab.texts(css(".pots .cook")), tab.texts(css(".pots .sr-only")))
  Map.of(List.filled_by(names.size, i => (names[i], pots[i].lower_ascii())), it => it)
}

fn vote(tab: BrowserTab, pots: Map<Text, Text>, judge: Str, ballot: Str) {
  switch_to(tab, judge)
  for cook in ballot.split(' ') { tab.click("Place {pots.get(cook) else never}") }
  tab.click("Hand in my ballot")
}

fn count(tab: BrowserTab, button: Str) {
  switch_to(tab, "Hal")
  tab.click(button)
  tab.click("Count them")
}

test "one person plays six cooks from the first account to the results" {
  set_time_limit(2m)
  play(() => {
    tab = open_tab("/")
    join_by_form(tab, "Hal")
    tab.click("Host a cookoff")
    tab.type("Name of the cookoff", "County Fair")
    tab.click("Create the cookoff")
    code = copy tab.texts(css(".code"))[0]

    for cook in cooks {
      tab.click("Sign out")
      join_by_form(tab, cook)
      tab.type("Have a code from a host?", code)
      tab.click("Find it")
      tab.type("Dish name", "{cook}'s Red")
      tab.click("Enter my dish")
    }

    switch_to(tab, "Hal")
    expect tab.texts(css(".table-a .name")) == ["Ann", "Cy", "Ed"]
    tab.click("Number the pots")
    tab.click("Start the tasting")
    pots = pots_by_cook(tab)

    vote(tab, pots, "Ann", "Flo Bo Di")
    vote(tab, pots, "Bo", "Cy Ann Ed")
    vote(tab, pots, "Cy", "Bo Flo Di")
    vote(tab, pots, "Di", "Cy Ed Ann")
    vote(tab, pots, "Ed", "Flo Di Bo")
    vote(tab, pots, "Flo", "Ann Cy Ed")
    count(tab, "Close the first round")

    vote(tab, pots, "Di", "Flo Cy Ann Bo")
    vote(tab, pots, "Ed", "Ann Flo Cy Bo")
    count(tab, "Reveal the results")
    expect tab.texts(css("h2")) == ["Flo wins with Flo's Red"]
    expect tab.texts(css(".group-final tbody .cook")) == ["Flo", "Ann", "Cy", "Bo"]
    expect tab.texts(css(".group-table_a tbody .cook")) == ["Cy", "Ann", "Ed"]
    expect tab.texts(css(".group-table_b tbody .cook")) == ["Flo", "Bo", "Di"]

    // No group has equal totals, so that's the order whatever numbers were drawn.
    expect fair.saved_figures().map(it => it.0) == [3, 4, 5, 8, 4, 6, 8, 4, 6, 8]
  })
}
