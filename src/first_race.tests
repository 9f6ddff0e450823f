// README.md's first race, pressed just as it's told there.
import test_tabs { css, open_tab }
import server/scenarios { becomes_true, wait }
import ./account { join_by_form }
import ./main { play }

test "a newcomer can follow the README from the front door to the finish"
    with scenarios, test_tabs {
  set_time_limit(2m)
  play(() => {
    tab = open_tab("/")
    join_by_form(tab, "ann")
    for button in ["Host a race", "Open the race", "Hire a rider", "Honest Abe", "Start the race"] {
      tab.click(button)
    }

    for pace in ["Gallop 3", "Gallop 2"] {
      expect becomes_true(20s, () => not tab.is_disabled(pace))
      tab.click(pace)
    }

    expect becomes_true(20s, () => tab.has_text(css(".saddle"), "You're at Dry Gulch."))
    tab.click(css(".at-post li:first-child button"))
    if tab.is_visible("Take their word") { tab.click("Take their word") }
    tab.type("Strength to boast of", "12")
    tab.click("Swap for good")

    wait(30m)  // She goes one space whenever her minute runs out.
    expect tab.has_text(css(".boast-list"), "ann")
  })
}
