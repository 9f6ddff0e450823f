import test_tabs { css, open_tab }
import server/scenarios
import ./account { join_by_form, joined }
import ./hosting
import ./main { play }
import ./race { sample_plan }

with scenarios

test "a newcomer has no races, and a sign-out clears every tab" with test_tabs {
  play(() => {
    tab = open_tab("/")
    join_by_form(tab, "ann")
    expect tab.is_visible("You haven't entered a race yet.")
    open_tab("/").click("Sign out")
    expect tab.is_visible("Sign in") and not tab.is_visible("Your races")
  })
}

test "a race is listed for its host, and for nobody else" with test_tabs {
  play(() => {
    ann = joined("ann")
    _ = ann.send(Server.hosting.open(sample_plan()))
    expect ann.open_tab("/").texts(css("main li")) == ["Mail run, 10 spaces"]
    expect joined("bo").send(Server.home.races()).is_empty()
  })
}
