import test_tabs
import server/scenarios
import ./account { joined }
import ./hosting
import ./main { play }
import ./scenes/pages { shows }
import ./scenes/races { gather }

with scenarios

test "riders talk before and during a race, and a stranger can't listen or speak" with test_tabs {
  play(() => {
    (ann, bo, mal) = (joined("ann"), joined("bo"), joined("mal"))
    (id, other_id) = (gather(ann, [bo]), gather(ann, [mal]))
    (host, guest) = (ann.open_tab("/races/{id}"), bo.open_tab("/races/{id}"))
    host.type("Say something", " ")
    host.click("Send")
    expect host.is_visible("Say something, in up to 200 characters.")
    host.type("Say something", "Ready?")
    host.click("Send")
    host.click("Start the race")
    mal.send(Server.talk.say(other_id, "Wrong race"))
    bo.send(Server.talk.say(id, "I was born ready"))
    expect shows(guest, ".talk p", ["ann: Ready?", "bo: I was born ready"])
    expect shows(host, ".talk .mine", ["ann: Ready?"])

    expect mal.send(Server.talk.lines(id)) fails e and e.kind is :not_found
    expect mal.send(Server.talk.say(id, "Boo")) fails e and e.kind is :not_found
    ann.send(Server.hosting.call_off(other_id))
  })
}

test "a race keeps its last hundred remarks" {
  play(() => {
    ann = joined("ann")
    id = gather(ann, [])
    for number in 1..=102 { ann.send(Server.talk.say(id, "{number}")) }
    kept = ann.send(Server.talk.lines(id))
    expect kept.size == 100 and kept[0].words == "3" and kept[99].words == "102"
  })
}
