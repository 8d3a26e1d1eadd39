import test_tabs { css }
import server/scenarios
import ./account { joined }
import ./main { play }
import ./people { invited }

test "an instructor creates exercises, and sees only their own, newest first"
    with scenarios, test_tabs {
  play(() => {
    (tab, other) = (invited("ida", :instructor).0.open_tab("/"), invited("joe", :instructor).0)
    _ = other.send(Server.exercises.create(Details { title: "Kettles", brief: "" }))
    for title in ["Stools", "Lamps"] {
      tab.visit("/")
      tab.click("New exercise")
      tab.type("Title", title)
      tab.click("Create")
    }

    tab.visit("/")
    expect tab.texts(css(".exercise-card h2")) == ["Lamps", "Stools"]
  })
}

test "a student can't create an exercise" with scenarios, test_tabs {
  play(() => {
    ann = joined("ann")
    expect not ann.open_tab("/").is_visible("New exercise")
    creating = Server.exercises.create(Details { title: "Mine", brief: "" })
    expect ann.send(creating) fails e and e.kind is :forbidden
  })
}
