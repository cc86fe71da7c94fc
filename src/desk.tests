import test_tabs { css }
import server/scenarios
import ./account { joined, signed_in }
import ./main { play }
import ./planning { reply_as, retire_as }
import ./town { settled_town }

with scenarios, test_tabs

test "the desk lists what's open by place, and counts what's waiting for a reply" {
  play(() => {
    (town, planner) = (settled_town(), signed_in("admin"))
    reply_as(planner, town.northgate.ids[0])
    reply_as(planner, town.northgate.ids[8])
    retire_as(planner, town.northgate.ids[9], :done)

    tab = planner.open_tab("/")
    tab.click("Desk")
    expect tab.texts(css(".stats dd")) == ["14", "12", "9"]
    expect tab.texts(css(".row-link"))[0] == "Protected bike lanes on High Street"

    tab.click("Only those waiting")
    expect tab.count(css(".row-link")) == 12
    expect tab.texts(css("tbody th, tbody td"))[..7]
      == ["Repair the flood wall", "2", "3", "Riverside", "flo", "now", "Waiting"]
  })
}

test "a resident isn't offered the desk, and is refused it" {
  play(() => {
    ann = joined("ann")
    expect not ann.open_tab("/").is_visible("Desk")
    expect ann.send(Server.desk.open_suggestions()) fails e and e.kind is :forbidden
  })
}
