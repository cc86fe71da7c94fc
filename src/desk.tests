import test_tabs { css, role }
import server/scenarios
import ./account { joined, signed_in }
import ./main { play }
import ./planning { reopen_as, reply_as, retire_as }
import ./suggestions { posted }
import ./town { settled_town }

with scenarios, test_tabs

test "the desk lists what's open by place, and counts what's waiting for a reply" {
  play(() => {
    (town, planner) = (settled_town(), signed_in("admin"))
    reply_as(planner, town.northgate.ids[0])
    reply_as(planner, town.northgate.ids[8])
    retire_as(planner, town.northgate.ids[9], :done)

    tab = planner.open_tab("/")
    tab.click("Desk")
    expect tab.texts(css(".stats dd")) == ["14", "12", "9"]
    expect tab.texts(css(".row-link"))[0] == "Protected bike lanes on High Street"

    tab.click("Only those waiting")
    expect tab.count(css(".row-link")) == 12
    expect tab.texts(css("tbody th, tbody td"))[..7]
      == ["Repair the flood wall", "2", "3", "Riverside", "flo", "now", "Waiting"]
  })
}

test "a resident isn't offered the desk, and is refused it" {
  play(() => {
    ann = joined("ann")
    expect not ann.open_tab("/").is_visible("Desk")
    expect ann.send(Server.desk.open_suggestions()) fails e and e.kind is :forbidden
  })
}

// A removed suggestion's spelling isn't copied, so reopening it leaves two on the board.
test "the desk's filter offers a district once, and each row keeps its own spelling" {
  play(() => {
    (ann, planner) = (joined("ann"), signed_in("admin"))
    ferry = posted(ann, "Ferry", "Kadıköy")
    retire_as(planner, ferry, :removed)
    _ = (posted(ann, "Tram", "KADIKÖY"), posted(ann, "Benches"))
    reopen_as(planner, ferry)

    tab = planner.open_tab("/desk")
    tab.click("Filter by District")
    expect tab.count(role(:checkbox, "Kadıköy")) == 1 and tab.count(role(:checkbox, "KADIKÖY")) == 0
    tab.click(role(:checkbox, "Kadıköy"))
    expect tab.texts(css(".row-link")) == ["Ferry", "Tram"]
    expect tab.texts(css(".district")) == ["Kadıköy", "KADIKÖY"] and tab.count(css(".tint-1")) == 2
  })
}
