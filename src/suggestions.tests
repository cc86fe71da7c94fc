import test_tabs { css }
import server/scenarios { TestClient, anonymous, kill, start, wait }
import ./account { joined, signed_in }
import ./main { play }
import ./wording { District, Title }

// Returns the new suggestion's id.
pub fn posted(author: TestClient, title: Title, district: District = "") -> Text {
  author.send(Server.suggestions.post(Wording { title, district }))
}

// The suggestion as a visitor sees it.
pub fn card(id: Str) -> Card { anonymous().send(Server.suggestions.detail(id)).card }

test "a suggestion is posted once, even if it's sent again after a crash" with scenarios {
  play(() => {
    same_call = joined("ann").with_header("idempotency-key", "k1")
    id = posted(same_call, "More benches")
    kill()
    start([])
    expect posted(same_call, "More benches") == id
    expect card(id).wording.title == "More benches"
  })
}

test "visitors and planners can't post" with scenarios {
  play(() => {
    expect posted(anonymous(), "More benches") fails e and e.kind is :signed_out
    expect posted(signed_in("admin"), "More benches") fails e
      and e.message == "Only residents can post suggestions."
  })
}

test "a resident's sixth suggestion has to wait until their first is a day old" with scenarios {
  play(() => {
    ann = joined("ann")
    _ = posted(ann, "The first")
    wait(23h)
    for _ in 0..4 { _ = posted(ann, "Another") }
    expect posted(ann, "The sixth") fails e and e.message.contains("five suggestions")
    _ = posted(joined("bo"), "Someone else's")

    wait(61m)
    _ = posted(ann, "The sixth")
    expect posted(ann, "The seventh") fails e and e.message.contains("five suggestions")
  })
}

// ## Through the page

test "a resident posts a suggestion, but not without a title" with scenarios, test_tabs {
  play(() => {
    tab = joined("ann").open_tab("/new")
    tab.type("Title", " ")
    tab.type("Details", "There's nowhere to sit.")
    tab.click("Post suggestion")
    expect tab.is_visible("Enter a title of up to 100 characters.")

    tab.type("Title", "More benches")
    tab.click("Post suggestion")
    expect tab.texts(css("h1")) == ["More benches"] and tab.is_visible("There's nowhere to sit.")
  })
}
