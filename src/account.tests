// Scenes get their users from `joined`, `signed_in` and `join_by_form`, and from people.tests.
import smtp
import tasks
import test_tabs { BrowserTab, open_tab }
import server/scenarios {
  Checkpoint, TestClient, anonymous, as_user, becomes_true, checkpoint, last_as_reply,
}
import ./main { play }
import ./people { id_of, invited }
import ./suggestions { posted }

// `Server.FILE.NAME(…)` makes the call that the page would. A client's `send` sends it and returns
// the result, or fails as it would on the page. `post_call` returns the whole reply.
pub fn joined(name: Str) -> TestClient {
  if not anyone_may_join { return invited(name).0 }
  as_user(name).with_login(anonymous().post_call(joining_with("{name}@example.com", name)))
}

// Asks for a code, and returns the call that brings it.
fn joining_with(address: Str, name: Str = "Someone") -> calls.ExportCall<()> {
  since = checkpoint()
  anonymous().send(join_call(address, name, none))
  join_call(address, name, mailed_code(address, since))
}

fn join_call(address: Str, name: Str, code: Text?) -> calls.ExportCall<()> {
  Server.account.join(name, address, "a-password", code)
}

// Returns the code in the newest mail to this address, which starts with that or with a link that
// ends in it.
pub fn mailed_code(address: Str, since: Checkpoint) -> Text {
  parsed = smtp.Address.parse_international(address) else panic("it's an address")
  to_them: Text = "MAIL {parsed.with_ascii_domain().as_str().lower_ascii()}"
  expect becomes_true(20s, () => not since.outgoing_calls(to_them).is_empty())
  line = copy last_as_reply(since.outgoing_calls(to_them)).body.lines()[0]
  Text(line.cut('#').1 else line)
}

// The settings in `play` add an admin, who is `signed_in("admin")`.
pub fn signed_in(name: Str) -> TestClient {
  signing_in = Server.account.sign_in("{name}@example.com", "a-password")
  as_user(name).with_login(anonymous().post_call(signing_in))
}

pub fn join_by_form(tab: BrowserTab, name: Str) {
  if not anyone_may_join {
    _ = invited(name)
    return sign_in_by_form(tab, name, "a-password")
  }

  tab.click("Create an account")
  tab.type("Email", "{name}@example.com")
  tab.type("Name", name)
  tab.type("Password", "a-password")
  since = checkpoint()
  tab.click("Join")
  tab.type("Code", mailed_code("{name}@example.com", since))
  tab.click("Join")
}

pub fn sign_in_by_form(tab: BrowserTab, name: Str, password: Str) {
  tab.type("Email", "{name}@example.com")
  tab.type("Password", password)
  tab.click("Sign in")
}

test "signing in takes the right password, which its owner can change" with scenarios, test_tabs {
  play(() => {
    (_, tab) = (joined("ann"), open_tab("/"))
    tab.click("Sign in or join")
    sign_in_by_form(tab, "ann", "a-wrong-one")
    expect tab.is_visible("Those details don't match an account.")
    sign_in_by_form(tab, "ann", "a-password")
    tab.visit("/account")
    tab.type("Current password", "a-password")
    tab.type("New password", "another-password")
    tab.click("Change password")
    expect tab.is_visible("Your password has been changed.")
  })
}

test "nobody joins without the code that was mailed to their address" with scenarios {
  play(() => {
    since = checkpoint()
    _ = anonymous().post_call(join_call("ann@example.com", "ann", none))
    code = if anyone_may_join { mailed_code("ann@example.com", since) } else { "" }
    refusal = if anyone_may_join { "That code is wrong" } else { "You need an invitation" }
    expect anonymous().post_call(join_call("bo@example.com", "bo", code)).contains(refusal)
    expect anonymous().send(Server.account.sign_in("bo@example.com", "a-password")) fails _
  })
}

test "a resident can't get a second voice by adding a tag to their address" with scenarios {
  if not anyone_may_join { return }
  play(() => {
    _ = joined("ann")
    expect anonymous().send(joining_with("ann+2@example.com")) fails e
      and e.message.contains("already has an account")
  })
}

test "a resident can't get a second voice by spelling their domain in ASCII" with scenarios {
  if not anyone_may_join { return }
  play(() => {
    for address in ["anna@münchen.de", "k@xn--strae-oqa.de"] {
      anonymous().send(joining_with(address))
    }

    for alias in ["anna@xn--mnchen-3ya.de", "Anna+x@XN--MNCHEN-3YA.de", "k@straße.de"] {
      expect anonymous().send(joining_with(alias)) fails e
        and e.message.contains("already has an account")
    }

    for other in ["anna@munchen.de", "k@strasse.de"] { anonymous().send(joining_with(other)) }
  })
}

test "an invitation or a disabled account uses up an inbox, though a planner can still invite it"
    with scenarios {
  if not anyone_may_join { return }
  play(() => {
    (planner, since) = (invited("pat", :planner).0, checkpoint())
    planner.send(Server.people.invite("bo", "bo@example.com", :resident))
    _ = (mailed_code("bo@example.com", since), joined("cy"))
    planner.send(Server.people.set_disabled(id_of(planner, "cy"), true))
    for alias in ["bo+2@example.com", "cy+2@example.com"] {
      expect anonymous().send(joining_with(alias)) fails e
        and e.message.contains("already has an account")
    }

    planner.send(Server.people.invite("cy", "cy+2@example.com", :resident))
    expect planner.send(Server.people.list()).any(it => it.email == "cy+2@example.com")
  })
}

// Each row is one inbox. Gmail ignores dots, but elsewhere they tell people apart.
const inboxes: List<List<Text>> = [
  ["ann@example.com", "Ann@EXAMPLE.com", "ann+city@example.com", "ANN+a+b@example.com"],
  ["a.nn@example.com", "a.nn+@example.com"],
  ["anna+ann@example.com"],
  ["ann@gmail.com", "A.n.n@Gmail.com", "an.n+city@googlemail.com"],
]

test "two addresses that join at once get one account for each inbox" with scenarios {
  set_time_limit(2m)
  if not anyone_may_join { return }
  (one, other) = (each(inboxes), each(inboxes))
  addresses = [each(one), each(other)]
  play(() => {
    requests = addresses.map(address => joining_with(address))
    replies = tasks.map_index(2, i => anonymous().post_call(requests[i]))
    expect replies.count(reply => reply.status() == 200) == if one == other { 1 } else { 2 }
  })
}

test "a visitor joins without losing their place, and a sign-out clears every tab"
    with scenarios, test_tabs {
  play(() => {
    tab = open_tab("/suggestions/{posted(joined("bo"), "Benches")}")
    tab.click("Sign in or join")
    join_by_form(tab, "ann")
    expect tab.is_visible("Your account") and tab.is_visible("Benches")

    other_tab = open_tab("/")
    other_tab.click("Your account")
    other_tab.click("Sign out")
    expect tab.is_visible("Sign in or join") and not tab.is_visible("Your account")
  })
}
