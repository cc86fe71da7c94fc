// The dialogs that people write in: each way of closing them, and how the longest is laid out.
import test_tabs { BrowserTab, css }
import server/scenarios
import ../share/status { Reason }
import ./account { joined, signed_in }
import ./main { play }
import ./planning { retire_as }
import ./suggestions { posted }
import ./wording { Title }

with scenarios, test_tabs

table Form  | opener: Str      | field: Str {
  reword    | "Edit"           | "Details"
  retire    | "Retire…"        | "Explanation"
  follow_up | "Follow up…"     | "Explanation"
  reopen    | "Reopen…"        | "Explanation"
  invite    | "Invite someone" | "Their name"
}

fn Form.opened(self) -> BrowserTab {
  (ann, admin) = (joined("ann"), signed_in("admin"))
  id = posted(ann, "Benches")
  if self is :follow_up { retire_as(admin, id, :adopted) }
  if self is :reopen { retire_as(admin, id, :done) }
  person = if self is :reword { ann } else { admin }
  tab = if self is :invite {
    person.open_tab("/people")
  } else {
    person.open_tab("/suggestions/{id}")
  }

  tab.click(@opener)
  tab
}

type Slip = escape | click_outside

fn Slip.make(self, tab: BrowserTab) {
  match self {
    :escape => tab.press("escape")
    :click_outside => {
      tab.point_at(css("dialog"), -20.0, -20.0)
      tab.pointer_down()
      tab.pointer_up()
    }
  }
}

test "a dialog drops what's been written only if the writer says so" {
  set_time_limit(5m)
  (form, slip) = (each(Form.all), each(Slip.all))
  play(() => {
    tab = form.opened()
    slip.make(tab)
    expect tab.count(css("dialog")) == 0

    tab.click(form.opener)
    tab.type(form.field, "The whole story.")
    slip.make(tab)
    expect tab.count(css("dialog form")) == 1
    tab.click("Keep writing")
    expect tab.value(form.field) == "The whole story."

    if each(false, true) {
      tab.click("Cancel")
    } else {
      slip.make(tab)
      tab.click("Discard it")
    }

    expect tab.count(css("dialog")) == 0
  })
}

test "the warning about wins is there just while one is possible, and the buttons are always whole" {
  set_time_limit(2m)
  title = Title.of(each("Swim", "A very long title ".repeat(5))) else panic("it fits")
  play(() => {
    office = signed_in("admin").open_tab("/suggestions/{posted(joined("ann"), title)}")
    office.resize(1280, 800)
    office.click("Retire…")
    expect office.count(css(".win-notice")) == 1
    office.type("Explanation", "It's the same idea.")

    // Going back to “Going ahead” has to bring the warning back.
    for reason in Reason.all[..] + [Reason.duplicate, :adopted] {
      office.click(reason.label)
      expect office.count(css(".win-notice")) == if reason is :adopted | :done { 1 } else { 0 }
      expect_whole_buttons(office)
    }

    expect office.has_text(css(".win-notice"), "This holds a place")
  })
}

fn expect_whole_buttons(office: BrowserTab) {
  frame = office.bounding_box(css("dialog"))
  for label in ["Cancel", "Retire it"] {
    box = office.bounding_box(label)
    expect frame.y <= box.y and box.y + box.height <= min(frame.y + frame.height, 800.0)
  }
}
