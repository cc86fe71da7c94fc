// What the server's log says, and what it mustn't.
import test_tabs { BrowserTab }
import server/scenarios { Checkpoint, checkpoint, kill, send_sigterm, set_disk_fault, start, wait }
import ./account { joined, signed_in }
import ./board { Board }
import ./endorsing { endorse_all, move_between }
import ./main { play }
import ./people { id_of, invited }
import ./planning { cover_as, reopen_as, retire_as }
import ./suggestions { card, posted, rewording }

type Trouble = nothing | lost_request | lost_reply | repeat | slow_disk | crash | restart

fn Trouble.click(self, tab: BrowserTab, button: Str) {
  match self {
    :lost_request => tab.set_network(:lost_request(1))
    :lost_reply => tab.set_network(:lost_reply(1))
    :repeat => tab.set_network(:repeat(5s))
    :slow_disk => set_disk_fault(:slow(3s))
    :nothing | :crash | :restart => {}
  }

  tab.click(button)
  if self is :crash | :restart {
    if self is :crash { kill() } else { send_sigterm() }
    wait(10s)
    start([])
  }

  wait(1m)
  tab.set_network(:ok)
  set_disk_fault(:ok)
}

// Ann joins as "annabel", since "ann" could be part of any word.
fn lines_naming_ann(since: Checkpoint, ann_id: Str) -> List<Text> {
  since.log_lines().filter(line => line.contains(ann_id) or line.contains("annabel"))
}

test "no way of giving or taking back an endorsement puts its owner in the log" (
  troubles: [Trouble; 3],
) with scenarios, test_tabs {
  set_time_limit(5m)
  play(() => {
    (park, before_joining) = (posted(joined("bo"), "Park"), checkpoint())
    (ann, ann_id) = invited("annabel")
    tab = ann.open_tab("/")
    wait(1m)

    // Signing in is logged, which shows that this would find her.
    expect before_joining.was_logged(ann_id) and lines_naming_ann(before_joining, ann_id) != []
    since = checkpoint()
    for presses, trouble in troubles {
      trouble.click(tab, "Endorse Park")
      expect card(park).supporters == (presses + 1) % 2
    }

    expect lines_naming_ann(since, ann_id) == []
  })
}

// Only a supporter is refused, so a line about it would say whose win it is.
test "trying to take back a recent win doesn't put its supporter in the log" with scenarios {
  play(() => {
    (board, (ann, ann_id)) = (Board("Park"), invited("annabel"))
    endorse_all(ann, [board.ids["Park"]])
    board.agree_to("Park")
    wait(1m)

    since = checkpoint()
    expect ann.send(Server.endorsing.take_back(board.ids["Park"])) fails e
      and e.message.contains("recent win")
    wait(1m)
    expect lines_naming_ann(since, ann_id) == []
  })
}

// Here too, only a supporter is refused.
test "no move puts its owner in the log, whether it's refused or meets any trouble"
    with scenarios, test_tabs {
  trouble = each(Trouble.all)
  play(() => {
    (bo, planner, (ann, ann_id)) = (joined("bo"), signed_in("admin"), invited("annabel"))
    (swim, pool) = (posted(bo, "Swim"), posted(bo, "Pool"))
    endorse_all(ann, [swim])
    cover_as(planner, swim, pool)
    wait(1m)

    (since, stale) = (checkpoint(), move_between(swim, pool))
    _ = bo.send(rewording(pool, "A heated pool"))
    expect ann.send(stale) fails e and e.message.contains("changed since")
    retire_as(planner, pool, :declined)
    expect ann.send(move_between(swim, pool)) fails e and e.message.contains("retired")
    reopen_as(planner, pool)

    trouble.click(ann.open_tab("/suggestions/{swim}"), "Move my endorsement")
    expect card(swim).supporters == 0 and card(pool).supporters == 1
    expect lines_naming_ann(since, ann_id) == []
  })
}

test "each change to an account is logged once, with who made it, and a refused one isn't"
    with scenarios, test_tabs {
  play(() => {
    (admin, (pat, pat_id), (_, bo_id)) =
      (signed_in("admin"), invited("pat", :planner), invited("bo"))
    (admin_id, since) = (id_of(admin, "admin"), checkpoint())
    pat.send(Server.people.invite("cy", "cy@example.com", :resident))
    cy_id = id_of(admin, "cy")
    admin.send(Server.people.withdraw(cy_id))

    // The page sends this twice.
    tab = pat.open_tab("/people")
    tab.click("Change bo@example.com")
    tab.set_network(:lost_reply(1))
    tab.click("Disable")
    wait(1m)

    pat.send(Server.people.set_disabled(bo_id, false))
    expect pat.send(Server.people.set_role(bo_id, :admin)) fails e and e.kind is :forbidden
    admin.send(Server.people.set_role(bo_id, :planner))

    changes = since.log_lines().filter_map(line => line.cut_text("people: ").1.map(it => Text(it)))
    expect changes == [
      "{pat_id} invited {cy_id} as resident",
      "{admin_id} withdrew the invitation of {cy_id}",
      "{pat_id} disabled {bo_id}",
      "{pat_id} enabled {bo_id}",
      "{admin_id} changed the role of {bo_id} to planner",
    ]
  })
}
