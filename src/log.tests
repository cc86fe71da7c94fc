// What the server's log says, and what it mustn't.
import test_tabs
import server/scenarios { checkpoint, kill, send_sigterm, set_disk_fault, start, wait }
import ./account { joined }
import ./main { play }
import ./people { invited }
import ./suggestions { card, posted }

type Trouble = nothing | lost_request | lost_reply | repeat | slow_disk | crash | restart

test "no way of giving or taking back an endorsement puts its owner in the log" (
  troubles: [Trouble; 3],
) with scenarios, test_tabs {
  set_time_limit(5m)
  play(() => {
    (park, before_joining) = (posted(joined("bo"), "Park"), checkpoint())
    (ann, ann_id) = invited("annabel")
    tab = ann.open_tab("/")
    wait(1m)

    // Signing in is logged, which shows that this would find her.
    expect before_joining.was_logged(ann_id)
    since = checkpoint()
    for presses, trouble in troubles {
      match trouble {
        :lost_request => tab.set_network(:lost_request(1))
        :lost_reply => tab.set_network(:lost_reply(1))
        :repeat => tab.set_network(:repeat(5s))
        :slow_disk => set_disk_fault(:slow(3s))
        :nothing | :crash | :restart => {}
      }

      tab.click("Endorse Park")
      if trouble is :crash | :restart {
        if trouble is :crash { kill() } else { send_sigterm() }
        wait(10s)
        start([])
      }

      wait(1m)
      tab.set_network(:ok)
      set_disk_fault(:ok)
      expect card(park).supporters == (presses + 1) % 2
    }

    expect since.log_lines().first_where(it => it.contains(ann_id) or it.contains("annabel"))
      == none
  })
}
