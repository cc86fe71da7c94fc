// The rules in plain words, and a made-up city to try them on.
import ./layout { Shell }
import ./made_up_city { MadeUpCity }

view HowScreen() at "/how" in Shell {
  <title>"How it works"</title>
  <main class="flow">
    <hgroup>
      <h1>"How it works"</h1>
      <p>
        "On most boards, the largest group takes every top spot. On this one, a group that sticks together wins places in proportion to its size."
      </p>
    </hgroup>
    <ol class="steps">
      <li>
        <h2>"Endorse what you like"</h2>
        <p>
          "Back as many suggestions as you want, once each. You can change your mind, unless one has become a recent win."
        </p>
      </li>
      <li>
        <h2>"Places fill one at a time"</h2>
        <p>
          "Each goes to the suggestion with the most weight. Nothing is rounded, and the older one wins a tie."
        </p>
      </li>
      <li>
        <h2>"Winners make room"</h2>
        <p>
          "Once one of your choices is placed, you count as a half. After two you count as a third, and so on. Your recent wins count as choices that are placed."
        </p>
      </li>
    </ol>
    <MadeUpCity/>
    <Questions/>
  </main>
}

view Questions() {
  <div>
    <details name="questions">
      <summary>"Who can see what I endorse?"</summary>
      <p>
        "The board shows that only to you. Everyone else, planners included, sees just each suggestion's total and the order of the ten places."
      </p>
      <p>
        "A total or the order may still change as you endorse, and that can give something away, above all on a small board. Someone who knows just when you endorse can see which total went up. If other places move too, they may learn what else you endorse."
      </p>
      <p>
        "Your endorsements are also stored with your account, so whoever runs the server could read them from the disk."
      </p>
    </details>
    <details name="questions">
      <summary>"Are places reserved for districts?"</summary>
      <p>
        "No. The count never looks at districts, and nobody is asked where they live. A group is just people who endorse the same things, whether they're neighbors, cyclists or night workers."
      </p>
    </details>
    <details name="questions">
      <summary>"What's a win?"</summary>
      <p>
        "A suggestion becomes a win if it holds a place when a planner retires it as “Going ahead” or “Done”. The ten newest are the recent wins. They use none of the ten places, but each one that you endorse counts as a place that you already hold. With one, you count as a half for first place."
      </p>
      <p>
        "So endorsing can tie you to a win. You can't take back your endorsement while the win is recent, or everyone would. Nobody else is shown which wins are yours."
      </p>
      <p>
        "A win ends if it's reopened or changed to “Not going ahead”. An older one may then be recent again, for those who still endorse it."
      </p>
    </details>
    <details name="questions">
      <summary>"What happens when a suggestion is retired?"</summary>
      <p>
        "A planner says why, it leaves the count, and the front page is filled again. Unless it's a recent win, it no longer reduces its supporters' weight."
      </p>
      <p>
        "If it's a duplicate, the planner may pick the suggestion that covers it. That moves nobody's endorsement, but you can move yours from the duplicate's page, with no deadline."
      </p>
    </details>
  </div>
}
