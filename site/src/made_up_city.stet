// Sliders for three groups' sizes. It runs the same count as the server does.
import ../../share/comparison
import ../../share/count { Ballot, front_page_size }
import ./lineups { Lineup }

data Group { key name: Text, residents: Int }

const max_residents = 100

pub view MadeUpCity() {
  var groups: List<Group> = [
    Group { name: "Uptown", residents: 50 },
    Group { name: "Harbor", residents: 30 },
    Group { name: "The Hills", residents: 20 },
  ]
  live ballots = ballots_of(@groups)
  live suggestion_count = @groups.size * front_page_size
  live totals = List.filled_by(@suggestion_count, it => @groups[owner_of(it)].residents)
  live placed = count.fill_places(@suggestion_count, @ballots)

  <div class="card stack">
    <hgroup>
      <h2>"Try it on a made-up city"</h2>
      <p>"Each group has ten suggestions, and endorses only its own. Uptown's are the oldest."</p>
    </hgroup>
    <div class="columns">
      <div class="stack">
        for i, group in @groups {
          <label class="tint-{i + 1}">
            <span class="row">
              <i class="square key"></i>
              "{group.name}: {group.residents.with_noun("resident", "residents")}"
              <b class="end">
                {@placed.count(it => owner_of(it) == i).with_noun("place", "places")}
              </b>
            </span>
            <input
              type="range"
              aria-label={group.name}
              min="1"
              max={max_residents}
              value={edit @groups[i].residents}
            />
          </label>
        }
      </div>
      <div class="stack">
        <Outcome
          label="With a place on this board"
          groups={@groups}
          ballots={@ballots}
          placed={@placed}
        />
        <Outcome
          label="If only totals counted"
          groups={@groups}
          ballots={@ballots}
          placed={comparison.fill_by_totals(@totals)}
        />
      </div>
    </div>
  </div>
}

view Outcome(label: Str, groups: [Group], ballots: [Ballot], placed: [Int]) {
  live reached = comparison.residents_reached(ballots, placed)

  <Lineup label={label} figure="{@reached} of {ballots.size.with_noun("resident", "residents")}">
    for i, suggestion in placed key i {
      owner = owner_of(suggestion)
      <li class="square tint-{owner + 1}" aria-label="Place {i + 1}: {groups[owner].name}">
        "{i + 1}"
      </li>
    }
  </Lineup>
}

fn owner_of(suggestion: Int) -> Int { suggestion / front_page_size }

fn ballots_of(groups: [Group]) -> List<Ballot> {
  var ballots = List<Ballot>()
  for i, group in groups {
    own = Set.of(List.filled_by(front_page_size, n => Int(i * front_page_size + n)))
    ballots += List.filled(group.residents, own)
  }

  ballots
}
