// A small town for the scenes. Five residents endorse Northgate's ten suggestions, three endorse
// Riverside's three, and two endorse Old Mill's two. By totals alone, Northgate would have every
// place.
import server/scenarios { TestClient }
import ./account { joined }
import ./endorsing { endorse_all }
import ./suggestions
import ./wording { Details, District, Title, Wording }

pub data Group { residents: List<TestClient>, ids: List<Text> }
pub data Town { old_mill: Group, riverside: Group, northgate: Group }

// Old Mill's suggestions are the oldest, and Northgate's the newest.
pub fn settled_town() -> Town {
  Town {
    old_mill: settle("Old Mill", ["ida", "jo"], old_mill_ideas),
    riverside: settle("Riverside", ["flo", "gus", "hal"], riverside_ideas),
    northgate: settle("Northgate", ["ann", "bo", "cy", "di", "ed"], northgate_ideas),
  }
}

fn settle(district: District, names: [Str], ideas: [(Title, Details)]) -> Group {
  residents = names.map(name => joined(name))
  var ids = List<Text>()
  for i, (title, details) in ideas {
    posting = Server.suggestions.post(Wording { title, details, district })
    ids.push(residents[i % residents.size].send(posting))
  }

  for resident in residents { endorse_all(resident, ids) }

  Group { residents, ids }
}

const old_mill_ideas: List<(Title, Details)> = [
  (
    "Reopen the branch library",
    "The nearest one is two buses away, and children have nowhere quiet to do their homework.",
  ),
  ("A night bus to the hospital", "The late shift ends at eleven, an hour after the last bus."),
]

const riverside_ideas: List<(Title, Details)> = [
  ("Repair the flood wall", "Water came through the cracks by Ferry Lane twice last winter."),
  ("Light the towpath", "It's the quickest way to the station, but nobody uses it after dark."),
  ("A footbridge at the weir", "The school is 200 meters away, and the walk takes half an hour."),
]

const northgate_ideas: List<(Title, Details)> = [
  (
    "Protected bike lanes on High Street",
    "Paint isn't enough. A curb would keep delivery vans out.",
  ),
  ("Shade trees for Market Square", "The square is empty all summer because there's no shade."),
  (
    "A crossing by the primary school",
    "Three hundred children cross Elm Road there every morning.",
  ),
  ("Longer hours at the pool", "It closes at six, before most of us are home from work."),
  ("Benches along Station Hill", "Older neighbors need somewhere to rest on the way up."),
  ("A fenced dog run", "The corner of Victoria Park behind the courts is never used."),
  ("Weekly compost collection", "Half of what's in our bins is food waste."),
  ("Resurface the tennis courts", "Two of the four are too cracked to play on."),
  ("Drinking fountains in the park", ""),
  ("Secure bike parking at the station", "Forty bikes were stolen there last year."),
]
