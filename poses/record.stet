// Prints disguises from full-length searches, which take too long to repeat in a test. If a change
// makes the recorded ones impossible to hold, record them again:
//
//     stet run poses/record.stet > poses/found.jsonl
import json { Json }
import /src/contest
import /src/disguise { Disguise }
import /src/gang { Rival }
import /src/thing { Thing }

pub data Found { thing_name: Text, rival: Rival, disguise: Disguise }
pub Found is Json

const cat: [u8] = embed "../silhouettes/cat.txt"

fn record(seed: Int, size: gang.GangSize, things: [Thing]) {
  for entry in contest.hold(gang.gather(seed, size), things, 50, seed) {
    found = Found { thing_name: entry.thing_name, rival: entry.rival, disguise: entry.disguise }
    Console.print(json.encode(found))
  }
}

// These are README.md's two examples, with enough rivals for every thing and every temper, and then
// two more spruces, which take a ride on the shoulders.
fn main() {
  record(1, 6, thing.village_things())
  record(5, 6, [Thing("cat", cat)])
  record(2, 2, thing.village_things().filter(each => each.name == "spruce"))
}
