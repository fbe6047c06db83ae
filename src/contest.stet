// The rivals hold their poses from midnight, while the sun moves on.
import random
import ./disguise { Disguise }
import ./gang { Rival }
import ./mask { Likeness, Mask }
import ./search { Effort }
import ./shadow
import ./thing { Thing }

// A shadow with less likeness than this doesn't fool a parent.
pub const pass_mark = 700

// By now the shadows are near the end of the wall, and the parents give up.
pub const night_minutes = 180

// `likenesses` has one for each minute of the night.
pub data Entry {
  rival: Rival,
  thing_name: Text,
  shape: Mask,
  disguise: Disguise,
  likenesses: List<Likeness>,
}

pub fn Entry.minutes_survived(self) -> Size {
  // The shadow passed in every minute that's counted, and failed in the next.
  claim result <= @likenesses.size
  claim every minute in 0..result { @likenesses[minute] >= 700 }
  claim result == @likenesses.size or @likenesses[result] < 700

  @likenesses.find_where(likeness => likeness < pass_mark) else @likenesses.size
}

// Looking more like the thing never gets a child caught sooner.
pub proof fn a_better_shadow_lasts_as_long(better: Entry, worse: Entry) {
  require better.likenesses.size == worse.likenesses.size
  require every minute, likeness in worse.likenesses { better.likenesses[minute] >= likeness }
  claim better.minutes_survived() >= worse.minutes_survived()
}

pub fn Entry.is_caught(self) -> Bool { @minutes_survived() < @likenesses.size }

// Nobody is below a rival who was caught sooner, and a tie goes to the better likeness over the
// whole night.
pub spec fn is_winner_first(entries: [Entry]) -> Bool {
  every later in 0..entries.size {
    every earlier in 0..later { may_be_above(entries[earlier], entries[later]) }
  }
}

spec fn may_be_above(upper: Entry, lower: Entry) -> Bool {
  if upper.minutes_survived() == lower.minutes_survived() {
    upper.likenesses.sum() >= lower.likenesses.sum()
  } else {
    upper.minutes_survived() > lower.minutes_survived()
  }
}

// Each minute up to 03:00 has the score of the shadow that this entry's own disguise casts then.
spec fn is_fairly_judged(entry: Entry) -> Bool {
  entry.likenesses.size == 180 and every minute in 0..180 {
    entry.likenesses[minute]
      == mask.likeness(shadow.cast(entry.disguise.solids(), minute), entry.shape)
  }
}

spec fn is_fairly_posed(entry: Entry) -> Bool {
  entry.disguise.flaw() is none and search.is_posed_by(entry.disguise, entry.rival)
}

fn ranked(entries: [Entry]) -> List<Entry> {
  claim is_permutation(result, entries)
  claim is_winner_first(result)

  entries
    .sorted_by(entry => -entry.likenesses.sum(likeness => Int(likeness)))
    .sorted_by(entry => -entry.minutes_survived())
}

spec fn is_entry_of(entry: Entry, rival: Rival, thing: Thing) -> Bool {
  identical(entry.rival, rival) and entry.thing_name == thing.name and thing.sizes.has(entry.shape)
}

// The rivals take the things in turn. Returns them from the winner down.
pub fn hold(rivals: [Rival], things: [Thing], effort: Effort, seed: Int) -> List<Entry> {
  require things.size > 0
  claim is_winner_first(result)
  claim every entry in result { is_fairly_judged(entry) and is_fairly_posed(entry) }

  // Everybody has a place, with the thing that was theirs, and there are no other places.
  claim result.size == rivals.size
  claim every i, rival in rivals {
    any entry in result { is_entry_of(entry, rival, things[i % things.size]) }
  }

  ranked(List.filled_by(rivals.size, i => {
    var rng = random.stream(seed, i)
    enter(rivals[i], things[i % things.size], effort, rng.next())
  }))
}

fn enter(rival: Rival, thing: Thing, effort: Effort, seed: u64) -> Entry {
  claim is_entry_of(result, rival, thing) and is_fairly_judged(result) and is_fairly_posed(result)

  found = search.find(rival, thing, effort, seed)
  judged(rival, thing.name, thing.sizes[found.size], found.disguise)
}

pub fn judged(rival: Rival, thing_name: Str, shape: Mask, disguise: Disguise) -> Entry {
  solids = disguise.solids()
  likenesses =
    List.filled_by(night_minutes, minute => mask.likeness(shadow.cast(solids, minute), shape))
  Entry { rival, thing_name, shape, disguise, likenesses }
}

pub fn clock(minute: Size) -> Text { "{(minute / 60).zero_pad(2)}:{(minute % 60).zero_pad(2)}" }

pub fn Entry.fate(self) -> Text {
  if @is_caught() { "caught at {clock(@minutes_survived())}" } else { "never caught" }
}

pub fn Entry.company(self) -> Text {
  match @disguise.help {
    :alone => "all alone"
    :beside(_) => "with {@rival.friend.name}"
    :carrying(_) => "on {@rival.friend.name}'s shoulders"
  }
}
