// What the notes say about the three babies, before anything is concluded from it.
import ./accounts { WholeWaking }
import ./feeds { Feed }
import ./lane { Mark }

pub const baby_count = 3

pub type Baby = Int where 0 <= it < baby_count

pub data Entries {
  name: Text,
  marks: List<Mark> = [],
  wakings: List<WholeWaking> = [],
  feeds: List<Feed> = [],
}

pub data Log {
  babies: [Entries; 3],
  // The days whose nights may have a waking that wasn't read.
  nights_in_doubt: Set<Int> = Set(),
}

pub fn Log.new(names: [Text; 3]) -> Log {
  Log {
    babies: [Entries { name: names[0] }, Entries { name: names[1] }, Entries { name: names[2] }],
  }
}
