// All that's remembered about the hours that have been dropped.
import ./hour { Hour }

// Every drop moves `first_kept`, so that late flows are left out. But one that finds no total to
// remove must disturb no reply, so readers go by `emptied_before`.
pub data Cutoff {
  first_kept: Hour = 0,      // The hours before this one have been dropped for good.
  emptied_before: Hour = 0,  // The `first_kept` of the last drop that removed a total from memory.
}

// Whether a drop that removed totals has passed `hour`. It's false of any hour that's kept, so a
// reader that has come to a kept hour has been overtaken as soon as it's true.
pub fn Cutoff.has_emptied(self, hour: Hour) -> Bool { hour < @emptied_before }
