// How dangerous a flaw is.
import json { Json }

// Who can reach a machine. A higher rank is more dangerous.
pub table Exposure | rank: Int {
  isolated         | 0
  internal         | 1
  internet         | 2
}

pub Exposure is Json
