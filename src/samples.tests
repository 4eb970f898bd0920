// Values that several modules' tests share.

import time { Date }
import ./places { Atlas, Place }

// Belfast is in two regions that overlap, and Bristol comes before the regions around it.
pub fn sample_places() -> List<Place> {
  [
    Place { name: "Bristol", within: ["England"] },
    Place { name: "Europe" },
    Place { name: "UK", within: ["Europe"] },
    Place { name: "England", within: ["UK"] },
    Place { name: "London", within: ["England"] },
    Place { name: "Ireland", within: ["Europe"] },
    Place { name: "Belfast", within: ["UK", "Ireland"] },
    Place { name: "Chicago" },
  ]
}

pub fn sample_atlas() -> Atlas { Atlas(sample_places()) }

pub fn day(text: Str) -> Date { Date.parse(text) else panic("a test's date is valid") }
