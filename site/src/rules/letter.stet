// When each regular writes, and what they have to write about.
import ./calendar
import ./life { Life, Regular }
import ./shop { Shop }
import ./visit { Visit }

// A letter comes two seasons after its writer's last call, or at closing time if that's sooner.
pub fn season_due(writer: Regular) -> Int {
  claim result == match writer {
    :edith | :bram => 6
    :thorne | :wren => 7
    :noor | :ivo => 8
  }

  min(visit.first_season(writer) + 6, calendar.season_count)
}

// A letter's words and its rubbing are worked out from this alone, so they can't hear of later
// days.
pub data Letter {
  last_call: Visit,
  // Everyone as they were when it came, with the habits of the season that had just ended.
  town: Shop,
}

pub fn Letter.writer(self) -> Regular { @last_call.life.owner }

pub fn Letter.season(self) -> Int { season_due(@writer()) }

// The writer as they were when it came, with the soles that they took a rubbing of.
pub fn Letter.life(self) -> read Life { @town.life(@writer()) }
