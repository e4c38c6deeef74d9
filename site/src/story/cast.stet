// The six regulars, and the shop as it stands on the first morning.
import ../rules/calendar
import ../rules/game { Game }
import ../rules/life { Life, Regular }
import ../rules/shop { Shop }
import ../rules/visit { Visit }
import ./bram
import ./edith
import ./ivo
import ./noor
import ./script { Script }
import ./thorne
import ./wren

const scripts: List<Script> = [edith.part, bram.part, thorne.part, wren.part, noor.part, ivo.part]

pub fn script_of(regular: Regular) -> read Script { scripts[Int(regular)] }

pub fn part_of(visit: Visit) -> read Script { script_of(visit.life.owner) }

// Nobody's first pair tips a habit, or the closing labels would credit the player with the change.
claim every regular: Regular {
  part = script_of(regular)
  every hour in part.hours {
    hour.first_habit().in_shoes(part.first_pair) == hour.first_habit()
  }
}

fn first_life(regular: Regular) -> Life {
  part = script_of(regular)
  soled_in = calendar.first_week_of(visit.first_season(regular)) - calendar.weeks_worn
  Life(regular, part.first_pair, part.hours.map(hour => hour.first_habit()), soled_in)
}

pub fn new_game() -> Game {
  // Everyone begins with their own part's pair and wants, and first calls on soles 26 weeks old.
  claim every regular: Regular {
    life = result.shop.life(regular)
    part = script_of(regular)
    life.pair == part.first_pair
      and life.habits == part.hours.map(hour => hour.first_habit().in_shoes(part.first_pair))
      and life.soled_in == calendar.weeks_a_season * visit.first_season(regular)
  }

  Game(Shop.stocked_for(Regular.all.map(first_life)) else panic("two regulars share a pair"))
}
