// The player's best results, which the browser keeps.
import json { Json }
import storage
import ./shifts { Shift }

// The fewest throws that each shift has been finished in, by its title.
data Progress { fewest_throws: Map<Text, Int> = Map() }
Progress is Json

live saved = storage.slot("progress", Progress {})

pub fn best_for(shift: Shift) -> Int? { @saved.value.fewest_throws.get(shift.title) }

pub fn stars_for(shift: Shift) -> Int {
  best_for(shift).map(throws => shift.stars_for(throws)) else 0
}

pub fn first_unfinished() -> Int {
  shifts.all.find_where(shift => best_for(shift) is none) else 0
}

pub fn record(take title: Text, throws: Int) {
  @saved.change(
    it => it.fewest_throws[title] = min(throws, it.fewest_throws.get(title) else throws)
  )
}
