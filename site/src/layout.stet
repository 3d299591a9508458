// Where the trays stand. The row is centred on the tractor's line, and runs from the driver's left
// to his right.
import json { Json }
import ./overlap { Width, max_trays }
import ./widths { narrowest }

pub const min_trays = 3

pub type Metres = Decimal(2)
pub type Spacing = Metres where 0.1 <= it <= 5, "Trays can be from 0.1 to 5 m apart."
pub type TrayCount = Int where min_trays <= it <= max_trays, "A row can have from 3 to 150 trays."

// `wheels` has a mark for each tray, which is true if it's left out to let a wheel through.
pub data Layout { spacing: Spacing, wheels: List<Bool> } where min_trays <= wheels.size <= max_trays
pub Layout is Json

pub fn Layout.tray_count(self) -> TrayCount { @wheels.size }

// How far a tray or a spot is to the right of the tractor's line, in half spacings.
pub fn Layout.offset(self, tray: Int) -> Int { 2 * tray - (@tray_count() - 1) }

pub fn Layout.distance(self, width: Int) -> Metres { Metres.units(@spacing.units * width) }

// The width that's nearest to a distance, of those that this row can score.
pub fn Layout.width_near(self, distance: Metres) -> Width {
  claim narrowest <= result <= @tray_count()
  claim every width in narrowest..=@tray_count() {
    (result * @spacing.units - distance.units).abs()
      <= (width * @spacing.units - distance.units).abs()
  }

  (distance.units.saturating_add(@spacing.units / 2) / @spacing.units).clamp(
    narrowest,
    @tray_count(),
  )
}

// The width that the dealer picks is saved as a distance, and is the one that's scored.
pub proof fn keeps_the_chosen_width(layout: Layout, width: Width) {
  require narrowest <= width <= layout.tray_count()
  claim layout.width_near(layout.distance(width)) == width
}

// Where a tray goes when its row is given another size, which may be beyond either end.
pub spec fn moved_to(tray: Int, old_size: Int, size: Int) -> Int { tray + size / 2 - old_size / 2 }

// A tray keeps its place on the ground. Between an odd row and an even one, it moves half a
// spacing.
pub proof fn trays_stay_put(before: Layout, after: Layout, tray: u16) {
  spec moved = moved_to(tray, before.tray_count(), after.tray_count())
  claim (after.offset(moved) - before.offset(tray)).abs()
    == (after.tray_count() - before.tray_count()).abs() % 2
}

// Lengthens or shortens a row at both ends, so that its middle stays on the tractor's line.
pub fn recentred<T: Copy + Owned>(row: [T], size: Size, filler: T) -> List<T> {
  claim is_recentred(result, row, filler) and result.size == size

  shift = row.size / 2 - size / 2
  List.filled_by(size, at => row.get(at + shift) else filler)
}

// Whether each item that still fits is where its tray went, and the new places have the filler.
pub spec fn is_recentred<T>(after: [T], before: [T], filler: T) -> Bool {
  every at, item in after {
    from = moved_to(at, after.size, before.size)
    identical(item, if 0 <= from < before.size { before[from] } else { filler })
  }
}
