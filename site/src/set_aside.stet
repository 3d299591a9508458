// Proves that a run which is set aside might as well not be there.
import ./estimate { Tray }
import ./odd { is_odd, weighed_at }
import ./sheet { Sheet }

// `smaller` is the sheet without one such run. That changes nothing, so nor does taking out more.
pub proof fn might_as_well_be_gone(sheet: Sheet, smaller: Sheet, setting: Size, run: Size) {
  require setting < sheet.settings.size and setting < smaller.settings.size
  require sheet.settings[setting].set_aside.has(run) and smaller.layout == sheet.layout
  require smaller.settings[setting].runs == sheet.settings[setting].runs.without(run)
  require every at in 0..smaller.settings[setting].runs.size {
    smaller.settings[setting].set_aside.has(at)
      == sheet.settings[setting].set_aside.has(if at < run { at } else { at + 1 })
  }

  spec tray_count = sheet.layout.wheels.size

  // The averages, estimate marks, scores, widths, stripes, balance and a short row all come from
  // the pattern.
  claim if sheet.pattern(setting) returns pattern {
    if smaller.pattern(setting) returns other { other == pattern }
  }

  // Whether the runs disagree comes from that and the counted runs. The same catches are odd too,
  // against the same medians, though the runs below have moved up.
  claim if sheet.counted(setting) returns all {
    if smaller.counted(setting) returns rest {
      rest.filter_map(known => known) == all.filter_map(known => known)
        and every tray in 0..tray_count {
          weighed_at(rest, tray) == weighed_at(all, tray) and every at in 0..rest.size {
            is_odd(rest, tray_count, at, tray)
              == is_odd(all, tray_count, if at < run { at } else { at + 1 }, tray)
          }
        }
    }
  }

  if sheet.counted(setting) returns all {
    if smaller.counted(setting) returns rest {
      prove every known in all {
        if known is some(trays) { trays.size == tray_count }
      }

      prove every known in rest {
        if known is some(trays) { trays.size == tray_count }
      }

      prove rest == all.without(run)
      prove rest.filter_map(known => known) == all.filter_map(known => known)
      prove every tray in 0..tray_count { weighed_at(rest, tray) == weighed_at(all, tray) } by {
        is_in_no_median(all, rest, run, tray)
      }
    }
  }
}

proof fn is_in_no_median(all: List<List<Tray>?>, rest: List<List<Tray>?>, run: Size, tray: Size) {
  require run < all.size and all[run] is none and rest == all.without(run)
  require every known in all {
    if known is some(trays) { tray < trays.size }
  }

  claim weighed_at(rest, tray) == weighed_at(all, tray)
}
