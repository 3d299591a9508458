// Counts the entries that a resize loses, in one run, then in one setting, and then in them all.
part of sheet

spec fn are_recentred(after: [List<Text>], before: [List<Text>], size: Size) -> Bool {
  after.size == before.size
    and every run, cells in after { is_recentred(cells, before[run], "") and cells.size == size }
}

proof fn run_loses_its_ends(before: [Text], after: [Text], size: Size) {
  require is_recentred(after, before, "") and after.size == size
  claim entries_in(before) - entries_in(after) == entries_cut(before, size)

  if size < before.size {
    first = moved_to(0, size, before.size)
    prove after == before[first..first + size]
  } else {
    first = moved_to(0, before.size, size)
    prove before == after[first..first + before.size]
  }
}

proof fn runs_lose_their_ends(before: [List<Text>], after: [List<Text>], size: Size) {
  require are_recentred(after, before, size)
  claim before.sum(cells => entries_in(cells)) - after.sum(cells => entries_in(cells))
    == before.sum(cells => entries_cut(cells, size))

  if before.size > 0 {
    run_loses_its_ends(before[0], after[0], size)
    runs_lose_their_ends(before[1..], after[1..], size)
  }
}

proof fn settings_lose_their_ends(before: [Setting], after: [Setting], size: Size) {
  require before.size == after.size
  require every at, setting in after { are_recentred(setting.runs, before[at].runs, size) }
  claim before.sum(setting => setting.runs.sum(cells => entries_in(cells)))
      - after.sum(setting => setting.runs.sum(cells => entries_in(cells)))
    == before.sum(setting => setting.runs.sum(cells => entries_cut(cells, size)))

  if before.size > 0 {
    runs_lose_their_ends(before[0].runs, after[0].runs, size)
    settings_lose_their_ends(before[1..], after[1..], size)
  }
}
