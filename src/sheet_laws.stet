// Rules that span several calls on a sheet. The program doesn't run these: they're here to be
// proved.
part of sheet

// A typo that's put right leaves the record as if she had typed the right stake at once.
pub fn retyping_undoes_a_typo(sheet: Sheet, typo: Stake?, stake: Stake) -> Bool {
  require sheet.can_check_stake()

  claim result

  var at_once = copy sheet, retyped = copy sheet
  if not at_once.check_stake(stake) or retyped.check_stake(typo) { return true }
  retyped.can_check_stake() and retyped.check_stake(stake) and retyped == at_once
}

// A walk since the last matching stake, with one slip in it. From entry `slip_at` on, she was
// `shift` plots ahead of the form.
pub data Detour { slip_at: Size, shift: Int } where shift == 1 or shift == -1

// The plot that she really stood at for an entry, if the first entry was meant for plot `first`.
spec fn Detour.plot_of(self, first: Int, entry: Int) -> Int {
  first + entry + (if entry < @slip_at { 0 } else { @shift })
}

// The whole of a repair. After a detour, she reads the stake where she stands, and then scores each
// plot that she's sent to. `looks` has what she would now give each plot on the route.
pub fn repair_a_detour(edit sheet: Sheet, detour: Detour, standing_at: Size, looks: [Scores]) {
  proved require sheet.can_check_stake() and sheet.route.all_distinct(plot => plot.stake)
  proved require standing_at < sheet.route.size and looks.size == sheet.route.size
  proved require detour.slip_at < sheet.entries().size
  proved require standing_at == detour.plot_of(sheet.settled.size, sheet.entries().size - 1)

  // She repeats each score to within a point.
  proved require every entry, scores in sheet.entries() {
    if looks.get(detour.plot_of(sheet.settled.size, entry)) is some(again) {
      recheck.is_close(again, scores)
    }
  }

  spec first = (old sheet).settled.size
  spec entries = (old sheet).entries()
  spec slip = if detour.shift == 1 { Slip.skipped } else { :repeated }
  spec expected = first + entries.size - 1
  spec is_same_row = (old sheet).route[standing_at].row == (old sheet).route[expected].row
  spec last = if is_same_row { max(standing_at, expected) } else { expected }

  // The recheck ends, and settles every plot that the form thought she had reached, and any more
  // that she reached in that row.
  claim terminates
  claim sheet.settled.size == last + 1

  // Each has scores that she gave while she stood at it.
  claim every plot in first..sheet.settled.size {
    if sheet.rating(plot).status is :redone {
      sheet.rating(plot).scores == looks[plot]
    } else {
      any entry in 0..entries.size {
        detour.plot_of(first, entry) == plot and sheet.rating(plot).scores == entries[entry]
      }
    }
  }

  _ = sheet.check_stake(sheet.route[standing_at].stake)
  while sheet.recent is :held(_) {
    decreases if sheet.recent is :held(doubt) { 1 + doubt.not_redone_count() } else { 0 }
    invariant if sheet.recent is :held(doubt) { doubt.rating(doubt.target).status is :excluded }
    invariant sheet.route == (old sheet).route and not sheet.is_finished
    invariant if sheet.recent is :held(doubt) {
      sheet.settled.size == first
        and doubt.held_scores() == entries
        and doubt.slip == (if is_same_row { slip } else { :unknown })
    }

    invariant if sheet.recent is :held(doubt) and is_same_row { doubt.is_steady(detour.slip_at) }
    invariant every plot in first..sheet.route.size {
      if sheet.rating(plot).status is :redone { sheet.rating(plot).scores == looks[plot] }
    }

    target = sheet.target() else panic("a recheck has a plot to score")
    sheet.enter(looks[target])
  }
}
