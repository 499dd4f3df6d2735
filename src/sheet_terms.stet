// The terms that the sheet's claims use. In each, `before` is the sheet before the call.
//
// Some of these look like the code that they check. Keep them apart from it, since one slip would
// otherwise change both.
part of sheet

spec fn Sheet.has_same_ratings_except(self, before: Sheet, changed: Size?) -> Bool {
  every plot in 0..@route.size {
    changed == some(plot) or @rating(plot) == before.rating(plot)
  }
}

// Going back to a plot changes no other, and she can go on as she could before.
spec fn Sheet.differs_only_at(self, before: Sheet, changed: Size) -> Bool {
  @target() == before.target() and @can_go_back() and @has_same_ratings_except(before, changed)
}

// Checking a stake

// The scores since the last matching stake, in the order that she first entered them.
spec fn Sheet.entries(self) -> [Scores] {
  match @recent {
    :unchecked(entered) => entered
    :held(doubt) => doubt.held_scores()
  }
}

spec fn Sheet.last_entry_plot(self) -> Int { @settled.size + @entries().size - 1 }

// A match, even a retyped one, gives each plot the scores that were entered for it.
spec fn Sheet.has_checked_entries_of(self, before: Sheet) -> Bool {
  (first, last) = (before.settled.size, before.last_entry_plot())
  @settled.size == last + 1 and @recent == :unchecked([]) and every plot in first..=last {
    @rating(plot).status is :checked and @rating(plot).scores == before.entries()[plot - first]
  }
}

// After a mismatch, no plot since the last matching stake has a score that counts. Those scores are
// excluded but kept aside, and the stake can be given again.
spec fn Sheet.has_excluded_entries_of(self, before: Sheet) -> Bool {
  (first, last) = (before.settled.size, before.last_entry_plot())
  none_counts = every plot in first..@route.size { @rating(plot).scores == Scores {} }
  are_excluded = every plot in first..=last { @rating(plot).status is :excluded }
  are_kept = @recent is :held(_) and @settled.size == first and @entries() == before.entries()
  none_counts and are_excluded and are_kept and @can_check_stake()
}

// Within a row, the next plot's stake means a skip, and the previous plot's a repeat. No other is
// guessed at.
spec fn slip_shown_by(stake: Stake?, route: [Plot], last: Int) -> Slip {
  row = route[last].row
  is_ahead = route.get(last + 1) is some(next) and stake == some(next.stake) and next.row == row
  is_behind =
    route.get(last - 1) is some(previous) and stake == some(previous.stake) and previous.row == row
  if is_ahead { :skipped } else if is_behind { :repeated } else { :unknown }
}

// Ending a recheck, which was `doubt`

// The plots in doubt are settled, and no plot outside them changes.
spec fn Sheet.settles_just_the_doubt(self, before: Sheet, doubt: Recheck) -> Bool {
  first = before.settled.size
  @recent == :unchecked([])
    and @settled.size == first + doubt.size()
    and every plot in 0..@route.size {
      first <= plot < @settled.size or @rating(plot) == before.rating(plot)
    }
}

// Each that she redid keeps its new scores. The others are confirmed or moved, and there are none
// if the slip is unknown.
spec fn Sheet.keeps_what_was_redone(self, before: Sheet, doubt: Recheck) -> Bool {
  every plot in before.settled.size..@settled.size {
    if before.target() == some(plot) {
      @rating(plot).status is :redone
    } else if before.rating(plot).status is :redone {
      @rating(plot) == before.rating(plot)
    } else {
      @rating(plot).status is :confirmed | :moved and doubt.slip is not :unknown
    }
  }
}

// Wherever the slip was, if she has been steady, even in her `last` scores, each plot that she
// didn't redo has scores that she gave it.
spec fn Sheet.keeps_only_own_scores_if_steady(
  self,
  before: Sheet,
  doubt: Recheck,
  last: Scores,
) -> Bool {
  first = before.settled.size
  every slip_at in 0..=doubt.held_scores().size {
    if doubt.is_steady(slip_at) and doubt.is_steady_at(slip_at, doubt.target, last) {
      every plot in first..@settled.size {
        @rating(plot).status is :redone
          or doubt.was_given_at(slip_at, plot - first, @rating(plot).scores)
      }
    }
  }
}

// Steady or not, each plot that she didn't redo has the scores and the flag of one entry.
spec fn Sheet.keeps_only_whole_entries(self, before: Sheet, doubt: Recheck) -> Bool {
  every plot in before.settled.size..@settled.size {
    @rating(plot).status is :redone or doubt.held_scores().has(@rating(plot).scores)
  }
}

// Redoing all

spec fn Sheet.is_redoing_all(self) -> Bool { @recent is :held(doubt) and doubt.is_redoing_all }

spec fn Sheet.targets_first_excluded(self) -> Bool {
  @target() is some(next)
    and @rating(next).status is :excluded
    and every plot in 0..next { @rating(plot).status is not :excluded }
}
