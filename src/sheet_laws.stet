// Rules that span several calls on a sheet. Nothing runs these: they're here to be proved.
part of sheet

// A typo that's put right leaves the record as if she had typed the right stake at once.
pub fn retyping_undoes_a_typo(sheet: Sheet, typo: Stake?, stake: Stake) -> Bool {
  require sheet.can_check_stake()

  claim result

  var at_once = copy sheet, retyped = copy sheet
  if not at_once.check_stake(stake) or retyped.check_stake(typo) { return true }
  retyped.can_check_stake() and retyped.check_stake(stake) and retyped == at_once
}
