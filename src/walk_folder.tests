// Rule 16 in NOTES.md: no form overwrites another walk, or the field file.
import json
import server/scenarios {
  HostProcess, becomes_true, main_host, read_file, run_command, start_command, wait, write_file,
}
import ./helpers { keys_for, ratings_if_finished_now }
import ./main { retry_interval }
import ./program {
  bluegrass, close, folder_contents, half_walk, is_accepted, open_form, open_with, press, row_of,
  two_by_two, walk_files, whole_walk, with_field,
}
import ./sheet { Sheet }

const row_of_eight = row_of(["A", "B", "C", "D", "E", "F", "G", "H"])

fn rename(from: Path, to: Path) {
  main_host().run_function(() => io.rename(from, to) catch e { panic("can't rename: {e}") })
}

fn link_record_to(target: Path) {
  main_host().run_function(() => {
    file_details.make_symlink(target, "june/record.json") catch e { panic("can't link: {e}") }
  })
}

fn names_in_folder() -> List<Text> {
  main_host().run_function(() => io.list_names("june") catch e { panic("can't list: {e}") })
}

// The scores of a record's first three plots.
fn first_scores(record: Str) -> Text {
  ratings = ratings_if_finished_now(json.decode_saved<Sheet>(record))
  ratings[..3].map(rating => keys_for(rating.scores)).join(" ")
}

fn printed_record(form: HostProcess) -> Text? {
  output = form.terminal_output()
  copy output[try output.find_bytes(`{"route"`)..].cut('\n').0.trim()
}

// How another walk comes to be at the name that an open form was given.
type Takeover = after_rename | after_removal | moved_in | copied_in

fn take_over(how: Takeover, keys: Str) {
  if how is :after_rename | :moved_in { rename("june", "old") }
  if how is :after_removal {
    main_host().run_function(() => io.remove_tree("june") catch e { panic("can't remove: {e}") })
  }

  folder = if how is :moved_in | :copied_in { "other" } else { "june" }
  close(start_command("field.csv {folder}", has_terminal: true), keys, 0)
  if how is :moved_in { rename("other", "june") }
  if how is :copied_in {
    for name in walk_files {
      if read_file("other/{name}") is some(text) { write_file("june/{name}", text) }
    }
  }
}

test "of two forms that are opened in one folder at once, one is refused" with scenarios {
  with_field(() => {
    forms = [open_form(), open_form()]
    expect becomes_true(5s, () => forms.any(form => form.exit_code() == 1))
    running = forms.first_where(form => form.exit_code() is none) else panic("both ended")
    press(running, "11 123 ", "1 of 4")
    expect run_command("field.csv june").stderr == "turfrate: another form is open in that folder\n"
  })
}

test "a form whose folder is renamed saves there, and leaves a new walk alone" with scenarios {
  with_field(() => {
    (second_ending, first_ending) = each(("q104 ", "q103 "), ("f104 yq", "f103 yq"))
    first = open_with(row_of_eight)
    press(first, "101 111 222 ", "2 of 8")
    rename("june", "old")
    close(open_form(), "101 999 888 777 666 {second_ending}", 0)
    second_walk = folder_contents()
    close(first, "333 {first_ending}", 0)
    expect folder_contents() == second_walk
    expect first_scores(read_file("old/record.json") else "") == "111 222 333"
  })
}

test "a renamed folder is still locked, and a field file in it still isn't overwritten"
    with scenarios {
  with_field(() => {
    write_file("june/plot-scores.csv", two_by_two)
    form = start_command("june/plot-scores.csv june", has_terminal: true)
    press(form, "11 123 ", "1 of 4")
    rename("june", "old")
    expect run_command("field.csv old").stderr == "turfrate: another form is open in that folder\n"
    close(form, "f11 yq", 1)
    expect read_file("old/plot-scores.csv") == two_by_two
  })
}

test "however and whenever another walk takes its place, a form changes none of its files"
    with scenarios {
  set_time_limit(120s)
  with_field(() => {
    steps = [("", "Go to stake"), ("101 111 222 ", "2 of 8"), ("333 f103 y", "Varieties by")]
    (how, done) = (each(Takeover.all), each(1..=3))
    form = open_with(row_of_eight)
    for (keys, shown) in steps[..done] { press(form, keys, shown) }
    take_over(how, "101 999 888 " + each("q102 ", "f102 yq"))
    other_walk = folder_contents()

    // Its own walk goes on in the renamed folder, or else she's told what wasn't saved.
    is_renamed = how is :after_rename | :moved_in
    for (keys, shown) in steps[done..] {
      press(form, keys, if is_renamed { shown } else { "NOT SAVED" })
    }

    wait(3 * retry_interval)
    close(form, "q", if is_renamed { 0 } else { 1 })
    expect folder_contents() == other_walk and not form.terminal_output().contains("Wrote june/")
    if not is_renamed and done == steps.size {
      expect form.terminal_output().contains("can't write the results")
      return
    }

    expect is_renamed or form.terminal_output().contains("above into record.json in a new folder")

    record = if is_renamed { read_file("old/record.json") } else { printed_record(form) }
    expect record is some(text) and first_scores(text) == "111 222 333"
    expect folder_contents("old").all(file => (file is not none) == is_renamed)
  })
}

test "a form saves again once the other walk's record is moved away" with scenarios {
  with_field(() => {
    form = open_with(row_of_eight)
    press(form, "101 111 222 ", "2 of 8")
    take_over(:copied_in, "101 999 q101 ")
    press(form, "333 ", "NOT SAVED: record.json was replaced while this form was open")
    rename("june/record.json", "theirs.json")
    expect is_accepted(form, "", "3 of 8")
    expect first_scores(read_file("june/record.json") else "") == "111 222 333"
  })
}

test "a new walk is refused where another's results have outlasted their record" with scenarios {
  with_field(() => {
    close(open_with(bluegrass), whole_walk, 0)
    rename("june/record.json", "kept.json")
    before = folder_contents()
    close(open_form(), "fyq", 1)
    expect folder_contents() == before
  })
}

test "a folder that has only one of the results is refused, and left as it was" with scenarios {
  with_field(() => {
    name = each("variety-summary.csv", "plot-scores.csv")
    write_file("june/{name}", "Kept\n")
    refused = run_command("field.csv june")
    expect refused.exit_code == 1
    expect refused.stderr
      == "turfrate: that folder has another walk's {name}, so move it or use a new folder\n"
    expect names_in_folder() == [copy name] and read_file("june/{name}") == "Kept\n"
  })
}

test "the results don't overwrite the field file" with scenarios {
  with_field(() => {
    write_file("plot-scores.csv", two_by_two)
    close(start_command("plot-scores.csv .", has_terminal: true), "fyq", 1)
    expect read_file("plot-scores.csv") == two_by_two
  })
}

test "record.json may be a link to another file in its folder" with scenarios {
  with_field(() => {
    close(open_with(bluegrass), half_walk, 0)
    rename("june/record.json", "june/kept.json")
    link_record_to("kept.json")
    close(open_form(), "103 666 q103 ", 0)
    expect first_scores(read_file("june/kept.json") else "") == "888 444 666"
  })
}

test "record.json may not be a link to a file elsewhere, or to a missing one" with scenarios {
  with_field(() => {
    close(open_with(row_of(["A", "B"])), "101 555 q101 ", 0)
    rename("june/record.json", "kept.json")
    kept = read_file("kept.json") else panic("it was saved")
    if each(true, false) { link_record_to("../kept.json") } else { link_record_to("missing.json") }
    close(open_form(), "102 666 q102 ", 1)
    expect read_file("kept.json") == kept and names_in_folder() == ["record.json"]
  })
}
