// Rule 8 in NOTES.md: her scores appear only under their record's varieties, unless she asks.
import json
import unicode
import server/scenarios { power_loss, read_file, start_command, write_file }
import ./field { Field }
import ./program {
  bluegrass, close, csv_lines, expect_no_secret, folder_contents, half_walk, is_accepted, open_form,
  open_with, press, row_of, screen, set_disk_full, type_keys, whole_walk, with_field,
}
import ./sheet { Sheet }

const fescue = row_of(["Rebel", "Rebel", "Falcon", "Falcon"])

// What `half_walk` left before records kept their varieties.
const old_record = `{"route":[{"row":1,"column":1,"stake":101},{"row":1,"column":2,"stake":102},`
  + `{"row":1,"column":3,"stake":103},{"row":1,"column":4,"stake":104}],`
  + `"settled":[{"status":"checked","scores":{"color":8,"density":8,"disease":8}},`
  + `{"status":"checked","scores":{"color":4,"density":4,"disease":4}}],`
  + `"recent":{"unchecked":[]},"is_finished":false}`

fn finished_old_record() -> Text {
  old_record.replace(`"is_finished":false`, `"is_finished":true`)
}

fn saved_sheet() -> Sheet {
  json.decode_saved<Sheet>(read_file("june/record.json") else panic("it wasn't saved"))
}

fn expect_other_varieties(file: Str) {
  before = folder_contents()
  form = open_with(file)
  expect form.wait_for_exit(5s) == 1
  expect form.terminal_output().trim()
    == "turfrate: the field's varieties differ from those of that folder's record. If you have corrected a name, add --new-names"
  expect folder_contents() == before
}

// What's in a variety cell, and the variety that it means. Some would be alike if run together.
table Spelling | cell: Str   | variety: Str {
  plain        | "zé"        | "zé"
  shouted      | " ZÉ\u{a0}" | "zé"
  unaccented   | "ze"        | "ze"
  doubled      | "zézé"      | "zézé"
  two_words    | "Zé zé"     | "zé zé"
}

type Position = Int where 0 <= it < 4

type FileChange = respell(Position, Spelling) | swap(Position, Position)

fn changed(take cells: [Spelling; 4], change: FileChange) -> [Spelling; 4] {
  match change {
    :respell(at, spelling) => cells[at] = spelling
    :swap(at, other) => cells.swap(at, other)
  }

  cells
}

fn file_of(cells: [Spelling]) -> Text { row_of(cells.map(spelling => spelling.cell)) }

fn expect_whole_walk_under(cells: [Spelling]) {
  lines = csv_lines("june/plot-scores.csv").map(line => unicode.lower(line))
  expect lines.size == 5
  for at, score in [8, 4, 6, 2] {
    expect lines.has("{cells[at].variety},{101 + at},1,{at + 1},{score},{score},{score},checked,")
  }
}

test "a finished record is refused with another trial's file" with scenarios {
  with_field(() => {
    close(open_with(bluegrass), whole_walk, 0)
    summary = csv_lines("june/variety-summary.csv")
    expect summary.has("Midnight,color,2,2,7.00,6,8") and summary.has("Baron,color,2,2,3.00,2,4")
    expect_other_varieties(fescue)
  })
}

test "an unfinished record is refused with another trial's file, but not its own rewritten"
    with scenarios {
  with_field(() => {
    close(open_with(bluegrass), half_walk, 0)
    expect_other_varieties(fescue)
    expect_other_varieties(row_of(["Midnight", "Baron", "Baron", "Midnight"]))
    rewritten = """
      row,column,stake,variety,rep
      1,4,104,Baron,2
      1,3,103, MIDNIGHT ,2
      1,2,102,Baron,1
      1,1,101, MIDNIGHT ,1
      """
    write_file("copy.csv", rewritten)
    press(start_command("copy.csv june", has_terminal: true), "", "Go to stake 103")
  })
}

test "a record opens only with files that give each plot its own variety" (
  own: [Spelling; 4],
  changes: [FileChange; 4],
  is_finished: Bool,
) with scenarios {
  set_time_limit(120s)
  with_field(() => {
    close(open_with(file_of(own)), if is_finished { whole_walk } else { half_walk }, 0)
    for change in changes {
      cells = changed(own, change)
      if cells.map(spelling => spelling.variety) == own.map(spelling => spelling.variety) {
        close(open_with(file_of(cells)), "q", 0)
      } else {
        expect_other_varieties(file_of(cells))
      }

      if is_finished { expect_whole_walk_under(own) }
    }

    if not is_finished { close(open_with(file_of(own)), "103 666 222 104 yq", 0) }
    expect_whole_walk_under(own)
  })
}

test "record.json has no variety, and doesn't show which plots share one" with scenarios {
  with_field(() => {
    file = each(bluegrass, fescue, row_of(["Rebel", "Rebel", "Rebel", "Rebel"]))
    close(open_with(file), half_walk, 0)
    hash = json.encode(Field.parse(file).fingerprint())
    expect read_file("june/record.json")
      == old_record.replace(`"settled"`, `"varieties":` + hash + `,"settled"`)
  })
}

test "an old record belongs to the first file that opens it, with no key pressed" with scenarios {
  with_field(() => {
    (record, shown) = each((copy old_record, "Go to stake 103"), (finished_old_record(), "8.00"))
    write_file("june/record.json", record)
    form = open_with(bluegrass)
    press(form, "", shown)
    if each(true, false) { type_keys(form, "q") } else { power_loss() }
    expect form.wait_for_exit(10s) is not none
    expect_other_varieties(fescue)
    press(open_with(bluegrass), "", shown)
  })
}

test "an old record's results open with a warning until its varieties can be saved" with scenarios {
  with_field(() => {
    write_file("june/record.json", finished_old_record())
    write_file("field.csv", bluegrass)
    set_disk_full(true)
    form = open_form()
    press(form, "1", "Varieties by color")
    expect screen(form).contains("NOT SAVED")
    set_disk_full(false)
    expect is_accepted(form, "", "Varieties by color")
    power_loss()
    expect_other_varieties(fescue)
  })
}

test "--new-names corrects a name, but allows no other stakes" with scenarios {
  with_field(() => {
    close(open_with(bluegrass), whole_walk, 0)
    corrected = bluegrass.replace("Baron", "Barron")
    form = open_with(corrected, "--new-names")
    press(form, "", "Barron")
    close(form, "q", 0)
    summary = csv_lines("june/variety-summary.csv")
    expect summary.has("Midnight,color,2,2,7.00,6,8") and summary.has("Barron,color,2,2,3.00,2,4")
    expect csv_lines("june/plot-scores.csv").count(line => line.ends_with(",checked,")) == 4

    close(open_with(corrected), "q", 0)
    expect_other_varieties(bluegrass)
    before = folder_contents()
    refused = open_with(corrected.replace("104", "105"), "--new-names")
    expect refused.wait_for_exit(5s) == 1 and refused.stderr().contains("other plots or stakes")
    expect folder_contents() == before
  })
}

test "new names are saved at once, change nothing else, and stay hidden" with scenarios {
  with_field(() => {
    keys = each("101 888 444 q102 ", "101 888 qq", "101 888 444 s103 103 102 111 q")
    close(open_with(bluegrass), keys, 0)
    before = saved_sheet()
    secrets = row_of(["Secret", "Secret", "Secret 2", "Secret 2"])
    form = open_with(secrets, "--new-names")
    press(form, "", "Stake:")
    power_loss()
    expect_no_secret(form)
    expect saved_sheet() == before.with_varieties_of(Field.parse(secrets))
    expect_other_varieties(bluegrass)
  })
}

test "the results have no new names until the record does" with scenarios {
  with_field(() => {
    close(open_with(bluegrass), whole_walk, 0)
    write_file("field.csv", fescue)
    set_disk_full(true)
    form = start_command("field.csv june --new-names", has_terminal: true)
    press(form, "", "NOT SAVED")
    expect not form.terminal_output().contains("Falcon")
    set_disk_full(false)
    press(form, "", "Falcon")
  })
}
