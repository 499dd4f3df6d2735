// The two CSV files that the real program writes. export.tests checks their figures with a model.
import csv
import server/scenarios { read_file, remove_file, write_file }
import ./program {
  close, csv_lines, folder_contents, open_form, open_with, press, row_of, screen, with_field,
}

// A spreadsheet or a statistics program might take these for a formula, a number or a missing name.
const odd_names = row_of(["=A1", "007", "NA"])
const walk_of_odd_names = "101 888 444 666 103 yq"

// Reads the file as CSV, and gives each row's cells with no quotes around them.
fn cells_in(path: Str) -> List<Text> {
  text = read_file(path) else panic("it wasn't written")
  var reader = csv.named_reader(text, ','), rows = List<Text>()
  while reader.next() { rows.push(reader.row.join(",")) }
  rows
}

test "the results are written after the finish, with what's missing left empty" with scenarios {
  with_field(() => {
    close(open_form(), "11 12. 4.. 12 78. 22 999 ?q", 0)
    expect read_file("june/plot-scores.csv") is none
    close(open_form(), "fyq", 0)
    expect csv_lines("june/plot-scores.csv") == [
      "variety,stake,row,column,color,density,disease,status,second_look",
      "Award,12,1,2,4,,,checked,due",
      "Award,21,2,1,,,,excluded,",
      "Baron,11,1,1,1,2,,checked,",
      "Baron,22,2,2,7,8,,checked,",
    ]

    expect csv_lines("june/variety-summary.csv") == [
      "variety,trait,plots,scored,mean,lowest,highest",
      "Award,color,2,1,4.00,4,4",
      "Award,density,2,0,,,",
      "Award,disease,2,0,,,",
      "Baron,color,2,2,4.00,1,7",
      "Baron,density,2,2,5.00,2,8",
      "Baron,disease,2,0,,,",
    ]
  })
}

test "names are written as they are, except that a formula gets a quote in front" with scenarios {
  with_field(() => {
    close(open_with(odd_names), walk_of_odd_names, 0)
    expect cells_in("june/plot-scores.csv") == [
      "007,102,1,2,4,4,4,checked,",
      "'=A1,101,1,1,8,8,8,checked,",
      "NA,103,1,3,6,6,6,checked,",
    ]

    expect cells_in("june/variety-summary.csv").has("'=A1,color,1,1,8.00,8,8")
    for name in ["plot-scores.csv", "variety-summary.csv"] {
      expect read_file("june/{name}") is some(text) and text.starts_with("\u{feff}variety,")
    }
  })
}

test "opening a finished record and quitting writes both files afresh" with scenarios {
  with_field(() => {
    close(open_with(odd_names), walk_of_odd_names, 0)
    finished = folder_contents()
    remove_file("june/plot-scores.csv")
    write_file("june/variety-summary.csv", "Other text\n")
    close(open_form(), "q", 0)
    expect folder_contents() == finished
  })
}

test "the last screen lists a variety's first six plots, and the file has them all" with scenarios {
  with_field(() => {
    form = open_with(row_of(List.filled(7, "Baron")))
    press(form, "101 111 222 333 444 555 666 777 107 y", "4.00  1–7 (7)")
    for stake in 101..=107 { expect screen(form).contains("{stake}") == (stake <= 106) }
    close(form, "q", 0)
    expect csv_lines("june/plot-scores.csv")[1..]
      == [1, 2, 3, 4, 5, 6, 7].map(at => "Baron,{100 + at},1,{at},{at},{at},{at},checked,")
  })
}
