// The two CSV files that the real program writes. export.tests checks their figures with a model.
import server/scenarios { read_file }
import ./program { close, csv_lines, open_form, with_field }

test "the results are written after the finish, with what's missing left empty" with scenarios {
  with_field(() => {
    close(open_form(), "11 12. 4.. 12 78. 22 999 ?q", 0)
    expect read_file("june/plot-scores.csv") is none
    close(open_form(), "fyq", 0)
    expect csv_lines("june/plot-scores.csv") == [
      "variety,stake,row,column,color,density,disease,status,second_look",
      "Award,12,1,2,4,,,checked,due",
      "Award,21,2,1,,,,excluded,",
      "Baron,11,1,1,1,2,,checked,",
      "Baron,22,2,2,7,8,,checked,",
    ]

    expect csv_lines("june/variety-summary.csv") == [
      "variety,trait,plots,scored,mean,lowest,highest",
      "Award,color,2,1,4.00,4,4",
      "Award,density,2,0,,,",
      "Award,disease,2,0,,,",
      "Baron,color,2,2,4.00,1,7",
      "Baron,density,2,2,5.00,2,8",
      "Baron,disease,2,0,,,",
    ]
  })
}
