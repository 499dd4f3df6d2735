import ./field { Plot }
import ./results { RatedPlot }
import ./scores { Rating, Scores }

fn rated(stake: Size, rating: Rating, is_due: Bool = false) -> RatedPlot {
  RatedPlot { plot: Plot { row: 1, column: 2, stake }, rating, is_due }
}

// The screen's lines, with single spaces between their words.
fn screen_after(keys: Str) -> Text {
  var session = ui.Session.new((80, 24))
  var browser = Browser {
    varieties: [
      Variety { name: "Award", plots: [rated(11, Rating { status: :excluded })] },
      Variety {
        name: "Baron",
        plots: [
          rated(12, Rating {
            status: :checked,
            scores: Scores { color: 4, density: 8 },
            has_second_look: true,
          }),
          rated(13, Rating { status: :moved, scores: Scores { color: 7 } }, is_due: true),
        ],
      },
    ],
  }

  session.send_keys(keys)
  frame = session.render((edit provider) => with ui.View = edit provider { show(edit browser) })
  frame.text().lines().map(line => line.words().list().join(" ")).join("\n")
}

test "each variety has a line, and the selected one's plots are listed" {
  screen = screen_after("")
  expect screen.contains("Award 1 missing missing missing")
  expect screen.contains("Baron 2 5.50 4–7 (2) 8.00 8–8 (1) missing")
  expect screen.contains("11 1 2 . . . excluded")
}

test "Down, or ranking by color, lists another variety's plots" {
  expect screen_after(each("\x1b[B", "1")).contains("13 1 2 7 . . moved")
}

test "a plot's line says whether its second look is due or done" {
  expect screen_after("").contains("11 1 2 . . . excluded │")
  expect screen_after("1").contains("12 1 2 4 8 . checked done │")
  expect screen_after("1").contains("13 1 2 7 . . moved due │")
}
