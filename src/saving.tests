// Rule 7 in NOTES.md: no entered plot is lost, and a record that can't be trusted is refused.
import json
import server/scenarios { power_loss, read_file, run_command, set_disk_fault, wait, write_file }
import ./helpers { flat, keys_for, ratings_if_finished_now }
import ./program {
  close, is_accepted, open_form, press, screen, set_disk_full, with_field, write_recheck,
}
import ./scores { Scores }
import ./sheet { Sheet }

// Scores two plots and finishes, with faults. Whatever the form accepted has to be in the record.
fn rate_through_faults(replay: Str) {
  with_field(() => {
    steps = [("11 123 ", "1 of 4"), ("456 ", "2 of 4"), ("12 fy", "Varieties by name")]
    var accepted = 0, has_seen_names = false
    simulate(replay: replay, () => {
      form = open_form()
      for (keys, expected) in steps {
        if not is_accepted(form, keys, expected) { break }
        accepted += 1
      }

      has_seen_names = form.terminal_output().contains("Baron")
    })

    power_loss()
    text = read_file("june/record.json") else {
      expect accepted == 0
      return
    }

    sheet = json.decode_saved<Sheet>(text)
    expect sheet.is_finished or not has_seen_names
    ratings = ratings_if_finished_now(sheet)
    for at, keys in ["123", "456"].first_items(accepted) {
      expect keys_for(ratings[at].scores) == keys
    }
  })
}

test "no entered plot is lost, however the program is stopped" with scenarios {
  with_field(() => {
    first = open_form()
    press(first, "11 123 456 7", "2 of 4 plots scored")
    match each(0..4) {
      0 => power_loss()
      1 => first.signal(:kill)
      2 => first.signal(:hup)
      else => close(first, "\x03", 130)
    }

    expect first.wait_for_exit(10s) is not none
    second = open_form()
    press(second, "", "Your last scores aren't checked")
    press(second, "12 ", "Go to stake 22")
    press(second, "fy", "5.00  5–5 (1)")
  })
}

test "excluded scores are still excluded after a restart" with scenarios {
  with_field(() => {
    first = open_form()
    press(first, "11 123 456 22 ", "Wrong stake")
    close(first, "q", 0)
    second = open_form()
    press(second, "", "Scores may have shifted from stake 11 to 12")
    press(second, "fy", "missing")
    expect not screen(second).contains(".00")
  })
}

test "a fault during a save loses no accepted plot, and can't undo the finish" with scenarios {
  rate_through_faults("")
}

test "a panic while a save is tried again doesn't hide the warning" with scenarios {
  rate_through_faults(
    "error(Disk.sync_yielding, 2, failed(other)), disk_full(write, 2), task_panic(Disk.unlink, 2)"
  )
}

test "a plot that she erases after a save failed partway stays erased" with scenarios {
  with_field(() => {
    form = open_form()
    press(form, "11 123 ", "1 of 4")
    before = read_file("june/record.json")
    set_disk_fault(:error_after(1))  // The new file is put in place, and then a sync fails.
    press(form, "456 ", "NOT SAVED")
    expect read_file("june/record.json") != before
    press(form, "b", "1 of 4")
    set_disk_fault(:ok)
    expect is_accepted(form, "", "1 of 4") and read_file("june/record.json") == before
  })
}

test "a record that can't be saved is printed at the end" with scenarios {
  with_field(() => {
    form = open_form()
    press(form, "11 ", "Color")
    set_disk_full(true)
    press(form, "123 ", "NOT SAVED")
    close(form, "qq", 1)
    expect form.terminal_output().contains(`{"color":1,"density":2,"disease":3}`)
  })
}

test "a record that can't be read isn't taken for a new walk" with scenarios {
  with_field(() => {
    write_file("june/record.json/stray", "")
    refused = run_command("field.csv june")
    expect refused.exit_code == 1 and refused.stderr.contains("can't read the record")
  })
}

test "a damaged record, or another field's, is refused and left alone" with scenarios {
  with_field(() => {
    close(open_form(), "11 123 q11 ", 0)
    good = read_file("june/record.json") else panic("it was saved")
    (bad, complaint) = each(
      (good.replace(`"color":1`, `"color":0`), "turfrate: record.json is damaged: "),
      (good.replace(`"checked"`, `"excluded"`), "turfrate: record.json is damaged: "),
      (good.replace(`"checked"`, `"unchecked"`), "turfrate: record.json is damaged: "),
      (good.replace(`"color"`, `"colour"`), "turfrate: record.json is damaged: "),
      (good.replace(`"stake":12`, `"stake":13`), "other plots or stakes"),
    )
    write_file("june/record.json", bad)
    refused = run_command("field.csv june")
    expect refused.exit_code == 1 and refused.stderr.contains(complaint)
    expect read_file("june/record.json") == bad
  })
}

test "a record whose recheck has nothing left to redo is refused" with scenarios {
  with_field(() => {
    write_recheck("unknown", [flat(1), flat(9)], 0)
    refused = run_command("field.csv june")
    expect refused.exit_code == 1
      and refused.stderr
        == "turfrate: record.json is damaged: its recheck's next plot isn't in doubt\n"
  })
}

test "any small saved recheck is refused, or resumes at a plot that she hasn't redone"
    with scenarios {
  set_time_limit(120s)
  with_field(() => {
    (slip, size) = each(("skipped", 3), ("repeated", 2), ("unknown", 2))
    var redone = List<Scores?>()
    for _ in 0..size { redone.push(each(none, some(flat(1)), some(flat(9)))) }
    target = each(0..size)
    write_recheck(slip, redone, target)
    form = open_form()
    wait(200ms)
    if form.exit_code() is some(code) {
      expect code == 1 and (form.terminal_output() + form.stderr()).contains("damaged")
      expect redone.any(again => again is not none)
    } else {
      expect redone[target] is none and screen(form).contains("Go to stake {[11, 12, 22][target]},")
    }
  })
}
