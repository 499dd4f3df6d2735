#!/usr/bin/env python3
"""Walks the built program, $PROGRAM, through a large field on a pseudo-terminal."""
import csv
import fcntl
import json
import os
import pty
import select
import struct
import subprocess
import termios

ROWS, COLUMNS, VARIETIES = 200, 100, 5000


class Form:
    def __init__(self, *options):
        self.keyboard, terminal = pty.openpty()
        fcntl.ioctl(terminal, termios.TIOCSWINSZ, struct.pack("4H", 24, 80, 0, 0))
        command = [os.environ["PROGRAM"], *options, "field.csv", "june"]
        self.program = subprocess.Popen(command, stdin=terminal, stdout=terminal, stderr=terminal)
        os.close(terminal)
        self.output = b""

    def read(self):
        assert select.select([self.keyboard], [], [], 30)[0], self.output[-2000:]
        try:
            return os.read(self.keyboard, 65536)
        except OSError:
            return b""  # On Linux, this is how a read says that the program has closed the terminal.

    def press(self, keys, expected):
        """Types the keys, with Enter for each space, and waits for the text to be drawn."""
        start = len(self.output)
        os.write(self.keyboard, keys.replace(" ", "\r").encode())
        while expected.encode() not in self.output[start:]:
            chunk = self.read()
            assert chunk, self.output[-2000:]
            self.output += chunk


def write_field(name):
    with open("field.csv", "w") as file:
        file.write("row,column,stake,variety,note\n")
        for at in range(ROWS * COLUMNS):
            variety = f"{name} {at % VARIETIES}"
            note = f"Rut in the {variety} at stake {at + 1}"
            file.write(f"{at // COLUMNS + 1},{at % COLUMNS + 1},{at + 1},{variety},{note}\n")


write_field("Secret")

# How the plots with stakes 1 to 11 look. She skips the eighth.
looks = dict(enumerate("111 555 999 333 777 222 666 999 44. 888 111".split(), start=1))
first = Form()
first.press("", "Go to stake 1,")
first.press("1 ", "Note: Rut in the [variety] at stake 1")
first.press("".join(f"{looks[stake]} " for stake in looks if stake != 8), "Stake check")
first.press("11 11 ", "Go to stake 6,")
first.program.kill()
first.program.wait()

second = Form()
second.press("", "Go to stake 6,")
for stake, following in [(6, 8), (8, 7), (7, 9), (9, 12)]:
    second.press(f"{stake} {looks[stake]} ", f"Go to stake {following},")

# She goes back to 9 for its missing score, and then flags 3 and scores it afresh.
second.press("fg", "Go to stake 9,")
second.press("9 4 x3 g", "Go to stake 3,")
second.press("3 88. n", "Go to stake 12,")
looks.update({9: "444", 3: "88."})
assert b"Secret" not in first.output + second.output

second.press("fy", "Secret")
second.press("1q", "variety-summary.csv")
assert second.program.wait(30) == 0

write_field("Renamed")
refused = Form()
refused.press("", "--new-names")
assert refused.program.wait(30) == 1
renamed = Form("--new-names")
renamed.press("", "Renamed")
renamed.press("q", "variety-summary.csv")
assert renamed.program.wait(30) == 0

with open("june/plot-scores.csv", encoding="utf-8-sig") as file:
    plots = list(csv.DictReader(file))
assert len(plots) == ROWS * COLUMNS
assert all(plot["variety"] == f"Renamed {(int(plot['stake']) - 1) % VARIETIES}" for plot in plots)
scored = {
    int(plot["stake"]): "".join(plot[name] or "." for name in ["color", "density", "disease"])
    for plot in plots
    if plot["status"] != "unrated"
}
assert scored == looks, scored
assert {plot["stake"]: plot["second_look"] for plot in plots if plot["second_look"]} == {
    "3": "done",
    "9": "done",
}

# The folder is renamed while its form is open, and a new walk takes the name.
os.rename("june", "finished")
moved = Form()
moved.press("", "Go to stake 1,")
moved.press("1 111 ", "1 of 20000")
os.rename("june", "old")
newcomer = Form()
newcomer.press("", "Go to stake 1,")
newcomer.press("1 999 f1 yq", "Wrote june/variety-summary.csv")
moved.press("222 f2 yq", "Wrote variety-summary.csv in the folder that used to be june")
assert newcomer.program.wait(30) == 0 and moved.program.wait(30) == 0
for folder, colors in [("old", [1, 2]), ("june", [9])]:
    with open(f"{folder}/record.json") as file:
        assert [plot["scores"]["color"] for plot in json.load(file)["settled"]] == colors
    with open(f"{folder}/plot-scores.csv", encoding="utf-8-sig") as file:
        assert [int(plot["color"]) for plot in csv.DictReader(file) if plot["color"]] == colors
