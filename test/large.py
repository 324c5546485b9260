#!/usr/bin/env python3
"""Edits a book-length story in the built program, $PROGRAM, and checks what it exports.

The transcript has 200,000 words, 6,000 notes and 2,000 times. The article has 50,000 words and 300
quotations, one of which joins the two ends of the transcript. Words are replaced throughout it, its
speakers are corrected, and as many words are read from Otter's layout and from 22,000 cues.
"""
import fcntl
import os
import pty
import select
import struct
import subprocess
import termios
import threading
import time

RIGHT, DELETE, END = "\x1b[C", "\x1b[3~", "\x1b[F"
TRANSCRIPTS, SAVE, QUIT, UNDO, REDO = "\x14", "\x13", "\x11", "\x1a", "\x19"
FIND = "\x06"

with open("long.txt", "w") as file:
    for turn in range(2000):
        file.write(f"[{turn * 9}:00] Q: What about item{turn} then?\nQ: [coughs]\n")
        file.write(f"ANA: Well item{turn} was [pause] not ready (laughs).")
        file.write(" We looked at it again and again all year long." * 9 + " Sorry.\n")

with open("otter.txt", "w") as otter, open("zoom.vtt", "w") as zoom:
    zoom.write("WEBVTT\n")
    for cue in range(22000):
        name, minute = f"Speaker {cue // 11 % 5}", f"{cue // 60}:{cue % 60:02}"
        speech = f"Look: we saw item{cue} again and again all year."
        otter.write(f"{name}  {minute}\n{speech}\n\n")
        zoom.write(f"\n{cue}\n{minute}.000 --> {minute}.900\n{name}: {speech}\n")


class Editor:
    def __init__(self, *arguments):
        self.keyboard, terminal = pty.openpty()
        fcntl.ioctl(terminal, termios.TIOCSWINSZ, struct.pack("4H", 40, 120, 0, 0))
        self.process = subprocess.Popen(
            [os.environ["PROGRAM"], *arguments], stdin=terminal, stdout=terminal
        )
        os.close(terminal)
        self.wait_for("quit")

    def wait_for(self, text):
        output = b""
        while text.encode() not in output:
            if not select.select([self.keyboard], [], [], 60)[0]:
                self.process.kill()
                raise AssertionError(f"it didn't show {text}")
            output += os.read(self.keyboard, 65536)

    def step(self, name, keys):
        """Types the keys and then Ctrl-S. The program draws meanwhile, so a thread does the typing."""

        def type_keys():
            with open(self.keyboard, "wb", closefd=False) as stream:
                stream.write((keys + SAVE).encode())

        if os.path.exists("story/fact-check.html"):
            os.remove("story/fact-check.html")
        started = time.monotonic()
        threading.Thread(target=type_keys, daemon=True).start()
        while not os.path.exists("story/fact-check.html"):
            if time.monotonic() > started + 120:
                self.process.kill()
                raise AssertionError(f"{name} didn't finish")
            if select.select([self.keyboard], [], [], 0.01)[0]:
                os.read(self.keyboard, 65536)
        print(f"{name}: {time.monotonic() - started:.2f} s")

    def quit(self):
        os.write(self.keyboard, QUIT.encode())
        try:
            while os.read(self.keyboard, 65536):
                pass
        except OSError:
            pass  # On Linux, this is how a read says that the program has closed the terminal.
        assert self.process.wait() == 0


editor = Editor("story", "long.txt")
prose = ("The board met again and decided nothing at all today. " * 10 + "\r") * 500
editor.step("paste", f"\x1b[200~{prose}\x1b[201~")
editor.step("100 letters", "word " * 20 + "\r")
editor.step("299 quotations", f"{TRANSCRIPTS}/well\r\r\r" * 299)
editor.step("join", f"{TRANSCRIPTS}/well item0\r\r\x7f{TRANSCRIPTS}{END}\r")
editor.step("20 letters in the join", "a long time after it")
editor.quit()

editor = Editor("story")
editor.step("cut", "\t" + RIGHT * 3 + DELETE)
editor.step("replace 5,000", f"{FIND}board\rcouncil\r")
editor.step("replace every space and undo", f"{FIND} \r_\r{UNDO}")
editor.step("replace in the join", f"{FIND}long time\rlong while\r")
editor.step("20 corrections", TRANSCRIPTS + "/what about\rgSam\r" * 20)
editor.step("rename", "s\x1b[B\rAna Ruiz\r")
editor.step("undo and redo", UNDO * 21 + REDO * 21)
editor.quit()

with open("story/article.txt") as file:
    article = file.read()
assert article.count("decided nothing") == 5000
assert article.count("The council met") == 5000 and "board" not in article
assert "“Well item0 was … ready.”" in article and "“Well item298 was not ready.”" in article
assert "“Well item0 was not ready. [a long while after it] … Sorry.”" in article, article[-300:]
with open("story/fact-check.html") as file:
    sheet = file.read()
assert sheet.count("<section>") == 300 and sheet.count("· Ana Ruiz (in the file: ANA), ") == 300
assert "Sam (in the file: Q):</span> What about item20 then?" in sheet

started = time.monotonic()
editor = Editor("story", "otter.txt", "zoom.vtt")
print(f"two more transcripts: {time.monotonic() - started:.2f} s")
for _ in range(2):
    editor.step("quote from a machine", f"{TRANSCRIPTS}\t/item21999\rgBo\r\r")
editor.quit()
with open("story/fact-check.html") as file:
    sheet = file.read()
assert sheet.count("<q>“Look: we saw item21999 again and again all year.”</q>") == 2
assert sheet.count("· Bo (in the file: Speaker 4), ") == 2
