// These tests run the real main on a simulated machine.
import sim
import extra/tui
import server/scenarios {
  CommandResult, HostProcess, becomes_true, main_host, power_loss, read_file, remove_file,
  run_command, set_disk_fault, start_command, wait, write_file,
}
import ./keyboard {
  delete, down, find, quit, redo, restore_original, right, save, transcripts, undo,
}

const speech = "ANA: It is not safe to drink.\nQ: Since when?\nANA: March."

// Quotes the first sentence, and cuts its third word.
const cut_not = "{transcripts}\r\t{right}{right}{delete}"

fn on_machine(scene: fn()) {
  scenarios.run(main, autostart: false, files: [("ana.txt", speech), ("notes.txt", "hi")], scene)
}

fn screen(process: HostProcess) -> Text {
  var pane = tui.Pane.new(80, 24, 0)
  _ = pane.push(process.terminal_output().bytes)
  pane.frame(0).text()
}

// Types the keys, and waits for the screen to show the text.
fn press(process: HostProcess, keys: Str, expected: Str) {
  process.type_text(keys)
  expect becomes_true(3s, () => screen(process).contains(expected))
}

fn open(arguments: Str) -> HostProcess {
  process = start_command(arguments, has_terminal: true)
  press(process, "", "^Q quit")
  process
}

fn close(process: HostProcess) {
  process.type_text(quit)
  expect process.wait_for_exit(1s) == 0
}

test "a story is reopened with its links, even if its transcript has changed" with scenarios {
  on_machine(() => {
    first = open("dam ana.txt")
    press(first, cut_not, "“It is … safe to drink.”")
    close(first)

    write_file("ana.txt", "ANA: Something else entirely.")
    second = open(each("dam", "dam ana.txt"))
    press(second, "", "A cut removes “not”.")
    press(second, "\t{restore_original}", "“It is not safe to drink.”")
    close(second)
  })
}

const sample: [u8] = embed "../examples/okafor.txt"

test "the README's example runs as it's shown" with scenarios {
  on_machine(() => {
    write_file("examples/okafor.txt", sample)
    process = open("tmp/water examples/okafor.txt")
    press(process, "{transcripts}/would not\r\r\t{right}{right}{delete}", "A cut removes")
    rows = screen(process).lines().filter(row => not row.is_blank()).map(row => Text(row))
    expect rows[..7] == [
      " water                                                                  8 words",
      "! “I would … say that the water was dangerous.”",
      " Source: MARIA OKAFOR, okafor.txt line 12, at 00:00:34                  8 words",
      "  REPORTER: Was the water safe to drink?",
      "  MARIA OKAFOR: I would not say that the water was dangerous. It was over the",
      "  limit, and the limit is there for a reason.",
      "! A cut removes “not”.",
    ]

    press(process, save, "Saved.")
    sheet = read_file("tmp/water/fact-check.html") else ""
    expect sheet.contains("1. Paragraph 1 · MARIA OKAFOR, okafor.txt line 12, at 00:00:34")
    expect sheet.contains("<q>“I would … say that the water was dangerous.”</q>")
    expect sheet.contains("A cut removes “not”.") and sheet.contains("<del>not</del>")

    press(process, "not ", "  “I would not say that the water was dangerous.”")
    expect not screen(process).contains("A cut removes")
    close(process)
  })
}

test "a correction is saved, and naming its file again keeps it" with scenarios {
  on_machine(() => {
    write_file("bo.txt", "Speaker 1: I would not say\nSpeaker 3: it was dangerous.")
    first = open("dam bo.txt")
    press(first, "{transcripts}/dangerous\r\r", "Source: Speaker 3")
    wait(1500ms)
    press(first, "{transcripts}s\rAna\r{down}\rANA\r", "Ana, 7 words")
    press(first, undo, "Speaker 3, 3 words")
    press(first, redo, "Ana, 7 words")
    if each(true, false) {
      close(first)
    } else {
      wait(1500ms)
      power_loss()
      wait(1s)
    }

    second = open("dam bo.txt")
    press(second, "", "A cut removes “not”.")
    press(second, transcripts, "transcript 1 of 1")
    close(second)
    expect read_file("dam/fact-check.html")?.contains("Ana (in the file: Speaker 3)") == true
  })
}

test "a replacement is saved like any edit, and exported around a quotation" with scenarios {
  on_machine(() => {
    write_file("ana.txt", "ANA: It leaked.")
    first = open("dam ana.txt")
    press(
      first,
      "Ruis said, {transcripts}\r Ruis left.\t{right}",
      "Ruis said, “It leaked.” Ruis left.",
    )
    wait(1500ms)
    press(first, "{find}Ruis\r{undo}Ana Ruiz\r", "Replaced 2.")
    if each(true, false) {
      wait(1500ms)
      power_loss()
      wait(1s)
      close(open("dam"))
    } else {
      close(first)
    }

    expect read_file("dam/article.txt") == "Ana Ruiz said, “It leaked.” Ana Ruiz left.\n"
    sheet = read_file("dam/fact-check.html") else ""
    expect sheet.contains("Ana Ruiz said, <q>“It leaked.”</q> Ana Ruiz left.")
  })
}

test "the article and its sheet are written at Ctrl-S, and again on the way out" with scenarios {
  on_machine(() => {
    process = open("dam ana.txt")
    press(process, "{cut_not}{save}", "Saved.")
    expect read_file("dam/article.txt") == "“It is … safe to drink.”\n"
    expect read_file("dam/fact-check.html")?.contains("<del>not</del>") == true

    press(process, "not", "[not]")
    close(process)
    expect read_file("dam/article.txt") == "“It is not safe to drink.”\n"
    expect read_file("dam/fact-check.html")?.contains("<del>not</del>") == false
  })
}

test "Ctrl-S finishes a retyped word before it exports" with scenarios {
  on_machine(() => {
    process = open("dam ana.txt")
    press(process, "{cut_not}not{save}", "Saved.")
    expect read_file("dam/article.txt") == "“It is not safe to drink.”\n"
    close(process)
  })
}

test "Ctrl-S saves while a name is being asked for, and leaves the question open" with scenarios {
  on_machine(() => {
    process = open("dam ana.txt")
    press(process, "One{transcripts}gBo{save}", "Speaker's name: Bo")
    expect becomes_true(3s, () => read_file("dam/article.txt") == "One\n")
    press(process, "", "Speaker's name: Bo")
    press(process, "\r", "Bo: It is not safe to drink.")
    close(process)
  })
}

test "quitting at Ctrl-F's second question replaces nothing" with scenarios {
  on_machine(() => {
    process = open("dam ana.txt")
    press(process, "One{find}One\rTwo", "Replace with: Two")
    close(process)
    expect read_file("dam/article.txt") == "One\n"
  })
}

test "a new story doesn't overwrite the writer's own article.txt" with scenarios {
  on_machine(() => {
    write_file("dam/article.txt", "My draft")
    expect run_command("dam ana.txt").stderr.contains("would overwrite")
    expect read_file("dam/article.txt") == "My draft"
  })
}

test "writing survives a signal at once, and a crash after a moment" with scenarios {
  on_machine(() => {
    first = open("dam ana.txt")
    press(first, "My lead", "My lead")
    match each(0, 1, 2, 3) {
      0 => first.signal(:term)
      1 => first.signal(:hup)
      2 => {
        wait(1500ms)
        first.signal(:kill)
      }
      else => {
        wait(1500ms)
        power_loss()
      }
    }

    wait(1s)
    second = open("dam")
    press(second, "", "My lead")
    close(second)
  })
}

test "a story.json that's removed while it's open is written again" with scenarios {
  on_machine(() => {
    process = open("dam ana.txt")
    press(process, "Precious", "Precious")
    wait(1500ms)
    remove_file("dam/story.json")
    if each(true, false) { press(process, save, "Saved.") } else { close(process) }
    expect read_file("dam/story.json")?.contains("Precious") == true
  })
}

test "a second editor can't open a story that's in use" with scenarios {
  on_machine(() => {
    first = open("dam ana.txt")
    press(first, "Mine", "Mine")
    expect run_command("dam ana.txt")
      == CommandResult { exit_code: 1, stderr: "quoted: that story is open in another editor\n" }
    close(first)
    expect read_file("dam/story.json")?.contains("Mine") == true
  })
}

fn story_files() -> List<Text?> {
  ["story.json", "article.txt", "fact-check.html", "listed-words.txt"].map(
    name => read_file("dam/{name}")
  )
}

test "an editor whose folder was renamed leaves the next story of that name alone" with scenarios {
  on_machine(() => {
    first = open("dam ana.txt")
    press(first, "One", "One")
    wait(1500ms)
    main_host().run_function(() => io.rename("dam", "old"))
    write_file("bo.txt", "BO: No comment.")
    second = open("dam bo.txt")
    press(second, "Two", "Two")
    close(second)
    files = story_files()

    press(first, "!", "Not saved: another story is there")
    first.type_text(save)
    wait(1500ms)
    expect screen(first).contains("another story is there") and not screen(first).contains("Saved")
    first.type_text(quit)
    expect first.wait_for_exit(1s) == 1 and screen(first).contains("One!")
    expect story_files() == files
  })
}

test "of two editors that save one story at once, one does and the other is told" with scenarios {
  on_machine(() => {
    first = open("dam ana.txt")
    main_host().run_function(() => io.rename("dam", "old"))
    write_file("dam/story.json", read_file("old/story.json") else "")
    second = open("dam")

    // The second is told to save at each step of the first one's save in turn.
    operation = each(1..=80)
    (_, overlap) = sim.pause_at_file_operation(
      operation,
      1s,
      () => {
        first.type_text("One{save}")
        wait(500ms)
      },
      _ => second.type_text("Two{save}"),
    )

    if operation == 80 { expect overlap is none }
    if overlap is none { second.type_text("Two{save}") }
    wait(3s)
    (winner, loser, words) = if screen(first).contains("Not saved") {
      (second, first, "Two")
    } else {
      (first, second, "One")
    }

    expect screen(winner).contains("Saved.") and screen(loser).contains("another story is there")
    expect read_file("dam/story.json")?.contains(words) == true
    expect read_file("dam/article.txt") == "{words}\n"
  })
}

test "a newer copy of the story stays until it's deleted" with scenarios {
  on_machine(() => {
    process = open("dam ana.txt")
    press(process, "One{save}", "Saved.")
    newer = (read_file("dam/story.json") else "").replace("One", "One and more")
    write_file("dam/story.json", newer)
    press(process, "!", "Not saved: another story is there")
    expect read_file("dam/story.json") == newer

    remove_file("dam/story.json")
    press(process, save, "Saved.")
    expect read_file("dam/story.json")?.contains(`"One!"`) == true
    close(process)
  })
}

test "a failed Ctrl-S in a transcript takes away the last one's message" with scenarios {
  on_machine(() => {
    process = open("dam ana.txt")
    press(process, "One{transcripts}{save}", "Saved.")
    write_file("dam/story.json", (read_file("dam/story.json") else "").replace("One", "Two"))
    press(process, save, "Not saved")
    expect not screen(process).contains("Saved")
  })
}

test "so it does while a question hides that message" with scenarios {
  on_machine(() => {
    process = open("dam ana.txt")
    press(process, "One{transcripts}/safe{save}", "Find: safe")
    expect becomes_true(3s, () => read_file("dam/article.txt") == "One\n")
    write_file("dam/story.json", (read_file("dam/story.json") else "").replace("One", "Two"))
    press(process, "{save}\r", "Not saved")
    expect not screen(process).contains("Find:") and not screen(process).contains("Saved")
  })
}

// What may become of story.json while its editor is open.
table Arrival | is_foreign: Bool {
  untouched   | false
  missing     | false
  damaged     | false
  respaced    | false
  older       | true
  newer       | true
  unrelated   | true
}

type Occasion = autosave | ctrl_s | ctrl_q | signal

test "whatever it finds and however it saves, an editor only replaces its own story"
    with scenarios {
  (arrival, occasion, typed) = (each(Arrival.all), each(Occasion.all), each("", "!"))
  on_machine(() => {
    write_file("bo.txt", "BO: No comment.")
    close(open("other bo.txt"))
    process = open("dam ana.txt")
    older = read_file("dam/story.json") else ""
    press(process, "One{save}", "Saved.")
    saved = read_file("dam/story.json") else ""
    match arrival {
      :untouched => {}
      :missing => remove_file("dam/story.json")
      :damaged => write_file("dam/story.json", saved[..20])
      :respaced => write_file("dam/story.json", "{saved}\n")
      :older => write_file("dam/story.json", older)
      :newer => write_file("dam/story.json", saved.replace("One", "One and more"))
      :unrelated => write_file("dam/story.json", read_file("other/story.json") else "")
    }

    write_file("dam/article.txt", "Its article")
    write_file("dam/fact-check.html", "Its sheet")
    files = story_files()

    press(process, typed, "One{typed}")
    if occasion is :ctrl_s { process.type_text(save) }
    if occasion is :autosave | :ctrl_s {
      wait(2500ms)
      has_tried = occasion is :ctrl_s or typed != ""
      expect screen(process).contains("Not saved") == (arrival.is_foreign and has_tried)
    }

    if occasion is :signal { process.signal(:term) } else { process.type_text(quit + quit) }
    exit_code = process.wait_for_exit(6s)
    if occasion is not :signal {
      expect exit_code == if arrival.is_foreign { 1 } else { 0 }
    }

    if arrival.is_foreign {
      expect story_files() == files
      expect screen(process).contains("One{typed}") and screen(process).contains("printed above")
    } else {
      expect read_file("dam/article.txt") == "One{typed}\n"
      is_written = arrival is not :damaged or occasion is :ctrl_s or typed != ""
      expect read_file("dam/story.json")?.contains("\"One{typed}\"") == is_written
    }
  })
}

test "a signal in the middle of a save doesn't make its story look like another" with scenarios {
  on_machine(() => {
    process = open("dam ana.txt")
    press(process, "One", "One")
    operation = each(1..=30)
    (_, signaled) =
      sim.pause_at_file_operation(operation, 1s, () => wait(1500ms), _ => { process.signal(:term) })

    if operation == 30 { expect signaled is none }
    if signaled is none { return close(process) }
    expect process.wait_for_exit(6s) is not none and read_file("dam/article.txt") == "One\n"
  })
}

test "a failed save is shown, and tried again" with scenarios {
  on_machine(() => {
    process = open("dam ana.txt")
    set_disk_fault(:full)
    press(process, "Precious" + each("", quit), "Not saved")
    set_disk_fault(:ok)
    expect becomes_true(3s, () => not screen(process).contains("Not saved"))
    expect read_file("dam/story.json")?.contains("Precious") == true
    close(process)
  })
}

test "work that can't be saved is printed on the way out" with scenarios {
  on_machine(() => {
    process = open("dam ana.txt")
    set_disk_fault(:full)
    press(process, "Precious{quit}", "Not saved")
    process.type_text(quit)
    expect process.wait_for_exit(1s) == 1
    expect screen(process).contains("Precious") and screen(process).contains("printed above")
    set_disk_fault(:ok)
  })
}

test "a sheet that can't be written is reported, and the story is still saved" with scenarios {
  on_machine(() => {
    process = open("dam ana.txt")
    write_file("dam/fact-check.html/in the way", "")
    press(process, "Precious{save}", "Saved, but not exported")
    process.type_text(quit)
    expect process.wait_for_exit(1s) == 1 and screen(process).contains("wasn't exported")
    expect read_file("dam/story.json")?.contains("Precious") == true
  })
}

test "a transcript with an unclear speaker is refused until it's mended" with scenarios {
  on_machine(() => {
    write_file("bo.txt", "ANA: We had a problem.\n  Bo Li: She has no comment.")
    outcome = run_command("dam bo.txt")
    expect outcome.exit_code == 1 and read_file("dam/story.json") is none
    expect outcome.stderr.contains("line 2 may name a speaker before a colon")
    expect outcome.stderr.contains("put a \\ before the colon")

    write_file("bo.txt", "ANA: We had a problem.\nBO LI: She has no comment.")
    process = open("dam bo.txt")
    press(process, "{transcripts}/comment\r\r", "Source: BO LI, bo.txt line 2")
    close(process)
  })
}

test "the story's own list of words is used" with scenarios {
  on_machine(() => {
    close(open("dam ana.txt"))
    expect read_file("dam/listed-words.txt")?.contains("never") == true
    write_file("dam/listed-words.txt", "it")
    process = open("dam")
    press(process, "{transcripts}\r\t{delete}", "A cut removes “it”.")
    close(process)
  })
}

test "a damaged story is left alone" with scenarios {
  on_machine(() => {
    write_file("dam/story.json", "shopping list")
    outcome = run_command("dam ana.txt")
    expect outcome.exit_code == 1 and outcome.stderr.contains("story.json is damaged")
    expect read_file("dam/story.json") == "shopping list"
  })
}

test "a transcript that's missing or can't be read is reported" with scenarios {
  on_machine(() => {
    expect run_command("dam gone.txt")
      == CommandResult { exit_code: 1, stderr: "quoted: \"gone.txt\": no such file or folder\n" }
    expect run_command("dam notes.txt").stderr.contains("no speech was found")
    expect run_command("dam").stderr.contains("To start one, name a transcript")
    expect read_file("dam/story.json") is none
  })
}

test "it says so if there's no terminal" with scenarios {
  on_machine(() => {
    outcome = run_command("dam ana.txt")
    expect outcome.exit_code == 1 and outcome.stderr.contains("can't use the terminal")
  })
}
