// These tests run the real main on a simulated machine.
import server/scenarios { CommandResult, check_concurrent, read_file, run_command, write_file }

const tiny: [u8] = embed "../examples/tiny.bdf"

fn with_text(text: Str, scene: fn()) {
  scenarios.run(main, autostart: false, files: [("tiny.bdf", tiny), ("app.txt", text)], scene)
}

fn output(name: Str) -> Text { read_file("out/{name}") else panic("{name} wasn't written") }

test "keeps just the characters that the texts use" with scenarios {
  with_text("ab\nba", () => {
    write_file("more.txt", "a k")
    expect run_command("tiny.bdf app.txt more.txt --out out")
      == CommandResult { stdout: "4 kept, 0 missing\n" }

    source = bdf_reader.read(tiny)
    expect bdf_reader.read(output("font.bdf")).glyphs
      == Map.of(" abk".char_list(), code => (code, source.glyphs[code]))
    expect output("missing.tsv") == "character\tcode_points\tfirst_use\n"
  })
}

test "lists what's missing, and still writes the font" with scenarios {
  with_text("a\n₦a₦\u{7}", () => {
    expect run_command("tiny.bdf app.txt -o out")
      == CommandResult { exit_code: 1, stdout: "1 kept, 2 missing\n" }
    expect output("missing.tsv").lines()[1..]
      == ["₦\tU+20A6\tapp.txt:2", "\u{fffd}\tU+0007\tapp.txt:2"]
    expect output("font.bdf").contains("\nCHARS 1\n")
  })
}

test "bad input is refused before anything is written" with scenarios {
  (arguments, message) = each(
    ("none.bdf app.txt", `"none.bdf": no such file or folder`),
    ("tiny.bdf none.txt", `"none.txt": no such file or folder`),
    ("app.txt tiny.bdf", "app.txt:1: not a BDF font: there's no STARTFONT"),
    ("tiny.bdf latin1.txt", "latin1.txt: the text isn't UTF-8"),
  )

  with_text("a", () => {
    write_file("latin1.txt", [0xe9])
    expect run_command("{arguments} -o out")
      == CommandResult { exit_code: 2, stderr: "bdf-subset: {message}\n" }
    expect read_file("out/font.bdf") is none and read_file("out/missing.tsv") is none
  })
}

test "an input is never overwritten" with scenarios {
  name = output_files[each(0..output_files.size)]
  arguments = each("./{name} app.txt", "tiny.bdf app.txt ./{name}")
  with_text("a", () => {
    write_file(name, tiny)
    message = "bdf-subset: ./{name} would be overwritten: choose another --out\n"
    expect run_command("{arguments} -o .") == CommandResult { exit_code: 2, stderr: message }
    expect read_file(name) == read_file("tiny.bdf")
  })
}

test "a folder that can't be written exits with 3" with scenarios {
  with_text("a", () => {
    expect run_command("tiny.bdf app.txt -o app.txt").exit_code == 3
  })
}

test "two runs into one folder don't mix their files" with scenarios {
  with_text("e\u{323}\u{301}", () => {
    write_file("other.txt", "o\u{323}\u{300}₦")
    check_concurrent("tiny.bdf app.txt -o out", "tiny.bdf other.txt -o out")
  })
}

test "whatever fails, a folder that has a font has the files that match it" with scenarios {
  with_text("e\u{323}\u{301}", () => {
    write_file("other.txt", "o\u{323}\u{300}₦")
    _ = run_command("tiny.bdf other.txt -o out")
    new_files = output_files.map(name => read_file("out/{name}"))
    _ = run_command("tiny.bdf app.txt -o out")
    old_files = output_files.map(name => read_file("out/{name}"))

    exit_code = simulate(() => run_command("tiny.bdf other.txt -o out").exit_code)
    files = output_files.map(name => read_file("out/{name}"))
    expect read_file("out/font.bdf") is none or files == old_files or files == new_files
    if exit_code == 1 { expect files == new_files }
  })
}
