// What's in --out after a run that's refused, fails or meets another. test/links.py tries links.
import server/scenarios { CommandResult, check_concurrent, read_file, run_command, write_file }
import ../main { all_outputs, expect_refused, refusal_of, with_text }
import ../outputs { output_files }
import ../sample_fonts { tiny }

test "bad input is refused before anything is written" with scenarios {
  (arguments, message) = each(
    ("none.bdf app.txt", `"none.bdf": no such file or folder`),
    ("f.bdf none.txt", `"none.txt": no such file or folder`),
    ("app.txt f.bdf", "app.txt:1: not a BDF font: there's no STARTFONT"),
    ("f.bdf latin1.txt", "latin1.txt: the text isn't UTF-8"),
  )

  with_text("a", () => {
    write_file("latin1.txt", [0xe9])
    expect_refused(arguments, message)
  })
}

test "an input is never overwritten" with scenarios {
  name = output_files[each(0..output_files.size)]
  arguments = each("./{name} app.txt", "f.bdf app.txt ./{name}")
  with_text("a", () => {
    write_file(name, tiny)
    message = "bdf-subset: ./{name} would be overwritten: choose another --out\n"
    expect run_command("{arguments} -o .") == CommandResult { exit_code: 2, stderr: message }
    expect read_file(name) == read_file("f.bdf")
  })
}

test "an input that would be overwritten is reported ahead of a line that's too short"
    with scenarios {
  with_text("a\n", "out/missing.tsv", () => {
    expect refusal_of("f.bdf out/missing.tsv --ascent 1")
      == "bdf-subset: out/missing.tsv would be overwritten: choose another --out\n"
  })
}

test "a folder that can't be written exits with 3" with scenarios {
  name = each("app.txt", "taken")
  with_text("a", () => {
    write_file("taken", "a file\n")
    before = read_file(name)
    ran = run_command("f.bdf app.txt -o {name}")
    expect (ran.exit_code, ran.stdout) == (3, "") and ran.stderr.contains(name)
    expect read_file(name) == before
  })
}

test "two runs into one folder don't mix their files" with scenarios {
  with_text("e\u{323}\u{301}", () => {
    write_file("other.txt", "o\u{323}\u{300}₦")
    check_concurrent("f.bdf app.txt -o out", "f.bdf other.txt -o out")
  })
}

test "whatever fails, a folder that has a font has the files that match it" with scenarios {
  with_text("e\u{323}\u{301}", () => {
    write_file("other.txt", "o\u{323}\u{300}₦")
    _ = run_command("f.bdf other.txt -o out")
    new_files = all_outputs()
    _ = run_command("f.bdf app.txt -o out")
    old_files = all_outputs()

    exit_code = simulate(() => run_command("f.bdf other.txt -o out").exit_code)
    files = all_outputs()
    expect read_file("out/font.bdf") is none or files == old_files or files == new_files
    if exit_code == 1 { expect files == new_files }
  })
}
