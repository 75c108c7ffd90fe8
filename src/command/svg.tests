// Which files `--svg` replaces. The scripts in test/ try real links, pipes and redirections.
import file_details
import server/scenarios {
  CommandResult, main_host, read_file, read_file_bytes, run_command, write_file,
}
import /src/fixtures { header }
import ./helpers { quiet_cove, refusal, with_tool }

test "the drawing is saved, but never over the harbor" with scenarios {
  with_tool(() => {
    expect run_command("cove.csv -w 10 -t 0 --svg cove.svg").exit_code == 0
    expect read_file("cove.svg") is some(svg) and svg.contains(">Tern</text>")
    expect run_command("cove.csv -w 10 -t 0 --svg ./cove.csv")
      == refusal("--svg names the harbor's own file")
    expect read_file("cove.csv") == quiet_cove
    expect run_command("cove.csv -w 10 -t 0 --svg missing/cove.svg").exit_code == 3
  })
}

const only_drawings = "--svg only replaces a drawing"

test "the drawing isn't saved over a piped harbor, another register or a note" with scenarios {
  with_tool(() => {
    for (harbor, file, contents) in [
      ("-", "cove.csv", quiet_cove),
      ("cove.csv", "north.csv", quiet_cove),
      ("cove.csv", "notes.svg", "Chain on A was renewed in May.\n"),
    ] {
      write_file(file, contents)
      expect run_command("{harbor} -w 10 -t 0 --svg {file}", input: quiet_cove)
        == refusal("{only_drawings}, and \"{file}\" isn't one")
      expect read_file(file) == contents
    }
  })
}

test "a file is replaced just if it's empty or begins as a drawing does" (rest: List<u8>)
    with scenarios {
  with_tool(() => {
    for start in ["", "<", "<sv", "<svg", "<SVG", " <svg", "\u{feff}<svg", "<?xml?><svg", "\0"] {
      for contents in [concat([start]), concat([start, rest])] {
        write_file("target", contents)
        result = run_command("cove.csv -w 10 -t 0 --svg target")
        if contents.is_empty() or contents.starts_with("<svg") {
          expect result.exit_code == 0
          expect read_file("target") is some(svg) and svg.contains(">Tern</text>")
        } else {
          expect result == refusal("{only_drawings}, and \"target\" isn't one")
          expect read_file_bytes("target") == contents
        }
      }
    }
  })
}

test "a file that can't be read isn't replaced, whatever it holds" with scenarios {
  contents = each("", "<svg>", "a note")
  with_tool(() => {
    write_file("target", contents)
    main_host().run_function(() => file_details.chmod("target", 0o200))
    expect run_command("cove.csv -w 10 -t 0 --svg target")
      == refusal("{only_drawings}, and can't read \"target\": access is denied")
    expect read_file("target") == contents
  })
}

test "a file in a folder that can't be searched isn't replaced" with scenarios {
  with_tool(() => {
    write_file("locked/target", "a note")
    main_host().run_function(() => file_details.chmod("locked", 0o600))
    expect run_command("cove.csv -w 10 -t 0 --svg locked/target")
      == refusal("{only_drawings}, and can't read \"locked/target\": access is denied")
  })
}

test "an old drawing is replaced, and the report is the same as without it" with scenarios {
  report = """
    1 mooring in 1 condition: winds 10 kn, tides 0.00 m

    Swing circles: 1
    Mooring  Boat  Least radius  Greatest radius
    A        Tern       35.58 m          35.58 m

    Lines too short at high tide: none

    Anchors lifted: none

    Conflicts: none

    Suggestions: none

    """
  with_tool(() => {
    write_file("harbor.csv", header + "A,0,0,4,30,10,0,0,Tern,8,3,1.2,1\n")
    write_file("old.svg", "<svg xmlns=\"http://www.w3.org/2000/svg\"></svg>\n")
    expect run_command("harbor.csv -w 10 -t 0") == CommandResult { stdout: report }
    expect run_command("harbor.csv -w 10 -t 0 --svg old.svg") == CommandResult { stdout: report }
    expect read_file("old.svg") is some(svg) and svg.contains(">Tern</text>")
  })
}
