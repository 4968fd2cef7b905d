// Tests the command line, which files are read, and the exit codes.
import server/scenarios { CommandResult, run_command, write_file }
import ./helpers { csv_of, diary_header }
import ./tool { hill, with_tool }

test "names every file that it can't read, and prints no review" with scenarios {
  with_tool(() => {
    write_file("log/bad.csv", csv_of("road", hill).replace(",150,30", ",150,3"))
    write_file("empty/plan.txt", "")
    expected = """
      season: log/bad.csv: line 6: the pushes are a running total, so they can't fall
      season: nowhere: no such file or folder
      season: empty: this folder has no .csv files or .tcx exports to review

      """
    expect run_command("log/ nowhere empty") == CommandResult { exit_code: 1, stderr: expected }
  })
}

test "a wrong command line exits with 2" with scenarios {
  with_tool(() => {
    for arguments in ["", "log --show all", "log --max-gap 0s", "log --descent=-1", "log --top 0"] {
      expect run_command(arguments).exit_code == 2
    }
  })
}

test "the diary is never read as a recording, however it's named" with scenarios {
  with_tool(() => {
    expected = run_command("log")
    write_file("log/diary.csv", diary_header)
    expect run_command("log --diary log/diary.csv") == expected
    expect run_command("log log/diary.csv --diary ./log/diary.csv") == expected
    expect run_command("log").exit_code == 1
  })
}

test "an unknown zone exits with 2" with scenarios {
  with_tool(() => {
    outcome = run_command("log --zone Europe/Nottwil")
    expect outcome.exit_code == 2 and outcome.stdout == "" and outcome.stderr.contains("Nottwil")
  })
}
