// Tests the command line: where the input comes from, the options and the help.
import server/scenarios { CommandResult, run_command, write_file }
import ./command { check_refusal, check_report, refusal, with_tool }

const trio = """
  piece Ash: Ana, Ben
  piece Birch: ben, Cleo
  piece Cedar: Dev
  intermission after 1
  rule: Cedar does not close the show
  """

fn with_trio(scene: fn()) { with_tool(scene, files: [("trio", trio)]) }

test "the whole report, from a file or standard input" with scenarios {
  expected = """
    3 pieces, 4 dancers and an intermission after slot 1.
    In only one piece (check the spelling): Ana, Cleo, Dev

    ORDERS
    6  in all
    4  with time for every costume change
    2  and with 1 rule

    ORDERS WITH EACH PIECE IN EACH SLOT
    Piece  Slot 1  Slot 2  Slot 3  Total
    Ash         1       0       1      2
    Birch       1       0       1      2
    Cedar       0       2       0      2
    Total       2       2       2

    SAMPLE PROGRAMS (2 of 2)
    Program 1
       1. Birch
          -- intermission --
       2. Cedar
       3. Ash

    Program 2
       1. Ash
          -- intermission --
       2. Cedar
       3. Birch

    """
  with_trio(() => {
    expect run_command("trio") == CommandResult { stdout: expected }
    expect run_command("", input: trio) == CommandResult { stdout: expected }
  })
}

test "any number of samples may be asked for, but not a negative one" with scenarios {
  with_trio(() => {
    expect run_command("trio --samples 9223372036854775807") == run_command("trio")
    expect run_command("trio --samples -1").exit_code == 2
  })
}

test "input that can't be used is refused" with scenarios {
  with_tool(() => {
    expect run_command("absent") == refusal("\"absent\": no such file or folder")
    expect run_command("", input: "") == refusal("there are no pieces")
    expect run_command("", input: "{trio}\nrule: Ash is before Oak")
      == refusal("line 6: there's no piece called \"oak\"")

    write_file("latin1", concat(["piece Caf", [0xe9], ": Ana"]))
    expect run_command("latin1") == refusal("the text isn't UTF-8")
  })
}

test "the help lists the wordings and --percent, and shows a roster" with scenarios {
  with_tool(() => {
    help = run_command("--help").stdout
    expect help.contains("right before") and help.contains("\nroster: Ana, Ben, Chloe\n")
    expect help.contains("--percent")
  })
}
