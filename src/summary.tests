import server/scenarios { run_command }
import ./command { check_report, with_tool }

test "with a roster, the report lists those in no piece, and doesn't count them" with scenarios {
  input = """
    Roster: Esme, ANA, Mary Kate
    piece Tidal: Ana, Mary-Kate
    piece Ember: ana, Ben
    piece Salt: Chloe
    piece Film:
    intermission after 3
    roster: Chloe, Dev, Ben
    rule: Film closes the show
    request Maya: Tidal opens the show
    """
  expected = """
    4 pieces, 4 dancers and an intermission after slot 3.
    On the roster but in no piece: Dev, Esme
    A piece with no cast: Film

    ORDERS
    24  in all
    16  with time for every costume change
     2  and with 1 rule
     1  and with 1 of 1 request granted

    REQUESTS (the cost is the share of orders that a request removes)
    1. Maya: Tidal opens the show
       Granted.
       Alone:            costs  50.0%, leaving 1 of 2 orders

    ORDERS WITH EACH PIECE IN EACH SLOT
    Piece  Slot 1  Slot 2  Slot 3  Slot 4  Total
    Tidal       1       0       0       0      1
    Ember       0       0       1       0      1
    Salt        0       1       0       0      1
    Film        0       0       0       1      1
    Total       1       1       1       1

    SAMPLE PROGRAMS (1 of 1)
    Program 1
       1. Tidal
       2. Salt
       3. Ember
          -- intermission --
       4. Film

    """
  check_report(input, expected, options: "")
}

test "with everyone on the roster in a piece, the report lists nobody" with scenarios {
  input = """
    roster: Ana, Ben, Chloe
    piece Tidal: Ana, Ben
    piece Ember: Ana
    piece Salt: Chloe
    """
  expected = """
    3 pieces, 3 dancers and no intermission.

    ORDERS
    6  in all
    2  with time for every costume change

    ORDERS WITH EACH PIECE IN EACH SLOT
    Piece  Slot 1  Slot 2  Slot 3  Total
    Tidal       1       0       1      2
    Ember       1       0       1      2
    Salt        0       2       0      2
    Total       2       2       2

    """
  check_report(input, expected)
}

test "those in no piece are spelled, sorted and wrapped as those in only one are" with scenarios {
  company =
    List.filled_by(40, at => "{["Zoë  O’Neil", "ana", "“Bo”"][at % 3]} {40 - at}").join(", ")
  with_tool(() => {
    report = run_command("", input: "roster: {company}\npiece Film:").stdout
    in_no_piece = report.cut_text("\nA piece with no cast: Film\n\n").0
    once = run_command("", input: "piece Finale: {company}").stdout.cut_text("\n\n").0
    expect in_no_piece.lines().all(line => line.char_count() <= 100)
    expect (in_no_piece.cut(':').1 else "").words().list()
      == (once.cut(':').1 else "").words().list()
    expect in_no_piece.contains("in no piece: Zoë O’Neil 1, Zoë O’Neil 10, ")
  })
}

test "a heading or an unfinished line is named as a piece with no cast" with scenarios {
  input = """
    roster: Ana, Ben
    Piece list:
    piece Tidal: Ana
    piece Salt: Ana
    piece Ember:
    """
  expected = """
    4 pieces, 1 dancer and no intermission.
    On the roster but in no piece: Ben
    A piece with no cast: list
    A piece with no cast: Ember

    ORDERS
    24  in all
    12  with time for every costume change

    ORDERS WITH EACH PIECE IN EACH SLOT
    Piece  Slot 1  Slot 2  Slot 3  Slot 4  Total
    list        2       4       4       2     12
    Tidal       4       2       2       4     12
    Salt        4       2       2       4     12
    Ember       2       4       4       2     12
    Total      12      12      12      12

    """
  check_report(input, expected)
}

test "a piece with no cast is named as in the grid, on one line however long" with scenarios {
  title = "Film: {"Very ".repeat(30)}Long"
  with_tool(() => {
    report = run_command("", input: "piece \" {title.replace(" ", " \t")}\": \u{a0}").stdout
    expect report.lines()[1..3] == ["A piece with no cast: {title}", ""]
    expect report.contains("\n{title}  ")
  })
}
