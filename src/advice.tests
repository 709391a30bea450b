import server/scenarios { run_command }
import ./command { check_report, with_tool }
import ./plan as plans

// Returns the advice on a file's first request, or on its rules if it has none.
fn advice_on(file: Str) -> Text {
  given = plans.parse(file)
  write(given, given.wishes().first(), 0)
}

test "a rule is worded as it's typed, and one order is singular" {
  file = "piece A: Ana\npiece B: Ben\nRule:  a  OPENS the show \nrequest Maya: B opens the show"
  expect advice_on(file).ends_with("Without the rule \"a OPENS the show\": 1 order\n")
}

test "a rule that's typed twice isn't offered, since the other would remain" {
  file = "piece A:\npiece B:\nrule: A opens the show\nrule: A is in slot 1\nrule: B opens the show"
  expect advice_on(file).lines().filter(line => line.starts_with("Without"))
    == ["Without the rule \"B opens the show\": 1 order"]
}

test "no rule is blamed for a request that leaves no lineup by itself" {
  file = "piece A:\npiece B:\nrule: B opens the show\nrequest Maya: A is not in the show"
  expect advice_on(file) == "Recasting can't help.\n"

  // No piece has a neighbor here, and no other position lies between two pieces.
  pair = "piece A:\npiece B:\nintermission after 1\nrequest Maya: A is next to B"
  expect advice_on(pair) == "Recasting can't help.\n"
}

test "long lines wrap to the page, and keep their indent" {
  title = "Very ".repeat(20) + "Long"
  cast = List.filled_by(30, at => "Dancer {39 - at}")
  pieces = "piece {title}: {cast.join(", ")}\npiece B: {cast.join(", ")}"
  clashes = write(plans.parse(pieces), none, 3)
  expect clashes.lines()[1..6].all(line => line.starts_with("     ") and line[5] != ' ')
  expect clashes.words()
    .list()
    .join(" ")
    .contains("{title} and B: {cast.reversed().join(", ")} With")

  blame = write(plans.parse("piece {title}:\nrule: {title} does not open the show"), none, 3)
  expect blame.count("Very") == 40
  expect (clashes + blame).lines().all(line => line.size <= 100 and line.starts_with("   "))
}

test "with no order, the fewest clashes are listed, with names as the casts first have them"
    with scenarios {
  input = """
    roster: ANA, BEN, CHLOE, DEV, ESME, FARAH, GUS, HANA, IVO
    piece Tidal: Esme, Dev, Chloe, Ben, Ana
    piece Ember: chloe, dev, Esme, Farah, Gus
    piece Salt: ana, ben, farah, gus, Hana, Ivo
    piece Hush: ana, dev, hana, ivo
    intermission after 2
    """
  expected = """
    4 pieces, 9 dancers and an intermission after slot 2.

    ORDERS
    24  in all
     0  with time for every costume change

    No order works, even without requests. Change a cast, a rule or the intermission.
    Recasting would have to clear 3 clashes:
      Tidal and Salt: Ana, Ben
      Ember and Hush: Dev

    """
  check_report(input, expected)
}

test "one dancer in three pieces running is two clashes" with scenarios {
  input = """
    piece Tidal: Ana, Ben
    piece Ember: Ana, Ben, Chloe
    piece Salt: Ana
    rule: Salt is in slot 2
    """
  expected = """
    3 pieces, 3 dancers and no intermission.
    In only one piece (check the spelling): Chloe

    ORDERS
    6  in all
    0  with time for every costume change
    0  and with 1 rule

    No order works, even without requests. Change a cast, a rule or the intermission.
    Recasting would have to clear 2 clashes:
      Tidal and Salt: Ana
      Ember and Salt: Ana

    """
  check_report(input, expected)
}

test "rules that leave no lineup are blamed, and each that could go is counted" with scenarios {
  input = """
    piece Tidal: Ana
    piece Ember: Ben
    piece Salt: Ana
    piece Hush: Chloe
    intermission after 2
    rule: Tidal opens the show
    rule: Hush does not close the show
    rule: Ember opens the show
    request Maya: Salt closes the show
    """
  expected = """
    4 pieces, 3 dancers and an intermission after slot 2.
    In only one piece (check the spelling): Ben, Chloe

    ORDERS
    24  in all
    16  with time for every costume change
     0  and with 3 rules

    No order works, even without requests. Change a cast, a rule or the intermission.
    Recasting can't help, because of:
      rule: Tidal opens the show
      rule: Ember opens the show
    Without the rule "Tidal opens the show": 2 orders
    Without the rule "Ember opens the show": 3 orders

    """
  check_report(input, expected)
}

test "a show with no intermission is offered one near its middle" with scenarios {
  input = """
    piece Tidal: Ben, Esme, Gus
    piece Ember: Ana, Dev
    piece Salt: Chloe, Esme, Gus
    piece Hush: Esme
    piece Static: Ana, Chloe, Gus
    rule: Static is in slots 2 to 4
    """
  expected = """
    5 pieces, 6 dancers and no intermission.
    In only one piece (check the spelling): Ben, Dev

    ORDERS
    120  in all
      0  with time for every costume change
      0  and with 1 rule

    No order works, even without requests. Change a cast, a rule or the intermission.
    Recasting would have to clear 1 clash:
      Tidal and Static: Gus
    With the intermission after slot 2: 2 orders

    """
  check_report(input, expected)
}

test "each impossible request gets advice, and one that's not granted gets none" with scenarios {
  input = """
    piece Tidal: Ana, Ben
    piece Ember: Ana, Chloe
    piece Salt: Ben, Dev
    piece Hush: Chloe, Dev
    piece Static: Esme
    intermission after 3
    rule: Hush is not next to Static
    request Maya: Tidal opens the second half
    request Jonah: Ember closes the show
    request Sam: Ember is right before Tidal
    request Theo: Static is right after Hush
    """
  expected = """
    5 pieces, 5 dancers and an intermission after slot 3.
    In only one piece (check the spelling): Esme

    ORDERS
    120  in all
     24  with time for every costume change
     16  and with 1 rule
      6  and with 1 of 4 requests granted

    REQUESTS (the cost is the share of orders that a request removes)
    1. Maya: Tidal opens the second half
       Granted.
       Alone:            costs  62.5%, leaving 6 of 16 orders
    2. Jonah: Ember closes the show
       Not granted: it conflicts with request 1.
       Alone:            costs  87.5%, leaving 2 of 16 orders
    3. Sam: Ember is right before Tidal
       Impossible: no order meets it, whatever happens to the other requests.
       Alone:            costs   100%, leaving 0 of 16 orders
       Recasting would have to clear 1 clash:
         Tidal and Ember: Ana
    4. Theo: Static is right after Hush
       Impossible: no order meets it, whatever happens to the other requests.
       Alone:            costs   100%, leaving 0 of 16 orders
       Recasting can't help, because of:
         rule: Hush is not next to Static
       Without the rule "Hush is not next to Static": 4 orders

    ORDERS WITH EACH PIECE IN EACH SLOT
    Piece   Slot 1  Slot 2  Slot 3  Slot 4  Slot 5  Total
    Tidal        0       0       0       6       0      6
    Ember        2       2       2       0       0      6
    Salt         2       2       2       0       0      6
    Hush         0       0       0       0       6      6
    Static       2       2       2       0       0      6
    Total        6       6       6       6       6

    """
  check_report(input, expected)
}

test "a request may be helped by rules or the intermission, or by nothing" with scenarios {
  input = """
    piece Tidal: Ana
    piece Ember: Ben
    piece Salt: Chloe
    piece Hush: Dev
    intermission after 2
    rule: Salt is in the first half
    rule: Hush is in the first half
    request Maya: Ember is in the first half
    request Jonah: Tidal is not in slots 1 to 4
    """
  expected = """
    4 pieces, 4 dancers and an intermission after slot 2.
    In only one piece (check the spelling): Ana, Ben, Chloe, Dev

    ORDERS
    24  in all
    24  with time for every costume change
     4  and with 2 rules
     4  and with 0 of 2 requests granted

    REQUESTS (the cost is the share of orders that a request removes)
    1. Maya: Ember is in the first half
       Impossible: no order meets it, whatever happens to the other requests.
       Alone:            costs   100%, leaving 0 of 4 orders
       Recasting can't help, because of:
         rule: Salt is in the first half
         rule: Hush is in the first half
       Without the rule "Salt is in the first half": 4 orders
       Without the rule "Hush is in the first half": 4 orders
       With the intermission after slot 3: 6 orders
    2. Jonah: Tidal is not in slots 1 to 4
       Impossible: no order meets it, whatever happens to the other requests.
       Alone:            costs   100%, leaving 0 of 4 orders
       Recasting can't help.

    ORDERS WITH EACH PIECE IN EACH SLOT
    Piece  Slot 1  Slot 2  Slot 3  Slot 4  Total
    Tidal       0       0       2       2      4
    Ember       0       0       2       2      4
    Salt        2       2       0       0      4
    Hush        2       2       0       0      4
    Total       4       4       4       4

    """
  check_report(input, expected)
}

test "sentences about a half follow a moved intermission, while slot numbers stay" with scenarios {
  input = """
    piece Tidal: Ana
    piece Ember: Ben
    piece Salt: Ana
    piece Hush: Chloe
    piece Static: Dev
    piece Film:
    intermission after 3
    rule: Tidal opens the second half
    rule: Ember is in the first half
    rule: Tidal is not in slot 4
    """
  expected = """
    6 pieces, 4 dancers and an intermission after slot 3.
    In only one piece (check the spelling): Ben, Chloe, Dev
    A piece with no cast: Film

    ORDERS
    720  in all
    528  with time for every costume change
      0  and with 3 rules

    No order works, even without requests. Change a cast, a rule or the intermission.
    Recasting can't help, because of:
      rule: Tidal opens the second half
      rule: Tidal is not in slot 4
    Without the rule "Tidal opens the second half": 210 orders
    Without the rule "Tidal is not in slot 4": 54 orders
    With the intermission after slot 2: 36 orders

    """
  check_report(input, expected)
}

test "the counts in advice have commas" with scenarios {
  input = """
    piece Tidal: Ana, Ben
    piece Ember: Chloe
    piece Salt: Dev
    piece Hush: Esme
    piece Static: Ben, Farah
    piece Film:
    piece Undertow: Gus
    piece Finale: Ana, Ben
    intermission after 4
    rule: Static is right before Finale
    """
  expected = """
    8 pieces, 7 dancers and an intermission after slot 4.
    In only one piece (check the spelling): Chloe, Dev, Esme, Farah, Gus
    A piece with no cast: Film

    ORDERS
    40,320  in all
    17,280  with time for every costume change
         0  and with 1 rule

    No order works, even without requests. Change a cast, a rule or the intermission.
    Recasting would have to clear 1 clash:
      Static and Finale: Ben
    Without the rule "Static is right before Finale": 17,280 orders

    """
  check_report(input, expected)
}

test "when lineups tie, the seed doesn't choose among them" (seed: Int) with scenarios {
  input = List.filled_by(6, piece => "piece P{piece}: Ana").join("\n")
  with_tool(() => {
    expect run_command("--seed {seed}", input: input) == run_command("", input: input)
  })
}
