import server/scenarios { CommandResult, run_command, write_file }
import ./command { check_report, with_tool }

test "with --percent, the grid has shares" with scenarios {
  input = """
    piece Tidal: Ana
    piece Ember: Ben
    """
  expected = """
    2 pieces, 2 dancers and no intermission.
    In only one piece (check the spelling): Ana, Ben

    ORDERS
    2  in all
    2  with time for every costume change

    SHARE OF ORDERS WITH EACH PIECE IN EACH SLOT
    Piece  Slot 1  Slot 2  Total
    Tidal     50%     50%   100%
    Ember     50%     50%   100%
    Total    100%    100%

    """
  check_report(input, expected, options: "--percent --samples 0")
}

test "the shares are of the orders that meet the granted requests" with scenarios {
  input = """
    piece Tidal: Chloe
    piece Ember: Dev, Esme
    piece Salt: Dev
    piece Hush: Ben, Farah
    piece Static: Ben
    intermission after 3
    rule: Salt is after Static
    request Maya: Hush is in the second half
    request Jonah: Hush opens the first half
    request Priya: Static is right after Hush
    """
  start = """
    5 pieces, 5 dancers and an intermission after slot 3.
    In only one piece (check the spelling): Chloe, Esme, Farah

    ORDERS
    120  in all
     64  with time for every costume change
     32  and with 1 rule
     20  and with 1 of 3 requests granted

    REQUESTS (the cost is the share of orders that a request removes)
    1. Maya: Hush is in the second half
       Granted.
       Alone:            costs  37.5%, leaving 20 of 32 orders
    2. Jonah: Hush opens the first half
       Not granted: it conflicts with request 1.
       Alone:            costs  87.5%, leaving 4 of 32 orders
    3. Priya: Static is right after Hush
       Impossible: no order meets it, whatever happens to the other requests.
       Alone:            costs   100%, leaving 0 of 32 orders
       Recasting would have to clear 1 clash:
         Hush and Static: Ben

    """
  shares = """
    SHARE OF ORDERS WITH EACH PIECE IN EACH SLOT
    Piece   Slot 1  Slot 2  Slot 3  Slot 4  Slot 5  Total
    Tidal      30%     30%     30%      5%      5%   100%
    Ember      30%     20%     20%     15%     15%   100%
    Salt         -     10%     30%     30%     30%   100%
    Hush         -       -       -     50%     50%   100%
    Static     40%     40%     20%       -       -   100%
    Total     100%    100%    100%    100%    100%

    """
  counts = """
    ORDERS WITH EACH PIECE IN EACH SLOT
    Piece   Slot 1  Slot 2  Slot 3  Slot 4  Slot 5  Total
    Tidal        6       6       6       1       1     20
    Ember        6       4       4       3       3     20
    Salt         0       2       6       6       6     20
    Hush         0       0       0      10      10     20
    Static       8       8       4       0       0     20
    Total       20      20      20      20      20

    """
  with_tool(() => {
    write_file("show.txt", input)
    expect run_command("--percent --samples 0 show.txt")
      == CommandResult { stdout: "{start}\n{shares}" }
    expect run_command("--samples 0 show.txt") == CommandResult { stdout: "{start}\n{counts}" }
  })
}

test "a rare cell is 0%, and equal counts may be a point apart" with scenarios {
  input = """
    piece Tidal: Ana
    piece Ember: Ben
    piece Salt: Chloe
    piece Hush: Dev
    piece Static: Esme
    piece Undertow: Farah
    piece Kindling: Gus
    piece Meridian: Hana
    piece Afterimage: Ivo
    piece Paper Cities: Jun
    intermission after 5
    rule: Ember is after Tidal
    rule: Salt is after Tidal
    rule: Hush is after Tidal
    rule: Static is after Tidal
    """
  expected = """
    10 pieces, 10 dancers and an intermission after slot 5.
    In only one piece (check the spelling): Ana, Ben, Chloe, Dev, Esme, Farah, Gus, Hana, Ivo, Jun

    ORDERS
    3,628,800  in all
    3,628,800  with time for every costume change
      725,760  and with 4 rules

    SHARE OF ORDERS WITH EACH PIECE IN EACH SLOT
    Piece         Slot 1  Slot 2  Slot 3  Slot 4  Slot 5  Slot 6  Slot 7  Slot 8  Slot 9  Slot 10  Total
    Tidal            50%     28%     14%      6%      2%      0%       -       -       -        -   100%
    Ember              -      5%      9%     11%     12%     12%     12%     13%     13%      13%   100%
    Salt               -      6%      9%     11%     12%     13%     13%     12%     12%      12%   100%
    Hush               -      5%      9%     11%     12%     12%     12%     13%     13%      13%   100%
    Static             -      6%      9%     11%     12%     13%     13%     12%     12%      12%   100%
    Undertow         10%     10%     10%     10%     10%     10%     10%     10%     10%      10%   100%
    Kindling         10%     10%     10%     10%     10%     10%     10%     10%     10%      10%   100%
    Meridian         10%     10%     10%     10%     10%     10%     10%     10%     10%      10%   100%
    Afterimage       10%     10%     10%     10%     10%     10%     10%     10%     10%      10%   100%
    Paper Cities     10%     10%     10%     10%     10%     10%     10%     10%     10%      10%   100%
    Total           100%    100%    100%    100%    100%    100%    100%    100%    100%     100%

    """
  check_report(input, expected, options: "--percent --samples 0")
}

test "with --percent, the samples still follow the grid" with scenarios {
  input = """
    piece Tidal: Ana
    piece Ember: Ana, Ben
    piece Salt: Ben
    intermission after 1
    rule: Tidal is before Salt
    """
  expected = """
    3 pieces, 2 dancers and an intermission after slot 1.

    ORDERS
    6  in all
    2  with time for every costume change
    1  and with 1 rule

    SHARE OF ORDERS WITH EACH PIECE IN EACH SLOT
    Piece  Slot 1  Slot 2  Slot 3  Total
    Tidal       -    100%       -   100%
    Ember    100%       -       -   100%
    Salt        -       -    100%   100%
    Total    100%    100%    100%

    SAMPLE PROGRAMS (1 of 1)
    Program 1
       1. Ember
          -- intermission --
       2. Tidal
       3. Salt

    """
  check_report(input, expected, options: "--percent")
}

test "with --percent, a concert with no order still has no grid" with scenarios {
  input = """
    piece Tidal: Ana, Ben
    piece Ember: Ana
    """
  expected = """
    2 pieces, 2 dancers and no intermission.
    In only one piece (check the spelling): Ben

    ORDERS
    2  in all
    0  with time for every costume change

    No order works, even without requests. Change a cast, a rule or the intermission.
    Recasting would have to clear 1 clash:
      Tidal and Ember: Ana
    With the intermission after slot 1: 2 orders

    """
  check_report(input, expected, options: "--percent")
}

test "a grid of shares that's too wide is split at the intermission" with scenarios {
  input = """
    piece Tidal: Ana
    piece Ember: Ben
    piece Small Hours: Chloe
    piece Brass & Bone: Dev
    piece Paper Cities: Esme
    piece Undertow: Farah
    piece Study No. 3: Gus
    piece Kindling: Hana
    piece What the Crows Know: Ivo
    piece Salt: Jun
    piece Afterimage: Kai
    piece Two Left Feet: Lena
    piece Meridian: Mina
    piece Hush: Noel
    piece Static: Opal
    piece All Together Now: Pilar
    intermission after 8
    rule: Tidal opens the show
    rule: Two Left Feet is in slots 12 to 15
    rule: Meridian is in slots 12 to 15
    rule: Hush is in slots 12 to 15
    rule: Static is in slots 12 to 15
    rule: All Together Now closes the show
    """
  expected = """
    16 pieces, 16 dancers and an intermission after slot 8.
    In only one piece (check the spelling): Ana, Ben, Chloe, Dev, Esme, Farah, Gus, Hana, Ivo, Jun, Kai,
    Lena, Mina, Noel, Opal, Pilar

    ORDERS
    20,922,789,888,000  in all
    20,922,789,888,000  with time for every costume change
            87,091,200  and with 6 rules

    SHARE OF ORDERS WITH EACH PIECE IN EACH SLOT
    Piece                Slot 1  Slot 2  Slot 3  Slot 4  Slot 5  Slot 6  Slot 7  Slot 8
    Tidal                  100%       -       -       -       -       -       -       -
    Ember                     -     10%     10%     10%     10%     10%     10%     10%
    Small Hours               -     10%     10%     10%     10%     10%     10%     10%
    Brass & Bone              -     10%     10%     10%     10%     10%     10%     10%
    Paper Cities              -     10%     10%     10%     10%     10%     10%     10%
    Undertow                  -     10%     10%     10%     10%     10%     10%     10%
    Study No. 3               -     10%     10%     10%     10%     10%     10%     10%
    Kindling                  -     10%     10%     10%     10%     10%     10%     10%
    What the Crows Know       -     10%     10%     10%     10%     10%     10%     10%
    Salt                      -     10%     10%     10%     10%     10%     10%     10%
    Afterimage                -     10%     10%     10%     10%     10%     10%     10%
    Two Left Feet             -       -       -       -       -       -       -       -
    Meridian                  -       -       -       -       -       -       -       -
    Hush                      -       -       -       -       -       -       -       -
    Static                    -       -       -       -       -       -       -       -
    All Together Now          -       -       -       -       -       -       -       -
    Total                  100%    100%    100%    100%    100%    100%    100%    100%

    Piece                Slot 9  Slot 10  Slot 11  Slot 12  Slot 13  Slot 14  Slot 15  Slot 16  Total
    Tidal                     -        -        -        -        -        -        -        -   100%
    Ember                   10%      10%      10%        -        -        -        -        -   100%
    Small Hours             10%      10%      10%        -        -        -        -        -   100%
    Brass & Bone            10%      10%      10%        -        -        -        -        -   100%
    Paper Cities            10%      10%      10%        -        -        -        -        -   100%
    Undertow                10%      10%      10%        -        -        -        -        -   100%
    Study No. 3             10%      10%      10%        -        -        -        -        -   100%
    Kindling                10%      10%      10%        -        -        -        -        -   100%
    What the Crows Know     10%      10%      10%        -        -        -        -        -   100%
    Salt                    10%      10%      10%        -        -        -        -        -   100%
    Afterimage              10%      10%      10%        -        -        -        -        -   100%
    Two Left Feet             -        -        -      25%      25%      25%      25%        -   100%
    Meridian                  -        -        -      25%      25%      25%      25%        -   100%
    Hush                      -        -        -      25%      25%      25%      25%        -   100%
    Static                    -        -        -      25%      25%      25%      25%        -   100%
    All Together Now          -        -        -        -        -        -        -     100%   100%
    Total                  100%     100%     100%     100%     100%     100%     100%     100%

    """
  check_report(input, expected, options: "--percent --samples 0")
}
