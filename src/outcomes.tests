import server/scenarios
import ./command { check_report }

test "each request has a verdict and a cost, and the grid meets those granted" with scenarios {
  input = """
    piece Ash: Ana
    piece Birch: Ana
    piece Cedar: Ben
    piece Elm: Ben
    intermission after 2
    request Maya: Ash opens the second half
    request Noor: Birch is right before Ash
    request Omar: Cedar opens the second half
    request Pia: Elm is before Cedar
    request Quinn: Cedar is in the first half
    """
  expected = """
    4 pieces, 2 dancers and an intermission after slot 2.

    ORDERS
    24  in all
    16  with time for every costume change
     2  and with 2 of 5 requests granted

    REQUESTS (the cost is the share of orders that a request removes)
    1. Maya: Ash opens the second half
       Granted.
       Alone:            costs  75.0%, leaving 4 of 16 orders
       After the others: costs  75.0%, leaving 2 of 8 orders
    2. Noor: Birch is right before Ash
       Impossible: no order meets it, whatever happens to the other requests.
       Alone:            costs   100%, leaving 0 of 16 orders
       Recasting would have to clear 2 clashes:
         Ash and Birch: Ana
         Cedar and Elm: Ben
    3. Omar: Cedar opens the second half
       Not granted: it conflicts with request 1.
       Alone:            costs  75.0%, leaving 4 of 16 orders
    4. Pia: Elm is before Cedar
       Granted.
       Alone:            costs  50.0%, leaving 8 of 16 orders
       After the others: costs  50.0%, leaving 2 of 4 orders
    5. Quinn: Cedar is in the first half
       Not granted: it conflicts with request 4.
       Alone:            costs  50.0%, leaving 8 of 16 orders

    ORDERS WITH EACH PIECE IN EACH SLOT
    Piece  Slot 1  Slot 2  Slot 3  Slot 4  Total
    Ash         0       0       2       0      2
    Birch       1       1       0       0      2
    Cedar       0       0       0       2      2
    Elm         1       1       0       0      2
    Total       2       2       2       2

    """
  check_report(input, expected)
}

test "requests may block another together, and one may cost nothing" with scenarios {
  input = """
    piece Tidal: Ana, Ben
    piece Ember: Ana, Chloe
    piece Salt: Ben
    piece Hush: Chloe
    piece Static: Dev
    intermission after 2
    request Maya: Tidal is before Ember
    request Jonah: Static does not open the show
    request Priya: Ember is before Salt
    request Theo: Salt is before Tidal
    request Sam: Tidal is not next to Ember
    """
  expected = """
    5 pieces, 4 dancers and an intermission after slot 2.
    In only one piece (check the spelling): Dev

    ORDERS
    120  in all
     36  with time for every costume change
      7  and with 4 of 5 requests granted

    REQUESTS (the cost is the share of orders that a request removes)
    1. Maya: Tidal is before Ember
       Granted.
       Alone:            costs  50.0%, leaving 18 of 36 orders
       After the others: costs  53.3%, leaving 7 of 15 orders
    2. Jonah: Static does not open the show
       Granted.
       Alone:            costs  11.1%, leaving 32 of 36 orders
       After the others: costs  12.5%, leaving 7 of 8 orders
    3. Priya: Ember is before Salt
       Granted.
       Alone:            costs  50.0%, leaving 18 of 36 orders
       After the others: costs  56.2%, leaving 7 of 16 orders
    4. Theo: Salt is before Tidal
       Not granted: it conflicts with requests 1, 3 taken together.
       Alone:            costs  50.0%, leaving 18 of 36 orders
    5. Sam: Tidal is not next to Ember
       Granted.
       Alone:            costs     0%, leaving 36 of 36 orders
       After the others: costs     0%, leaving 7 of 7 orders

    ORDERS WITH EACH PIECE IN EACH SLOT
    Piece   Slot 1  Slot 2  Slot 3  Slot 4  Slot 5  Total
    Tidal        4       3       0       0       0      7
    Ember        0       0       5       2       0      7
    Salt         0       0       0       3       4      7
    Hush         3       3       0       0       1      7
    Static       0       1       2       2       2      7
    Total        7       7       7       7       7

    SAMPLE PROGRAMS (2 of 7)
    Program 1
       1. Hush
       2. Tidal
          -- intermission --
       3. Ember
       4. Salt
       5. Static

    Program 2
       1. Tidal
       2. Hush
          -- intermission --
       3. Ember
       4. Static
       5. Salt

    """
  check_report(input, expected, options: "--samples 2 --seed 7")
}

test "a cost that's nearly nothing, or nearly all, isn't rounded to that" with scenarios {
  input = """
    piece Tidal: Ana
    piece Ember: Ben
    piece Salt: Chloe
    piece Hush: Dev
    piece Static: Esme
    piece Undertow: Farah
    piece Kindling: Gus
    piece Meridian: Hana
    piece Afterimage: Ivo
    piece Paper Cities: Jun
    piece Small Hours: Kai
    piece Two Left Feet: Lena
    piece Brass & Bone: Mina
    piece Finale: Noel
    rule: Ember is after Tidal
    rule: Salt is after Tidal
    rule: Hush is after Tidal
    rule: Static is after Tidal
    rule: Undertow is after Tidal
    rule: Kindling is after Tidal
    request Maya: Tidal is not in slot 8
    request Jonah: Tidal is in slot 8
    """
  expected = """
    14 pieces, 14 dancers and no intermission.
    In only one piece (check the spelling): Ana, Ben, Chloe, Dev, Esme, Farah, Gus, Hana, Ivo, Jun, Kai,
    Lena, Mina, Noel

    ORDERS
    87,178,291,200  in all
    87,178,291,200  with time for every costume change
    12,454,041,600  and with 6 rules
    12,450,412,800  and with 1 of 2 requests granted

    REQUESTS (the cost is the share of orders that a request removes)
    1. Maya: Tidal is not in slot 8
       Granted.
       Alone:            costs  <0.1%, leaving 12,450,412,800 of 12,454,041,600 orders
    2. Jonah: Tidal is in slot 8
       Not granted: it conflicts with request 1.
       Alone:            costs >99.9%, leaving 3,628,800 of 12,454,041,600 orders

    ORDERS WITH EACH PIECE IN EACH SLOT
    Piece                  Slot 1          Slot 2          Slot 3
    Tidal           6,227,020,800   3,353,011,200   1,676,505,600
    Ember                       0     479,001,600     758,419,200
    Salt                        0     479,001,600     758,419,200
    Hush                        0     479,001,600     758,419,200
    Static                      0     479,001,600     758,419,200
    Undertow                    0     479,001,600     758,419,200
    Kindling                    0     479,001,600     758,419,200
    Meridian          889,056,000     889,056,000     889,056,000
    Afterimage        889,056,000     889,056,000     889,056,000
    Paper Cities      889,056,000     889,056,000     889,056,000
    Small Hours       889,056,000     889,056,000     889,056,000
    Two Left Feet     889,056,000     889,056,000     889,056,000
    Brass & Bone      889,056,000     889,056,000     889,056,000
    Finale            889,056,000     889,056,000     889,056,000
    Total          12,450,412,800  12,450,412,800  12,450,412,800

    Piece                  Slot 4          Slot 5          Slot 6          Slot 7
    Tidal             762,048,000     304,819,200     101,606,400      25,401,600
    Ember             910,828,800     987,033,600   1,020,902,400   1,033,603,200
    Salt              910,828,800     987,033,600   1,020,902,400   1,033,603,200
    Hush              910,828,800     987,033,600   1,020,902,400   1,033,603,200
    Static            910,828,800     987,033,600   1,020,902,400   1,033,603,200
    Undertow          910,828,800     987,033,600   1,020,902,400   1,033,603,200
    Kindling          910,828,800     987,033,600   1,020,902,400   1,033,603,200
    Meridian          889,056,000     889,056,000     889,056,000     889,056,000
    Afterimage        889,056,000     889,056,000     889,056,000     889,056,000
    Paper Cities      889,056,000     889,056,000     889,056,000     889,056,000
    Small Hours       889,056,000     889,056,000     889,056,000     889,056,000
    Two Left Feet     889,056,000     889,056,000     889,056,000     889,056,000
    Brass & Bone      889,056,000     889,056,000     889,056,000     889,056,000
    Finale            889,056,000     889,056,000     889,056,000     889,056,000
    Total          12,450,412,800  12,450,412,800  12,450,412,800  12,450,412,800

    Piece                  Slot 8          Slot 9         Slot 10         Slot 11
    Tidal                       0               0               0               0
    Ember           1,037,232,000   1,037,232,000   1,037,232,000   1,037,232,000
    Salt            1,037,232,000   1,037,232,000   1,037,232,000   1,037,232,000
    Hush            1,037,232,000   1,037,232,000   1,037,232,000   1,037,232,000
    Static          1,037,232,000   1,037,232,000   1,037,232,000   1,037,232,000
    Undertow        1,037,232,000   1,037,232,000   1,037,232,000   1,037,232,000
    Kindling        1,037,232,000   1,037,232,000   1,037,232,000   1,037,232,000
    Meridian          889,574,400     889,574,400     889,574,400     889,574,400
    Afterimage        889,574,400     889,574,400     889,574,400     889,574,400
    Paper Cities      889,574,400     889,574,400     889,574,400     889,574,400
    Small Hours       889,574,400     889,574,400     889,574,400     889,574,400
    Two Left Feet     889,574,400     889,574,400     889,574,400     889,574,400
    Brass & Bone      889,574,400     889,574,400     889,574,400     889,574,400
    Finale            889,574,400     889,574,400     889,574,400     889,574,400
    Total          12,450,412,800  12,450,412,800  12,450,412,800  12,450,412,800

    Piece                 Slot 12         Slot 13         Slot 14           Total
    Tidal                       0               0               0  12,450,412,800
    Ember           1,037,232,000   1,037,232,000   1,037,232,000  12,450,412,800
    Salt            1,037,232,000   1,037,232,000   1,037,232,000  12,450,412,800
    Hush            1,037,232,000   1,037,232,000   1,037,232,000  12,450,412,800
    Static          1,037,232,000   1,037,232,000   1,037,232,000  12,450,412,800
    Undertow        1,037,232,000   1,037,232,000   1,037,232,000  12,450,412,800
    Kindling        1,037,232,000   1,037,232,000   1,037,232,000  12,450,412,800
    Meridian          889,574,400     889,574,400     889,574,400  12,450,412,800
    Afterimage        889,574,400     889,574,400     889,574,400  12,450,412,800
    Paper Cities      889,574,400     889,574,400     889,574,400  12,450,412,800
    Small Hours       889,574,400     889,574,400     889,574,400  12,450,412,800
    Two Left Feet     889,574,400     889,574,400     889,574,400  12,450,412,800
    Brass & Bone      889,574,400     889,574,400     889,574,400  12,450,412,800
    Finale            889,574,400     889,574,400     889,574,400  12,450,412,800
    Total          12,450,412,800  12,450,412,800  12,450,412,800

    """
  check_report(input, expected)
}
