# running-orders

Counts the running orders of a dance concert, of up to sixteen pieces, in which nobody dances twice
in a row without a break. It prints what each choreographer's request costs, a grid of how many
orders put each piece in each slot, and sample programs.

    stet build                                        # writes tmp/main
    tmp/main examples/small.txt
    tmp/main examples/spring.txt --samples 5 --seed 2

With no file, it reads standard input. `--samples` sets the number of sample programs (3), and
another `--seed` draws other ones. The sixteen pieces of spring.txt take about half a second, and
each further request adds about a twentieth.

## The concert's file
This is examples/small.txt. Lines may come in any order, and one that starts with `#` is a comment.

    piece Tidal: Ana, Ben
    piece Ember: Ana, Chloe
    piece Salt: Ben, Dev
    piece Hush: Chloe, Dev
    piece Static: Esme
    intermission after 3
    rule: Hush is not next to Static
    request Maya: Tidal opens the second half
    request Jonah: Ember closes the show

A cast is only names, with commas between them, so put a note on a comment line of its own. A title
that has a colon goes in double quotes, as in `piece "Study 2: Water": Ana, Ben`.

A **rule** always holds. **Requests** are granted from the top, each as long as it leaves an order.
Either is a piece's title, followed by one of these:

| Verb | And then |
|-|-|
| `opens`, `closes`, `does not open`, `does not close` | `the show`, `the first half`, `the second half` |
| `is`, `is not` | `in the first half`, `in the second half`, `in slot 3`, `in slots 3 to 5` |
| `is`, `is not` | `before`, `after`, `right before`, `right after` or `next to`, and another title |

The pieces on either side of the intermission aren't next to each other. Case and spacing don't
matter, but spelling does, so the report lists the dancers who are in only one piece for you to check.

## The report
This is the middle of the report on small.txt:

    ORDERS
    120  in all
     24  with time for every costume change
     16  and with 1 rule
      6  and with 1 of 2 requests granted

    REQUESTS (the cost is the share of orders that a request removes)
    1. Maya: Tidal opens the second half
       Granted.
       Alone:            costs  62.5%, leaving 6 of 16 orders
    2. Jonah: Ember closes the show
       Not granted: it conflicts with request 1.
       Alone:            costs  87.5%, leaving 2 of 16 orders

    ORDERS WITH EACH PIECE IN EACH SLOT
    Piece   Slot 1  Slot 2  Slot 3  Slot 4  Slot 5  Total
    Tidal        0       0       0       6       0      6
    Ember        2       2       2       0       0      6
    Salt         2       2       2       0       0      6
    Hush         0       0       0       0       6      6
    Static       2       2       2       0       0      6
    Total        6       6       6       6       6

A request is **impossible** if it leaves no order even alone, and **not granted** if it only loses
to earlier ones. The grid and the samples meet every granted request.

When several are granted, each also has a cost "after the others": the share that it removes of the
orders that meet the other granted requests. Withdrawing it needn't give those orders back, since a
request that it blocked may then be granted. To see what that would leave, put a `#` before its
line and run the command again.

The exit code is 0 for a report, even one that finds no order, 2 for a mistake in the file or the
options, and 3 if the report couldn't be written.

## What's proved, and what's tested
These are proved for every concert, once its file has been read. src/meaning.stet defines an order
that works, and counts them by trying every lineup.
- No sample order puts a dancer in consecutive pieces unless the intermission separates them. Each
  has every piece once, and keeps every rule and every granted request.
- The counter gives exactly the number of orders that work, and so does each cell of the grid.
- Every row and column of the grid sums to the total count.
- A request is judged impossible when no order meets it, and only then. The granted requests
  together leave at least one order.

These are only tested, the first two against a model that lists every order of up to six pieces:
- A request that fits with the earlier granted ones is granted. A refusal names requests that
  really conflict with it, and none that needn't be named. The cost "after the others" is right.
- The samples are all different, and any order that works can be drawn.
- Reading the file, which includes matching up dancers' names.
- Wording the report: its percentages, and putting each number, verdict and title in its place.

That no count overflows is checked at run time. test/full_size.py checks the built program's grid
and samples at sixteen pieces.
