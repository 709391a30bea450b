import server/scenarios
import ./command { check_report }

test "a concert with no order has no grid, and blames no request" with scenarios {
  expected = """
    2 pieces, 1 dancer and no intermission.

    ORDERS
    2  in all
    0  with time for every costume change

    No order works, even without requests. Change a cast, a rule or the intermission.
    Recasting would have to clear 1 clash:
      A and B: Ana
    With the intermission after slot 1: 2 orders

    """
  check_report("piece A: Ana\npiece B: Ana\nrequest Maya: A opens the show", expected, options: "")
}
