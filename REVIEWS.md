# Reviews

## 2027-01-07, of 1ab702a
One small bug, in matching names. None in the counts, verdicts, grids, samples or advice.

### Bug: a space missing beside a double quote makes one dancer into two
    piece Tidal: Ana "Bo" Lee
    piece Ember: Ana "Bo"Lee

**The right answer** is 1 dancer, and no order. NOTES.md counts double quotes among a name's marks,
and says that a dancer is known by the words of her name, whichever marks are between or around
them. README.md says so too. With single quotes, `Ana 'Bo' Lee` and `Ana 'Bo'Lee`, it's right.

**The program** exits with 0, reports 2 dancers and 2 orders, and offers Ember and then Tidal, so
she dances twice in a row. `Ana“Bo” Lee` against `Ana “Bo” Lee` also makes 2 dancers. The only hint
is that both spellings are listed as in only one piece. With `roster: Ana "Bo" Lee` on top, the file
is refused, because `Ana "Bo"Lee` "isn't on the roster".

### For the owner to decide
Each was tried, and is as the documents allow, but could hurt a producer.
1. **Should a roster be required?** Without one, `Ana` in two pieces and `Anna` in two more get
   consecutive pieces, with no name listed to check. `Everyone` is one more dancer. `TBD` in two
   pieces makes a request to put them together impossible, and `Lee, Ana` and `Lee, Ben` clash.
2. **A roster still lets a dancer go unseen.** `Everyone` on it is one dancer, and `Ana` and
   `Ana Ruiz` are two. `piece Tidal Ana, understudy: Cleo` leaves Ana out of the cast. A file that's
   cut short at `piece Ember:` gives Ember no cast. Each then offers orders with no warning.
3. **A heading can become a piece.** `Piece list:` is a piece called "list" with no cast, even with
   a roster. It then separates Tidal and Ember, which share Ana, where no order really works.
4. **Should advice say which granted requests it would cost?** README.md warns that the request
   may still lose, but not that the change can undo one that's granted. Here request 2 is advised
   to move the intermission to after slot 2, which makes request 1 impossible:

       piece A:
       piece B:
       piece C:
       intermission after 1
       rule: A opens the show
       request Maya: B is next to C
       request Noel: C is in the first half
5. **`--percent` can show the larger count as the smaller share.** In slot 4 of spring.txt, Kindling
   has 225,591 orders and 8%, and What the Crows Know has 220,496 and 9%. The worst that I saw was
   9.88% as `9%` and 9.12% as `10%`, in one row. README.md only warns of equal counts.
6. **`100%` can mean "nearly always".** A piece that opens 99.5% of the orders showed `100%` and
   seven `-` in the first table of a split grid. The `0%` that tells otherwise was in the second.

### What was tried
- 6,000 random shows of up to seven pieces, with shuffled lines and titles such as `After`, `Slot 3`
  and `Next to You`, against a new model that lists every order. The counts, costs, verdicts, both
  grids, all the samples and the advice agreed. Each recasting was followed, and left an order.
- `--percent` on 365 shows of 8 to 16 pieces, against their counts. First samples over 2,400 seeds
  were evenly spread.
- About 75 pairs of names, in other scripts, cases, quotes and dashes. Odd titles, line endings,
  a byte order mark, UTF-16, and huge numbers and options.
- An empty file, a folder, a link, a file given twice, the report as input, and a full disk.
- At sixteen pieces: a million samples take 4 s, 48 requests 3 s, and 200 requests 35 s. Sixteen
  impossible requests, each with fifteen rules to blame, take 21 s. That's about as README.md says.
