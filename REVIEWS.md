# Reviews

## 2027-01-07, of 1ab702a
One small bug, in matching names. None in the counts, verdicts, grids, samples or advice.

### Bug: a space missing beside a double quote makes one dancer into two
    piece Tidal: Ana "Bo" Lee
    piece Ember: Ana "Bo"Lee

**The right answer** is 1 dancer, and no order. NOTES.md counts double quotes among a name's marks,
and says that a dancer is known by the words of her name, whichever marks are between or around
them. README.md says so too. With single quotes, `Ana 'Bo' Lee` and `Ana 'Bo'Lee`, it's right.

**The program** exits with 0, reports 2 dancers and 2 orders, and offers Ember and then Tidal, so
she dances twice in a row. `Ana“Bo” Lee` against `Ana “Bo” Lee` also makes 2 dancers. The only hint
is that both spellings are listed as in only one piece. With `roster: Ana "Bo" Lee` on top, the file
is refused, because `Ana "Bo"Lee` "isn't on the roster".

### For the owner to decide
Each was tried, and is as the documents allow, but could hurt a producer.
1. **Should a roster be required?** Without one, `Ana` in two pieces and `Anna` in two more get
   consecutive pieces, with no name listed to check. `Everyone` is one more dancer. `TBD` in two
   pieces makes a request to put them together impossible, and `Lee, Ana` and `Lee, Ben` clash.
2. **A roster still lets a dancer go unseen.** `Everyone` on it is one dancer, and `Ana` and
   `Ana Ruiz` are two. `piece Tidal Ana, understudy: Cleo` leaves Ana out of the cast. A file that's
   cut short at `piece Ember:` gives Ember no cast. Each then offers orders with no warning.
3. **A heading can become a piece.** `Piece list:` is a piece called "list" with no cast, even with
   a roster. It then separates Tidal and Ember, which share Ana, where no order really works.
4. **Should advice say which granted requests it would cost?** README.md warns that the request
   may still lose, but not that the change can undo one that's granted. Here request 2 is advised
   to move the intermission to after slot 2, which makes request 1 impossible:

       piece A:
       piece B:
       piece C:
       intermission after 1
       rule: A opens the show
       request Maya: B is next to C
       request Noel: C is in the first half
5. **`--percent` can show the larger count as the smaller share.** In slot 4 of spring.txt, Kindling
   has 225,591 orders and 8%, and What the Crows Know has 220,496 and 9%. The worst that I saw was
   9.88% as `9%` and 9.12% as `10%`, in one row. README.md only warns of equal counts.
6. **`100%` can mean "nearly always".** A piece that opens 99.5% of the orders showed `100%` and
   seven `-` in the first table of a split grid. The `0%` that tells otherwise was in the second.

### What was tried
- 6,000 random shows of up to seven pieces, with shuffled lines and titles such as `After`, `Slot 3`
  and `Next to You`, against a new model that lists every order. The counts, costs, verdicts, both
  grids, all the samples and the advice agreed. Each recasting was followed, and left an order.
- `--percent` on 365 shows of 8 to 16 pieces, against their counts. First samples over 2,400 seeds
  were evenly spread.
- About 75 pairs of names, in other scripts, cases, quotes and dashes. Odd titles, line endings,
  a byte order mark, UTF-16, and huge numbers and options.
- An empty file, a folder, a link, a file given twice, the report as input, and a full disk.
- At sixteen pieces: a million samples take 4 s, 48 requests 3 s, and 200 requests 35 s. Sixteen
  impossible requests, each with fifteen rules to blame, take 21 s. That's about as README.md says.

## 2027-01-07, a second review, of 2baf607
Three small bugs: two refuse a good file, and one is slow advice. None gives a wrong report. The
code hasn't changed since the review above, so its bug and its questions still stand.

### Bug 1: a title can't have both a colon and quotes of its own
    piece "Study on "Lamentation": Part 2": Ana

**The right answer** is a report on one piece. README.md says to put a title that has a colon in
double quotes, and a title may have quotes: `piece Study on "Lamentation": Ana` is read.

**The program** exits with 2, and says `this line has a second colon: put the title in double
quotes, or take out the note`, though it's in them already. It does the same if all four are curly.
`piece "Homage: "Revelations"": Ana` gets `expected "piece TITLE: DANCER, DANCER"`. Straight quotes
around curly ones do work, but nothing tells the producer so.

### Bug 2: some shapes of apostrophe don't match
    piece Pele＇s Fire: Ana
    rule: Pele's Fire opens the show

The first has the full-width apostrophe, U+FF07, as a Japanese keyboard may type it.

**The right answer** is 1 order, with 1 rule. NOTES.md says that names and titles match across "any
shape of apostrophe".

**The program** exits with 2, and says `line 2: expected a piece's title, and then where it goes`.
With `O'Neil` on the roster, `O＇Neil` in a cast "doesn't look like one name". It's the same with
`‛`, `′`, a backtick, and the `´` that's often typed for an apostrophe on European keyboards.

### Bug 3: advice can take several times as long as README.md says
Take sixteen solos, P0 to P15, each with its own dancer, and `intermission after 8`. To say that
only P0 to P3 may open or close a half, give each of the other twelve these four rules:

    rule: P4 does not open the first half
    rule: P4 does not close the first half
    rule: P4 does not open the second half
    rule: P4 does not close the second half

Then add `request M: P0 is in slot 3`, which is impossible, with all 48 rules to blame.

**The right answer** comes in "a second or two if many rules are to blame together", by README.md.

**The program** takes 0.1 s without the request, 8 s with it, and 31 s with one such request for
each of P0 to P3. That's on four cores. It may be enough to correct README.md.

### For the owner to decide
Each was tried, and is as the documents allow. They're numbered on from the six above.

7. **Should a refusal say that other requests block it too?** Here Priya is told only that hers
   "conflicts with request 1". If Maya is talked into withdrawing, Priya then loses to Noel, whose
   request was shown as costing 0% after the others.

       piece A:
       piece B:
       piece C:
       request Maya: A opens the show
       request Noel: A is before B
       request Priya: B opens the show
8. **Should advice avoid leaving a piece with nobody?** Here the only recasting that's offered takes
   Hana out of one of her solos. Taking her out of Tidal is as small a change, and leaves 12 orders.

       piece Solo: Hana
       piece Encore: Hana
       piece Tidal: Hana, Ana
       piece Ember: Dev
9. **Should a name that's twice in one cast be an error, as it is on the roster?** With Ana on the
   roster once, `piece Tidal: Ana, Ana` passes without a word. It's a sign that there are two
   students of that name, or that someone else was meant, who may then get two pieces in a row.
10. **Pasted text is refused for reasons that can't be seen.** `Mary‑Kate` with a non-breaking
    hyphen "doesn't look like one name". A left-to-right mark is "a control character", even in a
    comment. A byte order mark on a later line, as from joining two files, gets "a line has to start
    with roster, piece…" on a line that seems to. Should these be read, or the character named?

### What was tried
- 800 random shows of 9 to 16 pieces and up to 22 requests, against a new counter written apart from
  the program. The first review's model stopped at seven pieces. The counts, costs, verdicts,
  rivals, blamed rules, rules to drop, intermissions and samples all agreed. The grids in counts
  agreed to the byte, split and aligned, with titles that were long, Japanese, Korean or like the
  report's own words. Of a list of clashes, only its total was checked against its names.
- 200,000 samples from each of two shows of sixteen pieces. All were different, and each piece took
  each slot as often as the grid says, within chance.
- The 22 given cases. Invisible characters, line separators, and shapes of hyphen and apostrophe.
- A named pipe written slowly, `/dev/stdin`, a file name that isn't UTF-8, closed input and output,
  a limit on the output's size, a report appended to its own file, one core, and repeated options.
- 5,000 rules take 1 s, and 50,000 dancers 2 s.
