# Notes

## Open questions
- **Is it right to refuse `piece “Study: Water": Ana, “understudy”: Cleo`?** Its title is closed by
  the wrong kind of quote. It could be read as one long title, but that would take Ana out of the
  cast, so it's refused as a cast with a colon. The price is that a real title of that shape, such
  as `“12" Single: The "Remix”`, is refused too.

## Rules that must always hold
1. No offered order puts a dancer in consecutive pieces, unless the intermission separates them.
2. Every offered order has each piece once, and keeps every rule and every granted request.
3. A count is exact: no order that works is left out, and none is counted twice.
4. A request is declared impossible only when it leaves zero orders.
5. Every row and column of the grid sums to the total count. With `--percent`, the cells of each,
   as they're printed, sum to 100%.
6. No line of the producer's file is ignored or guessed at. One that isn't understood is an error.
7. A request is granted whenever it leaves an order together with the earlier granted ones.
8. A refusal names only granted requests that block it together, and none that needn't be named.
9. The counts in a cost are exact.
10. With a roster, there's a report only if every name in every cast is on it.
11. A roster that's accepted changes no count, verdict, grid or sample.
12. Advice works. Taking each listed dancer out of either piece on her line leaves an order that
    keeps the conditions. Any other change that's offered leaves exactly the count shown.
13. No lineup that keeps the conditions has fewer clashes than are listed, and "Recasting can't
    help" is said only when no lineup keeps them.
14. Advice changes no count, verdict, grid or sample.
15. Each percentage in the grid is less than one point from the exact share, and a cell is `-`
    exactly when its count is zero.
16. `--percent` changes nothing in the report but the grid and its heading.
17. Two spellings that differ only in the marks or spaces between a name's words are one dancer,
    whenever both are accepted.
18. Every piece with no cast is named in the summary, and no other is. That changes no count,
    verdict, grid, sample or advice.

## Other rules
- A title with a comma needs no quotes. One with a colon does.
- The pieces on either side of the intermission aren't adjacent, for any purpose.
- When requests can't all be met, the one that's earlier in the file wins.
- A request's cost is the share of orders that it removes, alone and after the others.
- A show has one intermission or none. Without one, a sentence about a half is an error.
- If the casts and rules leave no order, the report says so, gives advice and stops. It judges no
  request.
- Advice's conditions are the rules, and the impossible request that it follows, if any. Other
  requests play no part, and one that's only not granted gets no advice.
- A pair of pieces in the advice names first the one that's earlier in the file, and the pairs are
  sorted that way. Dancers are spelled as the casts first have them, and sorted as in other lists.
- When lineups tie for the fewest clashes, any may be taken, but the seed doesn't affect which. The
  lineup itself is never printed.
- The rules that are blamed leave no lineup, with the request if there is one, and none of them can
  be left out. When several sets would do, earlier rules are preferred.
- Advice words a rule as it's typed, with single spaces, and lists rules in the file's order. A rule
  that's typed twice is two rules, so removing one of them doesn't help.
- Advice may move or add the intermission, but never takes it away.
- Every line of advice wraps at 100 columns, and goes on at the same indent.
- The roster is optional. It's all the `roster:` lines together, wherever they are, and each needs
  a name. Its names are read, refused and matched as a cast's are.
- A dancer who's on the roster twice, or in one cast twice, is an error, which gives the line and
  spelling of the second.
- Of the names in casts that aren't on the roster, the error gives the first in the file, as it's
  typed, with its piece's line.
- With a roster, the report lists those on it who are in no piece, as it spells them, in place of
  those in only one. Its first line counts only the dancers who are in a piece.
- The lines for pieces with no cast end the summary, in the file's order, and aren't wrapped. Each
  has the title as the grid prints it.
- Names and titles also match across invisible characters and the shapes of apostrophe below. Titles
  match with or without their double quotes, and names across full-width letters. Accents on letters
  count, but the dot on an i doesn't.
- These are all one apostrophe: `'`, `‘`, `’`, `‛` (U+201B), the backtick, `´` (U+00B4), `′`
  (U+2032), `＇` (U+FF07), and the letters U+02B9, U+02BB to U+02BF, U+02C8, U+A78B and U+A78C. So
  are the Greek U+0374, U+1FEF and U+1FFD, which Unicode takes for three of those. A `´` that's
  beside a letter isn't its accent, so `Jose´` is `Jose`, and not `José`.
- A dancer's name has only letters, accents, digits, spaces, and these marks: a hyphen, an
  apostrophe, a period, an underscore, a middle dot and double quotes. It can't have the word "and"
  or a mark that stands alone. Anything else would probably hide a dancer.
- A name, as the commas cut it, can't have an odd number of double quotes, straight or curly. So
  `"Smith, Ana"` and `"Ana, Ben"` are both errors, while `"Ana", "Ben"` and `Ana "Bo" Lee` are read.
- Single quotes aren't counted, since an apostrophe may start or end a real name. So without a
  roster, `'Smith, Ana'` and `'Smith, Cleo'` share a dancer called Smith.
- A dancer is known by the words of her name, whichever marks are between or around them. So
  `Mary-Kate` is `Mary Kate` and `Ana"Bo"Lee` is `Ana Bo Lee`, but `Dan A.` isn't `Dana`.
- Jr, Jnr, Sr, Snr, II, III or IV alone is an error, since it's probably the end of "Ben Lee, Jr."
  A dancer who goes by those initials is written "J.R."
- A pair of quotes inside a title may have one straight and one curly, and may hold another pair.
- Two pieces can't have the same title, and a piece can't be placed relative to itself.
- A line with a control character other than a tab is an error. Only the first error is reported.
- A request's choreographer is only a label, so anyone may ask about any piece. But it's an error if
  the label and the start of the sentence spell a title, as in "request Reprise: Tidal opens…".
- When several sets of requests block one, the report names one set, preferring earlier requests.
- A cost is rounded to a tenth of a percent, but is 0% or 100% only when that's exact.
- Every order that works is equally likely as a sample. If there are fewer than were asked for, all
  are printed. The same file and seed give the same samples.
- A grid that's wider than 100 columns is split at the intermission, and then in halves.
- A percentage in the grid is rounded up or down as rule 5 needs, and not always to the nearer. So
  equal counts may be shown a point apart, and `0%` and `100%` needn't be exact. The seed doesn't
  affect which way a cell goes.
