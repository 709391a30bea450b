# Notes

## Rules that must always hold
1. Every offered order has each piece once, keeps every rule and every granted request, and puts no
   dancer in consecutive pieces unless the intermission separates them.
2. Every count is exact, including those in a cost: no order that works is left out, and none is
   counted twice.
3. A request is granted whenever it leaves an order together with the earlier granted ones, and is
   declared impossible only when it leaves zero orders.
4. A request that's not granted is said to conflict only with granted requests that block it
   together, and with none that needn't be named.
5. Every row and column of the grid sums to the total count. With `--percent`, the printed cells of
   each sum to 100%, each is less than one point from the exact share, and a cell is `-` exactly
   when its count is zero.
6. `--percent` changes only the grid and its heading. A roster that's accepted changes no count,
   verdict, grid or sample.
7. Advice works. Taking each listed dancer out of either piece on her line leaves an order that
   keeps the conditions. Any other change that's offered leaves exactly the count shown.
8. No lineup that keeps the conditions has fewer clashes than are listed, and "Recasting can't
   help" is said only when no lineup keeps them.
9. No line of the producer's file is ignored or guessed at. One that isn't understood is an error.
10. With a roster, there's a report only if every name in every cast is on it.
11. Two spellings that differ only in the marks or spaces between a name's words are one dancer,
    whenever both are accepted.
12. Every piece with no cast is named in the summary, and no other is.

## Other rules
### Lines
- A line with a control character other than a tab is an error. Only the first error is reported.
- A show has one intermission or none. Without one, a sentence about a half is an error.
- A piece can't be placed relative to itself.
- A request's choreographer is only a label, so anyone may ask about any piece. But it's an error if
  the label and the start of the sentence spell a title, as in "request Reprise: Tidal opens…".
- Each `roster:` line needs a name.
- The error for a dancer who's twice on the roster, or in one cast, gives the line and spelling of
  the second. The error for names that aren't on the roster gives the first in the file, as it's
  typed, with its piece's line.

### Titles
- Two pieces can't have the same title. Titles match with or without their double quotes.
- A title with a comma needs no quotes.
- A pair of quotes inside a title may have one straight and one curly, and may hold another pair.
- `piece “Study: Water": Ana, “understudy”: Cleo` is refused as a cast with a colon, and so is a
  real title of that shape, such as `“12" Single: The "Remix”`. The owner chose that, since losing a
  dancer is worse than retyping a title.

### Names
- A dancer's name has only letters, accents, digits, spaces, and these marks: a hyphen, an
  apostrophe, a period, an underscore, a middle dot and double quotes. It can't have the word "and",
  or a mark that stands alone, other than a double quote. Anything else would probably hide a
  dancer.
- Marks around a name don't count, and a mark inside it ends a word. So `Mary-Kate` is `Mary Kate`
  and `Ana"Bo"Lee` is `Ana Bo Lee`, but `Dan A.` isn't `Dana`.
- A name, as the commas cut it, can't have an odd number of double quotes, straight or curly. So
  `"Ana, Ben"` is an error, while `"Ana", "Ben"` is read. Single quotes aren't counted, since an
  apostrophe may start or end a real name.
- Jr, Jnr, Sr, Snr, II, III or IV alone is an error, since it's probably the end of "Ben Lee, Jr."
  A dancer who goes by those initials is written "J.R."

### Spelling
- Names and titles match across invisible characters, and names across full-width letters too.
  Accents on letters count, but the dot on an i doesn't.
- These are all one apostrophe: `'`, `‘`, `’`, `‛` (U+201B), the backtick, `´` (U+00B4), `′`
  (U+2032), `＇` (U+FF07), and the letters U+02B9, U+02BB to U+02BF, U+02C8, U+A78B and U+A78C. So
  are the Greek U+0374, U+1FEF and U+1FFD, which Unicode takes for three of those.

### The report
- The first line counts only the dancers who are in a piece.
- Lists of dancers are sorted. A dancer is spelled as the casts first have her, or as the roster
  does if she's in no piece.
- The lines for pieces with no cast end the summary, in the file's order, and aren't wrapped. Each
  has the title as the grid prints it.
- If the casts and rules leave no order, the report says so, gives advice and stops. It judges no
  request.
- When several sets of requests block one, or several sets of rules are to blame, the report
  prefers those that are earlier in the file.
- A grid that's wider than 100 columns is split at the intermission, and then in halves.
- Every order that works is equally likely as a sample, and the same file and seed give the same
  samples.

### Advice
- A pair of pieces names first the one that's earlier in the file, and pairs are sorted that way.
  The lineup that they come from is never printed.
- A rule is worded as it's typed, with single spaces, and rules are listed in the file's order. A
  rule that's typed twice is two rules, so removing one of them doesn't help.
- Advice never takes the intermission away.
- Every line of advice wraps at 100 columns, and goes on at the same indent.
