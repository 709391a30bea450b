# running-orders

This command helps the producer of a dance concert to put its pieces in order. Many students dance
in several pieces, and they need time to change costume. So the command counts the running orders,
of up to sixteen pieces, in which nobody dances twice in a row without a break.

It prints how much freedom each choreographer's request uses up, a grid of how many orders put each
piece in each slot, and sample programs. When nothing works, it says what to change. The counts of
orders that work, the verdicts on requests and the advice are proved right. Reading the file and
wording the report are only tested. [The details are below.](#whats-proved-and-whats-tested)

## Running it
You describe the concert in a text file. This one is examples/small.txt:

    piece Tidal: Ana, Ben
    piece Ember: Ana, Chloe
    piece Salt: Ben, Dev
    piece Hush: Chloe, Dev
    piece Static: Esme
    intermission after 3
    rule: Hush is not next to Static
    request Maya: Tidal opens the second half
    request Jonah: Ember closes the show

From the project's folder, build the program, which writes tmp/main, and run it on that file:

    stet build
    tmp/main examples/small.txt --samples 1

It prints this report:

    5 pieces, 5 dancers and an intermission after slot 3.
    In only one piece (check the spelling): Esme

    ORDERS
    120  in all
     24  with time for every costume change
     16  and with 1 rule
      6  and with 1 of 2 requests granted

    REQUESTS (the cost is the share of orders that a request removes)
    1. Maya: Tidal opens the second half
       Granted.
       Alone:            costs  62.5%, leaving 6 of 16 orders
    2. Jonah: Ember closes the show
       Not granted: it conflicts with request 1.
       Alone:            costs  87.5%, leaving 2 of 16 orders

    ORDERS WITH EACH PIECE IN EACH SLOT
    Piece   Slot 1  Slot 2  Slot 3  Slot 4  Slot 5  Total
    Tidal        0       0       0       6       0      6
    Ember        2       2       2       0       0      6
    Salt         2       2       2       0       0      6
    Hush         0       0       0       0       6      6
    Static       2       2       2       0       0      6
    Total        6       6       6       6       6

    SAMPLE PROGRAMS (1 of 6)
    Program 1
       1. Static
       2. Ember
       3. Salt
          -- intermission --
       4. Tidal
       5. Hush

So six orders are left once Maya's request is granted, and Jonah's can't be met together with hers.
For a concert of sixteen pieces, try `tmp/main examples/spring.txt`.

- `--samples N` sets the number of sample programs, which is otherwise 3.
- `--seed N` draws other samples for each number.
- `--percent` prints the grid in percentages.
- With no file, the command reads standard input.

The exit code is 0 for a report, even one that finds no order, 2 for a mistake in the file or the
options, and 3 if the report couldn't be written. A closed pipe, as with `| head`, ends it quietly
by SIGPIPE, which a shell shows as 141.

The sixteen pieces of spring.txt take under a second, and each further request adds about a
twentieth of a second. One that many others block together can add half a second, to find out which
they are. Advice takes about as long each time it's given, or longer if many rules are to blame
together. With 48 of them, it takes about 8 seconds.

## The concert's file
Lines may come in any order, and one that starts with `#` is a comment. A `piece` line has a title,
a colon and a cast. `intermission after 3` puts the intermission after the third slot.

A cast is only names, with commas between them, so put a note on a comment line of its own. Every
comma starts a new dancer, so write `Ben Lee Jr.`, and not `Lee, Ben`. Quotes don't change that, and
`"Lee, Ben"` is an error. So is a name that's twice in one cast, with a roster or without.

A cast may be empty, as for a film. But **a heading that starts with the word "piece" is read as
one,** so `Piece list:` is a piece called "list". Put a `#` before a heading. The report's opening
summary names each such piece, as in `A piece with no cast: list`. Check those lines, since a piece
that isn't real would seem to give dancers time to change.

A **rule** always holds. **Requests** are granted from the top, each as long as it leaves an order.
Either is a piece's title, followed by one of these:

| Verb | And then |
|-|-|
| `opens`, `closes`, `does not open`, `does not close` | `the show`, `the first half`, `the second half` |
| `is`, `is not` | `in the first half`, `in the second half`, `in slot 3`, `in slots 3 to 5` |
| `is`, `is not` | `before`, `after`, `right before`, `right after` or `next to`, and another title |

The pieces on either side of the intermission aren't next to each other. Case and extra spaces don't
matter, nor do the marks between the words of a dancer's name. Spelling does.

### The roster
**Give the file a roster,** as examples/spring.txt does. It's optional, but without one a misspelled
dancer counts as someone new, and may get two pieces in a row.

    roster: Ana, Ben, Chloe
    roster: Dev, Esme

There may be several such lines, anywhere in the file, and their names are written as a cast's are.
Any other name in a cast is then an error, such as `line 3: "Anna" isn't on the roster`. So is a
name that's on the roster twice: tell two students of one name apart, as `Ana B.` and `Ana R.`

With a roster, the report lists those on it who are in no piece. Without one, it lists the dancers
who are in only one piece, for you to check their spelling.

## Reading the report
The table of orders starts with every way to arrange the pieces. Each later line shows how many are
left after the costume changes, the rules and the granted requests.

### Requests
A request is **impossible** if it leaves no order even alone, and **not granted** if it only loses
to earlier ones. The grid and the samples meet every granted request.

A request that's not granted is told which earlier ones conflict with it. **Others that aren't named
may block it too,** so it may still lose if one of those that are named is withdrawn.

A request's cost "alone" is the share that it removes of the orders that keep the casts and rules.
When several are granted, each also has a cost "after the others": the share that it removes of the
orders that meet the other granted requests. Withdrawing it needn't give those orders back, since a
request that it blocked may then be granted. To see what that would leave, put a `#` before its
line and run the command again.

### The grid in percentages
With `--percent`, each cell is a share of the orders, and the rest of the report is the same. This
is the grid for small.txt:

    SHARE OF ORDERS WITH EACH PIECE IN EACH SLOT
    Piece   Slot 1  Slot 2  Slot 3  Slot 4  Slot 5  Total
    Tidal        -       -       -    100%       -   100%
    Ember      33%     33%     34%       -       -   100%
    Salt       33%     34%     33%       -       -   100%
    Hush         -       -       -       -    100%   100%
    Static     34%     33%     33%       -       -   100%
    Total     100%    100%    100%    100%    100%

**Every row and column adds up to 100%.** For that, a share may be rounded up or down, and not
always to the nearer. So equal counts can be a point apart, as they are here. Each is less than one
point from the exact share, and the same file always gives the same grid.

**The larger of two close counts can be shown as the smaller share.** In slot 4 of spring.txt,
Kindling has 225,591 orders and 8%, while What the Crows Know has 220,496 and 9%. To compare two
cells that are close, use the counts.

A `-` means never, while `0%` means rarely. A `100%` is exact only if the rest of its row is `-`.

### Advice
When no order works, or a request is impossible, the report says what to change. The **conditions**
are then the rules, and that request if there is one. Other requests play no part. The advice has up
to three parts, and **each change that it gives is enough alone.** They look like this:

    Recasting would have to clear 3 clashes:
      Tidal and Salt: Ana, Ben
      Ember and Hush: Dev
    Without the rule "Hush is not next to Static": 12 orders
    With the intermission after slot 2: 8 orders

1. **Recasting.** A *lineup* is any arrangement of all the pieces, whatever their casts. A *clash*
   is one dancer in two consecutive pieces with no intermission between them. The report lists the
   clashes of a lineup that keeps the conditions with the fewest. Take every listed dancer out of
   either piece on her line, and an order works. Other lists may be just as short. **A recasting may
   leave a solo with nobody,** since it doesn't look at how small a cast is.

   If no lineup keeps the conditions, it says `Recasting can't help, because of:` and names rules
   that together leave none. It names one such set, and there may be others. A plain
   `Recasting can't help.` means that the request leaves no lineup even with no rules.
2. **Rules.** There's a line for each rule whose removal alone would leave an order.
3. **The intermission.** If another position would leave an order, this is the nearest, or the
   earlier of two. Sentences about a half follow the intermission, while slot numbers stay. A show
   that has none is offered one as near to its middle as will work.

The counts are of the orders that would work and keep the remaining conditions. A request that's
only not granted gets no advice.

**Following advice can undo a request that was granted,** and a request that becomes possible may
still lose to an earlier one. So make the change, run the command again, and read every verdict.

## Fine points of typing
### Titles with a colon
A title that has a colon goes in double quotes. It may have pairs of double quotes of its own,
straight or curly, and only the outer pair is dropped. A title with no colon keeps all its quotes.

    piece "Study 2: Water": Ana, Ben
    piece "Study on "Lamentation": Part 2": Ana

The title ends at the quote that closes its first one. A cast can't have a colon, so
`piece "Study: Water": Ana, "understudy": Cleo` is an error. There are three limits:
- The outer quotes have to be both straight or both curly.
- A straight quote is taken to open or close by the word that it touches, and one before a colon
  closes. So space them as in prose. A line that doesn't, such as
  `piece "On"Study: Water"Again": Ana`, may be refused. With curly quotes, spacing doesn't matter.
- A quote with no partner needs the other kind around it, as in `piece “12" Single: Remix”: Ana`.
  With two such quotes, the line may be refused.

### Pasted text
Text that's pasted from elsewhere may be refused for a character that's hard to see. If a line looks
right and is refused, type it again.
- A name with a non-breaking hyphen (U+2011) "doesn't look like one name".
- A left-to-right mark (U+200E) is "a control character", even in a comment.
- A byte order mark is allowed at the start of the file, but not on a later line, where joining two
  files may leave one. The error then says that the line has to start with roster, piece and so on.

## What goes unnoticed
The command can't tell whether a cast is what the producer meant. **Without a roster:**
- It takes any words between two commas for one dancer. So `Anna` for Ana, `Ana Ben`, `Ana. Ben`,
  `Ana or Ben`, `1. Ana` and `Everyone` are each someone new, and Ana may get two pieces in a row.
  The list of those in only one piece won't show a mistake that was made in two.
- `Jose´`, typed for José, is someone new, since the `´` is read as an apostrophe. So is a name with
  a nickname between U+02BA or U+02EE, as in `Ana ʺBoʺ Lee`. Those look like double quotes, but
  Unicode counts them as letters.
- The same words are always the same dancer. So two pieces that both list `TBD` are kept apart, as
  are those of two students called Ana, or of `Lee, Ana` and `Lee, Ben`, bare or in single quotes.
  A request may be called impossible for it.

**Even with a roster:**
- A dancer who's left out of a cast, or is given the name of someone else on the roster, may get two
  pieces in a row. She's only listed if that leaves her in no piece.
- The roster is taken at its word. One student who's on it as both `Ana` and `Ana Ruiz` is two
  dancers, and so is `Lee, Ana`. `TBD` or `Everyone` on it is one dancer, and so are two students of
  one name if it lists that name once.
- A name before the line's colon is part of the title, as Ana is in
  `piece Tidal Ana, understudy: Cleo`.

So read the titles in the grid, and check the number of dancers and the lines under it.

## What's proved, and what's tested
The rules below are proved for every concert, with `--percent` or without. An order *works* if it
has every piece once, keeps every rule, and puts no dancer in consecutive pieces unless the
intermission separates them.

The proofs start once the file and the options have been read, and stop where the answers are handed
over to be worded. They don't rule out a crash, except in rounding the percentages. A count that
overflowed would be caught at run time, and would stop the command.

**Orders and counts**
- With a roster, there's a report only if every dancer in every cast is on it.
- Every sample works, and keeps every granted request. There are as many samples as were asked for,
  or as there are orders if that's fewer.
- These counts are exact: with time for every costume change, with the rules too, and with the
  granted requests too.
- Each cell of the grid is exact, and every row and column sums to the last of those counts.
- With `--percent`, each percentage is less than one point from the exact share, and every row and
  column sums to 100. A count becomes `-` when it's zero, and only then.
- If any order works, a finished report has the requests, the grid and the samples.

**Requests**
- A request is impossible when no order that works meets it, and only then.
- A request is granted when it leaves an order together with the earlier granted ones, and only
  then. So nobody is turned down whose request would fit with all that were granted.
- A request that's not granted is said to conflict only with earlier, granted ones. Together they
  leave it no order, and without any one of them the rest would leave it one.
- Each request is listed once, in order, with its own verdict. The two counts in each of its costs,
  "alone" and "after the others", are exact.
- A cost is rounded to the nearest tenth of a percent, but to 0% or 100% only when that's exact.

**Advice**
- There's advice when no order works, and otherwise only on requests that are impossible.
- Taking each listed dancer out of either piece on her line leaves an order that keeps the
  conditions. No lineup that keeps them has fewer clashes than are listed.
- "Recasting can't help" is said when no lineup keeps the conditions, and only then. The rules that
  it blames leave no lineup, with the request if there is one. Without any one of them, the rest
  would leave one.
- A rule is offered for removal when removing it alone leaves an order, and only then. These rules
  are in the file's order, and their counts are exact.
- If another position for the intermission leaves an order, the nearest is offered, or the earlier
  of two. Its count is exact.

**These are only tested:**
- Reading the file and the options. That includes where a title ends, which names are the same
  dancer, that none is in a cast twice, what each rule and request means, and that no line is
  ignored.
- That a roster which has every dancer is accepted, and changes no count, verdict, grid or sample.
  Which name is reported when some aren't on it is only tested too.
- Wording the report: writing out each number, `-`, verdict and title, and putting it in its place.
  The same goes for the count "in all", and for the opening summary, with its lines for pieces that
  have no cast.
- That `--percent` changes nothing but the grid and its heading.
- That the seed doesn't affect the percentages or the advice.
- Which requests are named in a conflict, or which rules are blamed, when several sets would do.
- That each impossible request is followed by its own advice, with clashes and blamed rules in order
  and names spelled as in the casts.
- That the samples are all different, and that any order which works and keeps the granted requests
  can be drawn.

To test those together, src/model_show.tests makes up producers' files of up to six pieces, and
works out their reports by listing every order. src/made_up_shows.tests runs the command on them.
All that it prints has to match, apart from spacing, which samples are drawn and which of several
right recastings is given. The grid in percentages is checked against the one in counts.

test/full_size.py checks the built program's two grids, samples and costs "after the others" at
sixteen pieces. It also follows the advice there, and runs the command again.

For the proofs, src/meaning.stet defines an order that works, and counts them by trying every
sequence of pieces. src/requests.stet has the definitions for requests, src/recasting.stet and
src/remedies.stet for advice, and src/percentages.stet and src/grid_text.stet for `--percent`.

## Finding your way in the code
A run goes through the modules of src/ in three stages, which main.stet starts.

1. **Reading.** plan.stet reads the file's lines. It leaves titles to titles.stet, dancers' names to
   names.stet, and what a rule or a request says to sentences.stet. The first two share quotes.stet
   and spelling.stet.
2. **Counting.** concert.stet has the concert and its conditions. orders.stet counts the orders,
   requests.stet judges the requests, and remedies.stet and recasting.stet find the advice.
3. **Wording.** report.stet runs the report. Its parts are worded, from the top, by summary.stet,
   counts.stet, outcomes.stet (with costs.stet and advice.stet), grid_text.stet and programs.stet.

A module's tests are in the .tests file of the same name, so a new test goes beside the code that it
checks. The roster's are in roster.tests. command.tests and refusals.tests have the helpers that
they share, and model.tests and model_show.tests are the two slow models. NOTES.md has the rules
that must always hold, and the small ones that this page leaves out.

To check a change, run `stet prove --thorough`, and then `stet test --thorough --scripts`.
