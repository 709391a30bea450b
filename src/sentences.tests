import ./concert { Piece }

fn titled(titles: [Str], intermission: Int? = 2) -> Concert {
  pieces = titles.map(title => Piece { title, cast: Set() })
  Concert { pieces, intermission, rules: [] }
}

fn read_five(sentence: Str) -> Condition {
  read_condition(titled(["Ash", "Birch", "Cedar", "Elm", "Fir"]), sentence)
}

test "a piece can open or close the show or a half, or be kept from it" {
  for section in Section.all {
    words = section.name.replace("_", " ")
    opening = Condition { piece: 1, place: :opens(section) }
    expect read_five("Birch opens the {words}") == opening
    expect read_five("Birch does not open the {words}") == Condition { ..opening, is_wanted: false }

    closing = Condition { piece: 1, place: :closes(section) }
    expect read_five("Birch closes the {words}") == closing
    expect read_five("Birch does not close the {words}")
      == Condition { ..closing, is_wanted: false }
  }
}

test "each place can be asked for or ruled out" {
  places: List<(Str, Place)> = [
    ("in the first half", :within(:first_half)),
    ("in the second half", :within(:second_half)),
    ("in slot 5", :slots(4, 4)),
    ("in slots 1 to 3", :slots(0, 2)),
    ("before Elm", :relative(:before, 3)),
    ("after Elm", :relative(:after, 3)),
    ("right before Elm", :relative(:right_before, 3)),
    ("right after Elm", :relative(:right_after, 3)),
    ("next to Elm", :relative(:next_to, 3)),
  ]

  for (words, place) in places {
    expect read_five("Cedar is {words}") == Condition { piece: 2, place }
    expect read_five("Cedar is not {words}") == Condition { piece: 2, place, is_wanted: false }
  }
}

test "a sentence about a half follows the intermission, while slot numbers stay" {
  (words, after_two, after_three) = each<(Str, List<Int>, List<Int>)>(
    ("opens the show", [0], [0]),
    ("closes the show", [4], [4]),
    ("opens the first half", [0], [0]),
    ("closes the first half", [1], [2]),
    ("opens the second half", [2], [3]),
    ("closes the second half", [4], [4]),
    ("is in the first half", [0, 1], [0, 1, 2]),
    ("is in the second half", [2, 3, 4], [3, 4]),
    ("is in slots 1 to 2", [0, 1], [0, 1]),
    ("is in slot 3", [2], [2]),
  )

  show = titled(["Ash", "Birch", "Cedar", "Elm", "Fir"]).with_rules([read_five("Ash {words}")])
  moved = Concert { ..show, intermission: 3 }
  expect [0, 1, 2, 3, 4].filter(slot => show.may_take(0, slot)) == after_two
  expect [0, 1, 2, 3, 4].filter(slot => moved.may_take(0, slot)) == after_three
}

test "case and spacing don't matter" {
  expect read_five("  ASH Is  Before\tfir ") == read_five("Ash is before Fir")
}

test "a title may start with another, or hold a wording" {
  show = titled(["Love", "Love Is Not Enough", "Before Dawn"])
  expect read_condition(show, "Love is not enough is before Before Dawn")
    == Condition { piece: 1, place: :relative(:before, 2) }
  expect read_condition(show, "Love is not enough is before Dusk") fails :unknown_piece("dusk")

  twins = titled(["A", "A is before B", "B is after C", "C"])
  expect read_condition(twins, "A is before B is after C") fails :ambiguous
}

test "a sentence that isn't understood is refused" {
  expect read_five(each("", "Ash", "Oak opens the show", "Ashes opens the show")) fails :no_title
  expect read_five("Ash goes first") fails :unknown_wording("goes first")
  expect read_five("Ash opens the show twice") fails :unknown_wording("the show twice")
  expect read_five("Ash is near Elm") fails :unknown_wording("near elm")
  expect read_five("Ash is before Oak") fails :unknown_piece("oak")
  expect read_five("Ash is next to Ash") fails :same_piece
  expect read_five("Ash is in slots 3 to 2") fails :backward_slots
}

test "a slot or a half has to exist" {
  slot = each("0", "6", "-1", "two", "99999999999999999999")
  expect read_five("Ash is in slot {slot}") fails :no_such_slot(5)
  expect read_five("Ash is in slots 1 to {slot}") fails :no_such_slot(5)

  unbroken = titled(["Ash", "Birch"], intermission: none)
  half = each("first", "second")
  expect read_condition(unbroken, "Ash opens the {half} half") fails :no_intermission
}
