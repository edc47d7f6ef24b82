// Cuts texts so that each keeps its telling letters, which are those that tell it from the others.
// Each text gets a plan of what it has to keep and what to add next, and then grows while it fits.
import unicode
import ./ends { End }
import ./menu
import ./pieces { Letters, Piece, Unbroken }

// Whether each button has the ends for its own texts, or none.
pub spec fn are_cut_from(screen: [List<End>], texts: [List<Text>]) -> Bool {
  screen.size == texts.size
    and every button, own in screen { own.is_empty() or ends.stand_for(own, texts[button]) }
}

// Returns the first letter or number and the last, which are always kept. Two texts with the same
// outline are rivals, since only they can be cut to read alike.
pub fn outline(text: Str, unbroken: Unbroken) -> Text {
  letters = Letters(text, unbroken)
  first = letters.piece(0, letters.round_up(1))
  last = letters.piece(letters.round_down(letters.count() - 1), letters.count())
  menu.capitals(text[..first.end] + text[last.start..])
}

// Shortens each button's texts so that they keep the letters that tell them from their rivals, and
// then as many more as fit, up to `most`. A button that has no room for those letters gets no ends.
// What's `required` is never split. What's only `preferred` is made whole first, if there's room.
pub fn tell_apart(
  texts: [List<Text>],
  required: Unbroken,
  preferred: Unbroken,
  most: Size,
  fits: fn(Size, [End]) -> Bool,
) -> List<List<End>> {
  claim are_cut_from(result, texts)

  // Rivals go by what's required, since 40 and 140 can read alike once they're split.
  spellings = texts.map(own => own.map(text => Spelling(text, required)))
  all = spellings.flat_map(own => own)
  plans = spellings.map(own => own.map(spelling => Plan(spelling, all, required, preferred)))
  follow_plans(plans, most, fits)
}

// Returns the plans that `tell_apart` would follow, for texts that each have a room to themselves.
pub fn plan_each(texts: [Text], required: Unbroken, preferred: Unbroken) -> List<Plan> {
  claim are_plans_for(result, texts)

  all = texts.map(text => Spelling(text, required))
  all.map(spelling => Plan(spelling, all, required, preferred))
}

pub spec fn are_plans_for(plans: [Plan], texts: [Text]) -> Bool {
  plans.size == texts.size and every i, plan in plans { plan.text == texts[i] }
}

// Cuts texts that each have a room to themselves. One gets none if what it has to keep doesn't fit.
pub fn follow_each(take plans: List<Plan>, most: Size, fits: fn(End) -> Bool) -> List<End?> {
  claim result.size == (old plans).size and every i, cut in result {
    if cut is some(end) { end.text == (old plans)[i].text }
  }

  var rooms = List<List<Plan>>()
  for plan in take plans { rooms.push([plan]) }
  follow_plans(rooms, most, (_, own) => fits(own[0])).map(own => own.first())
}

// The plans in each list share one room, and get no ends unless all that they have to keep fits it.
fn follow_plans(plans: [List<Plan>], most: Size, fits: fn(Size, [End]) -> Bool) -> List<List<End>> {
  claim are_cut_by(result, plans)

  var screen = plans.map(own => own.map(plan => plan.cut(0)))
  for button, edit own in screen {
    // No cut tells BOLT with its mark from a name that's spelled BOLT■.
    is_repeated =
      own.any(end => plans.sum(others => others.count(other => other.text == end.text)) > 1)
    if is_repeated or not fits(button, own) { own.clear() }
  }

  // The ends take turns to grow, so that two on one line share its room. In a name that repeats
  // itself, a longer end could happen to read like another.
  for steps in 1..=most {
    // An end is only ever replaced by another cut of the same text.
    invariant are_cut_by(screen, plans)

    for button, own in plans {
      for side, plan in own {
        if screen[button].is_empty() or steps > plan.extras.size { continue }
        longer = List.filled_by(own.size, i => {
          if i == side { plan.cut(steps) } else { screen[button][i] }
        })

        if fits(button, longer) and ends.would_be_clear(longer, screen, button) {
          screen[button] = longer
        }
      }
    }
  }

  screen
}

spec fn are_cut_by(screen: [List<End>], plans: [List<Plan>]) -> Bool {
  screen.size == plans.size and every button, own in screen {
    own.is_empty()
      or (own.size == plans[button].size
        and every side, end in own { end.text == plans[button][side].text })
  }
}

data Spelling { text: Text, outline: Text, letters: List<Text>, capitals: List<Text> }

fn Spelling.new(text: Str, unbroken: Unbroken) -> Spelling {
  letters = unicode.graphemes(text).map(letter => Text(letter))
  capitals = letters.map(letter => menu.capitals(letter))
  Spelling { text, outline: outline(text, unbroken), letters, capitals }
}

// Returns the positions that tell this text from another. Any two texts keep the same positions
// until they part, and both keep that one, so they can't be cut to the same thing.
fn Spelling.telling_places(self, other: Spelling, all: [Spelling]) -> List<Int> {
  shared = shared_count(@capitals, other.capitals)
  var places: List<Int> = [shared]
  if shared == other.letters.size { places.push(shared - 1) }

  // The other text may differ from a third only in a capital or an accent.
  for third in all {
    if third.text == other.text or third.capitals != other.capitals { continue }
    place = shared_count(other.letters, third.letters)
    if place < shared { places.push(place) }
  }

  places.filter(place => 0 <= place < @letters.size)
}

fn shared_count(a: [Text], b: [Text]) -> Size {
  var count = 0
  while count < min(a.size, b.size) and a[count] == b[count] { count += 1 }
  count
}

// A letter is kept with the one before it in its word, as in A2, and a space with a letter on each
// side, since it can't be seen beside an ellipsis.
fn Spelling.with_context(self, place: Int) -> List<Int> {
  var kept: List<Int> = [place], last = place
  if place > 0 and @letters[place - 1] != " " { kept.push(place - 1) }
  while @letters[last] == " " and last + 1 < @letters.size {
    last += 1
    kept.push(last)
  }

  kept
}

// The positions of the letters that an end has to keep, and of the rest, most useful first. Among
// the rest, a number is only listed by its first letter.
pub type Plan {
  pub readonly text: Text,
  letters: Letters,
  needed: List<Int>,
  extras: List<List<Int>>,
}

fn Plan.new(own: Spelling, all: [Spelling], required: Unbroken, preferred: Unbroken) -> Plan {
  require required is :letters or required == preferred

  claim result.text == own.text

  // A text is its own rival, and that keeps its last letter.
  var places: List<Int> = [0]
  rivals = all.filter(other => other.outline == own.outline)
  for rival in rivals { places.append(own.telling_places(rival, rivals)) }
  telling = places.flat_map(place => own.with_context(place))

  letters = Letters(own.text, preferred)
  var extras = List<List<Int>>(), planned = Set.of(telling.map(at => letters.round_down(at)))
  needed = if required == preferred { with_numbers(letters, planned.keys()) } else { telling }

  // The numbers that were split are made whole first, from the shortest.
  if required != preferred {
    numbers = planned.keys().filter(at => letters.splits_number(at + 1))
    for at in numbers.sorted_by(start => letters.round_up(start + 1) - start) { extras.push([at]) }
  }

  // Next come the letters that tell it from the screen's other ends, and then the rest one by one.
  for place in all.flat_map(other => own.telling_places(other, all)).sorted() {
    kept = own.with_context(place).map(at => letters.round_down(at))
    if not kept.all(at => planned.has(at)) { extras.push(kept) }
    planned.extend(kept)
    places.push_unique(place)
  }

  for at in by_use(own.letters, places.map(place => letters.round_down(place))) {
    if not planned.has(at) and not letters.splits_number(at) { extras.push([at]) }
  }

  Plan { text: own.text, letters, needed, extras }
}

// Keeps the letters or numbers that begin at those places, and never splits a number.
pub fn Plan.keeping(text: Str, letters: Letters, places: [Int]) -> Plan {
  claim result.text == text

  rest = by_use(unicode.graphemes(text).map(letter => Text(letter)), places)
  extras: List<List<Int>> =
    rest.filter(at => not places.has(at) and not letters.splits_number(at)).map(at => [at])
  Plan { text, letters, needed: with_numbers(letters, places), extras }
}

// Returns the positions, and all of each number that they're in.
fn with_numbers(letters: Letters, places: [Int]) -> List<Int> {
  var kept = List<Int>()
  for place in places {
    for at in letters.round_down(place)..letters.round_up(place + 1) { kept.push(at) }
  }

  kept
}

// Returns every position. The words that have the telling places come first, growing outward from
// those, and then the rest, growing inward from both ends of the text.
fn by_use(letters: [Text], places: [Int]) -> List<Int> {
  var word_of = List<Int>(), word = 0
  for letter in letters {
    if letter == " " { word += 1 }
    word_of.push(word)
  }

  ranks = List.filled_by(letters.size, at => {
    nearest = places.filter(place => word_of[place] == word_of[at]).map(place => (at - place).abs())
    if nearest.min() is some(distance) {
      (0, distance, -at)
    } else {
      (1, min(at, letters.size - 1 - at), -at)
    }
  })

  List.filled_by(letters.size, at => at).sorted_by(at => ranks[at])
}

fn Plan.cut(self, steps: Size) -> End {
  claim result.text == @text

  var kept = @needed + with_numbers(@letters, @extras[..steps].flat_map(extra => extra))
  kept.sort()
  kept.dedup()

  var runs = List<Piece>(), first = 0, next = 0
  for at in kept {
    invariant pieces.are_in_order(runs) and every run in runs { @letters.is_before(run, first) }

    // An ellipsis in place of a single letter would save nothing.
    if at > next + 1 {
      runs.push(@letters.piece(first, next))
      first = at
    }

    next = at + 1
  }

  runs.push(@letters.piece(first, next))
  trimmed = runs.map(run => run.trim_start(@text).trim_end(@text))
  prove pieces.are_in_order(trimmed)
  End(@text, trimmed.filter(run => run.start < run.end))
}
