// Fits a page's bins into the room that each has for ordinary letters, so that no two read the
// same or show part of a number.
import ./ends { End }
import ./menu
import ./pieces { Letters }
import ./telling { Plan }
import ./wrapping { Room, Wrapped }

pub fn fit(bins: [Text], room: Room) -> List<Wrapped> {
  // **Own bin.** Whatever is cut, each place on the page shows pieces of its own bin.
  claim result.size == bins.size and every i, own in result { own.end.text == bins[i] }

  page = shortened(bins, room).map(end => Wrapped(end, room))

  // Two bins may differ only by a space, which is lost if their lines break there.
  hides_a_space = page.any(a => page.any(b => a.lines == b.lines and a.end.shown != b.end.shown))
  if not hides_a_space { return page }

  exact = Room { ..room, splits_words: true }
  shortened(bins, exact).map(end => Wrapped(end, exact))
}

// Whether each bin has a cut of its own text, and is whole if it fits.
spec fn is_page_of(page: [End], bins: [Text], room: Room) -> Bool {
  ends.stand_for(page, bins) and every i, bin in bins {
    if room.holds(bin) { page[i].shown == bin }
  }
}

// Whether each bin is offered a cut of its own text, or none.
spec fn are_offers_for(offers: [End?], bins: [Text]) -> Bool {
  offers.size == bins.size and every i, offer in offers {
    if offer is some(cut) { cut.text == bins[i] }
  }
}

// A bin is a code and not a size, so it's cut in the same way in every shift.
fn shortened(bins: [Text], room: Room) -> List<End> {
  claim is_page_of(result, bins, room)

  // The first cuts take no notice of digits, so they need the least room.
  usual = bins.map(bin => without_middle(bin, room))
  var page = told_apart(usual, bins, room)

  // While those split a run of digits, the page is offered others, from the most helpful. The run
  // may be dropped, or completed, or left out for a shorter difference.
  if splits_a_run(page) { take_better(edit page, dropping_runs(usual), bins, room) }
  if splits_a_run(page) {
    take_better(edit page, completing_runs(bins, room), bins, room)
  }

  if splits_a_run(page) {
    take_better(edit page, by_shortest_differences(bins, room), bins, room)
  }

  page
}

// Keeps as much of the start and the end as there's room for.
fn without_middle(bin: Str, room: Room) -> End {
  claim result.text == bin

  if room.holds(bin) { return End.whole(bin) }

  counts = List.filled_by(room.most_letters(), i => i + 1)
  most = counts.partition_point(kept => room.holds(ends.shorten(bin, :letters, kept).shown))
  ends.shorten(bin, :letters, most)
}

// If two of the usual cuts read alike, each bin that's cut keeps its telling letters instead.
fn told_apart(usual: [End], bins: [Text], room: Room) -> List<End> {
  proved require is_page_of(usual, bins, room)

  claim is_page_of(result, bins, room)

  if every i, cut in usual { not reads_like_another(cut, usual, i) } { return usual }

  // With no room even for the telling letters, a bin shows what fits.
  told = follow(telling.plan_each(bins, required: :letters, preferred: :letters), bins, room)
  List.filled_by(bins.size, i => {
    if told[i] is some(cut) and not room.holds(bins[i]) { cut } else { usual[i] }
  })
}

// A bin only takes an offer that splits fewer runs, and reads like no other bin or offer.
fn take_better(edit page: List<End>, offers: [End?], bins: [Text], room: Room) {
  proved require is_page_of(page, bins, room) and are_offers_for(offers, bins)

  claim is_page_of(page, bins, room)

  for i, offer in offers {
    cut = offer else continue
    if room.holds(bins[i]) or not can_show(cut, bins, room) { continue }

    is_clear = offers.count(other => other is some(end) and cut.reads_like(end)) == 1
      and not reads_like_another(cut, page, i)
    if is_clear and count_split_runs(cut) < count_split_runs(page[i]) { page[i] = cut }
  }
}

// Whether the cut, if it were at that place on the page, would read like the bin at another.
fn reads_like_another(cut: End, page: [End], place: Size) -> Bool {
  any i, other in page { i != place and cut.reads_like(other) }
}

// A bin that's shown whole may have an ellipsis of its own, so no cut may spell one.
fn can_show(cut: End, bins: [Text], room: Room) -> Bool {
  room.holds(cut.shown) and not bins.has(cut.shown)
}

// Keeps as much of each plan as fits. A bin gets no cut if there's no room for the least of it.
fn follow(take plans: List<Plan>, bins: [Text], room: Room) -> List<End?> {
  proved require telling.are_plans_for(plans, bins)

  claim are_offers_for(result, bins)

  telling.follow_each(plans, room.most_letters(), cut => can_show(cut, bins, room))
}

fn splits_a_run(page: [End]) -> Bool { page.any(cut => count_split_runs(cut) > 0) }

// Returns how many runs of digits the cut shows only a part of.
fn count_split_runs(cut: End) -> Size {
  if cut.shown == cut.text { return 0 }

  letters = Letters(cut.text, :digit_runs)
  edges =
    cut.kept.flat_map(piece => [piece.start, piece.end]).map(byte => letters.count_before(byte))
  Set.of(edges.filter(at => letters.splits_number(at)).map(at => letters.round_down(at))).size
}

// A run may be all that tells a bin from a rival, so such a bin gets no offer here.
fn dropping_runs(usual: [End]) -> List<End?> {
  outlines = usual.map(cut => telling.outline(cut.text, :letters))
  List.filled_by(usual.size, i => {
    has_rival = outlines.count(other => other == outlines[i]) > 1
    if has_rival { none } else { without_split_runs(usual[i]) }
  })
}

// Drops each part of a run of digits, unless a piece would have nothing left.
fn without_split_runs(cut: End) -> End {
  claim result.text == cut.text

  bin = cut.text
  letters = Letters(bin, :digit_runs)
  trimmed = cut.kept.map(piece => {
    first = letters.round_up(letters.count_before(piece.start))
    end = letters.round_down(letters.count_before(piece.end))
    if first < end { letters.piece(first, end).trim_start(bin).trim_end(bin) } else { piece }
  })

  End(bin, pieces.joined(trimmed))
}

// Keeps the telling letters, and then the rest of their numbers, which are made of whole runs.
fn completing_runs(bins: [Text], room: Room) -> List<End?> {
  follow(telling.plan_each(bins, required: :letters, preferred: :numbers), bins, room)
}

// This is for bins that first differ in a run that's too long to show. Two may still read alike.
fn by_shortest_differences(bins: [Text], room: Room) -> List<End?> {
  codes = bins.map(bin => Code(bin))
  follow(
    codes.map(own => Plan.keeping(own.text, own.letters, own.places_to_keep(codes))),
    bins,
    room,
  )
}

// A bin as a row of parts in capitals, each a run of digits or one other letter, and where each
// begins.
data Code { text: Text, letters: Letters, parts: List<Text>, starts: List<Size> }

fn Code.new(text: Str) -> Code {
  claim result.text == text

  letters = Letters(text, :digit_runs)
  starts =
    List.filled_by(letters.count(), at => Size(at)).filter(at => not letters.splits_number(at))
  parts = starts.map(at => {
    part = letters.piece(at, letters.round_up(at + 1))
    menu.capitals(text[part.start..part.end])
  })

  Code { text, letters, parts, starts }
}

// Returns the positions of its first part, its last, and its shortest difference from each rival.
fn Code.places_to_keep(self, all: [Code]) -> List<Int> {
  rivals = all.filter(other => {
    other.parts.first() == @parts.first() and other.parts.last() == @parts.last()
  })

  var places: List<Int> = [0, @letters.round_down(@letters.count() - 1)]
  for rival in rivals {
    if @shortest_difference(rival) is some(place) { places.push(place) }
  }

  places
}

// Returns the position of the shortest part in which this bin differs from the other.
fn Code.shortest_difference(self, other: Code) -> Size? {
  differing = List.filled_by(@parts.size, i => i).filter(i => other.parts.get(i) != @parts[i])
  @starts[try differing.min_by(i => max(@parts[i].size, other.parts.get(i)?.size else 0))]
}
