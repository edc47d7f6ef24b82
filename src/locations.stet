// Fits a page's bins into the room that each has for ordinary letters, so that no two read the
// same or show part of a number.
import ./ends { End }
import ./wrapping { Room, Wrapped }

// A bin that's shown whole may have an ellipsis of its own, so no cut may spell one.
fn can_show(cut: End, bins: [Text], room: Room) -> Bool {
  room.holds(cut.shown) and not bins.has(cut.shown)
}

pub fn fit(bins: [Text], room: Room) -> List<Wrapped> {
  // **Own bin.** Whatever is cut, each place on the page shows pieces of its own bin.
  claim result.size == bins.size and every i, own in result { own.end.text == bins[i] }

  page = shortened(bins, room).map(end => Wrapped(end, room))

  // Two bins may differ only by a space, which is lost if their lines break there.
  hides_a_space = page.any(a => page.any(b => a.lines == b.lines and a.end.shown != b.end.shown))
  if not hides_a_space { return page }

  exact = Room { ..room, splits_words: true }
  shortened(bins, exact).map(end => Wrapped(end, exact))
}

// The ways to cut a page again with fewer split runs of digits, from the most helpful.
type Remedy = drop_runs | complete_runs | other_differences

// A cut is only given up for one that splits fewer runs and still reads like no other.
fn shortened(bins: [Text], room: Room) -> List<End> {
  claim ends.stand_for(result, bins)
  claim every i, bin in bins {
    if room.holds(bin) { result[i].shown == bin }
  }

  var page = distinct_cuts(bins, room)
  for remedy in Remedy.all {
    if page.all(end => end.count_split_runs() == 0) { break }

    others = remedy.apply(bins, room)
    for i, own in others {
      [end] = own else continue
      if room.holds(bins[i]) or not can_show(end, bins, room) or ends.is_unclear(others, i) {
        continue
      }

      if end.count_split_runs() >= page[i].count_split_runs() { continue }

      earlier = replace(edit page[i], end)
      if ends.is_unclear(page.map(cut => [cut]), i) { page[i] = earlier }
    }
  }

  page
}

// A bin gets no end if there's no room for it.
fn Remedy.apply(self, bins: [Text], room: Room) -> List<List<End>> {
  claim result.size == bins.size and every i, own in result { own.all(end => end.text == bins[i]) }

  most = room.most_letters()
  match self {
    // A run may be all that tells a bin from a rival, so such a bin waits for the next remedy.
    :drop_runs => bins.map(bin => {
      rivals = bins.count(other => ends.outline(other, :letters) == ends.outline(bin, :letters)) - 1
      if rivals > 0 { [] } else { [without_middle(bin, room).without_split_runs()] }
    })

    // A number is made of whole runs.
    :complete_runs => ends.tell_apart(
      bins.map(bin => [bin]),
      :letters,
      :numbers,
      most,
      (_, own) => can_show(own[0], bins, room),
    )
    :other_differences =>
      ends.tell_apart_briefly(bins, most, (_, own) => can_show(own[0], bins, room))
  }
}

// These cuts take no notice of digits, so they need the least room.
fn distinct_cuts(bins: [Text], room: Room) -> List<End> {
  claim ends.stand_for(result, bins)
  claim every i, bin in bins {
    if room.holds(bin) { result[i].shown == bin }
  }

  usual = bins.map(bin => without_middle(bin, room))
  if not ends.is_any_unclear(usual.map(end => [end])) { return usual }

  told = ends.tell_apart(
    bins.map(bin => [bin]),
    :letters,
    :letters,
    room.most_letters(),
    (_, own) => { can_show(own[0], bins, room) },
  )

  // With no room even for the telling letters, a bin shows what fits.
  List.filled_by(bins.size, i => {
    if told[i] is [end] and not room.holds(bins[i]) { end } else { usual[i] }
  })
}

// Keeps as much of the start and the end as there's room for.
fn without_middle(bin: Str, room: Room) -> End {
  claim result.text == bin

  if room.holds(bin) { return End.whole(bin) }

  counts = List.filled_by(room.most_letters(), i => i + 1)
  most = counts.partition_point(kept => room.holds(ends.shorten(bin, :letters, kept).shown))
  ends.shorten(bin, :letters, most)
}
