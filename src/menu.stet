// One shift's menu: the items in alphabetical order, and the labeled buttons for any range of them.
// Nothing changes a Menu once it's made.
import unicode
import ./labels { Label }
import ./orders { Order }
import ./ranges { Demand, Range }
import ./stock { Item }

// `keys[i]` is the name of `items[i]` as it's sorted and labeled.
pub type Menu {
  pub readonly order: Order,
  pub readonly items: List<Item>,
  pub readonly keys: List<Text>,
  pub readonly demand: Demand,
}
  claim @items.size > 0 and @items.size == @keys.size == @demand.item_count()
  claim labels.are_in_order(@keys, @order)
  claim @demand.totals[0] == 0
  claim every i, item in @items { @demand.between(i, i + 1) == item.lookups + 1 }
  // **Own key.** An item is sorted and labeled by its own name.
  claim every i, item in @items { is_key_of(@keys[i], item.name) }
  // **No name twice.**
  claim every j in 0..@items.size {
    every i in 0..j { @items[i].name != @items[j].name }
  }

// Whether the key is the name in capitals, with or without its spelling after it.
pub spec fn is_key_of(key: Str, name: Str) -> Bool {
  key == capitals(name) or key.bytes == capitals(name).bytes + "  (" + name.bytes + ")"
}

pub table Problem  | message: LogLine {
  no_items         | "there are no items"
  repeated_name    | "two items have the same name"
  too_many_lookups | "there are too many lookups to count"
}

Problem is Shown {
  fn text(self) -> LogLine { @message }
}

pub fn Menu.new(items: [Item], order: Order = :by_letter) -> Menu {
  // No item is lost or repeated.
  claim if succeeds {
    result.items.size == items.size and every item in items { result.items.has(item) }
  }

  claim if succeeds { is_permutation(result.items, items) }
  claim if succeeds { result.order == order }

  if items.is_empty() { fail Problem.no_items }

  var entries = keyed(items)
  match order {
    :by_letter => entries.sort_by(entry => entry.key[..])  // A key is its own rank, with no copy.
    :by_size => entries.sort_by(entry => order.rank(entry.key))
  }

  keys = entries.map(entry => entry.key)
  for i in 1..keys.size {
    if keys[i - 1] == keys[i] { fail Problem.repeated_name }
  }

  prove every i in 1..keys.size {
    order.ranked(keys[i - 1].bytes) != order.ranked(keys[i].bytes)
  } by {
    orders.ranks_tell_names_apart(order, keys[i - 1].bytes, keys[i].bytes)
    orders.ranks_tell_names_apart(order, keys[i].bytes, keys[i - 1].bytes)
  }

  prove every j in 0..keys.size {
    every i in 0..j {
      not order.ranked(keys[j].bytes).less(order.ranked(keys[i].bytes))
    }
  }

  sorted = entries.map(entry => entry.item)
  demand = Demand.new(sorted.map(item => item.lookups)) catch _ { fail Problem.too_many_lookups }
  Menu { order, items: sorted, keys, demand }
}

data Entry { key: Text, item: Item }

// Names that differ only in capitals or accents, as "10 mΩ" and "10 MΩ" do, have their spelling
// added to their keys. No name has two spaces in a row, so such a key can't be another item's.
fn keyed(items: [Item]) -> List<Entry> {
  claim result.size == items.size and every i, item in items { result[i].item == item }
  claim every entry in result { is_key_of(entry.key, entry.item.name) }
  claim every a in result {
    every b in result {
      if a.item.name == b.item.name { a.key == b.key }
    }
  }

  var entries = items.map(item => Entry { key: capitals(item.name), item })
  var uses = Map<Text, Int>()
  for entry in entries { uses.increment(entry.key) }
  for edit entry in entries {
    if uses.get(entry.key) != some(1) { entry.key.add("  ({entry.item.name})") }
  }

  entries
}

// Returns the text in capitals, with the accents taken off the letters A to Z.
pub fn capitals(text: Str) -> Text {
  var plain = "", follows_plain_letter = false
  for char in unicode.nfd(text).chars {
    if follows_plain_letter and char is '\u{300}'..='\u{36f}' { continue }
    capital = unicode.upper_char(char)
    plain.push_char(capital)
    follows_plain_letter = capital is 'A'..='Z'
  }

  unicode.nfc(plain)
}

// Returns the start of a name's key as it's shown. The capital of the micro sign and of the Greek
// mu looks like M, so each is small again. The key keeps the capital, which decides its order, and
// any spelling in brackets is left as it is.
pub fn with_small_mus(key_start: Str, name: Str) -> Text {
  // Only the two bytes of a capital mu change, so every position in the key means what it did.
  claim result.size == key_start.size
  claim every i, byte in key_start.bytes { result[i] == byte or byte is 0xce | 0x9c }

  var shown = copy key_start.bytes, at = 0
  for char in name.chars {
    if char is not '\u{b5}' | '\u{3bc}' | '\u{39c}' { continue }
    at += key_start.bytes[at..].find_bytes("\u{39c}") else break
    small = if char == '\u{b5}' { "\u{b5}" } else { "\u{3bc}" }
    shown[at] = small[0]
    shown[at + 1] = small[1]
    at += 2
  }

  shown.into_text() else panic("each mu has two bytes")
}

// The names, their counts and the order decide the buttons. A refresh changes none of those.
pub fn Menu.is_arranged_as(self, other: Menu) -> Bool {
  @order == other.order and @items.size == other.items.size and every i, item in @items {
    item.name == other.items[i].name and item.lookups == other.items[i].lookups
  }
}

// **New bins.** Each item has all of those that it's stocked in, in their order, and no others. One
// that isn't stocked keeps its own, just those are gone, and nothing else has changed.
pub spec fn Menu.is_refreshed_from(self, earlier: Menu, stocked: Menu) -> Bool {
  @order == earlier.order and @items.size == earlier.items.size and every i, item in @items {
    item.name == earlier.items[i].name
      and item.lookups == earlier.items[i].lookups
      and (every listed in stocked.items { listed.name != item.name or item.bins == listed.bins })
      and item.is_gone == (every listed in stocked.items { listed.name != item.name })
      and (item.bins == earlier.items[i].bins or not item.is_gone)
  }
}

// Gives each item its bins in `stocked`, or marks it as gone if it has none there. New names and
// counts aren't taken, since they would move items to other buttons.
pub fn Menu.refreshed_from(self, stocked: Menu) -> Menu {
  claim result.is_refreshed_from(self, stocked)

  bins = Map.of(stocked.items, item => (Text(item.name), item.bins))
  Menu {
    ..self,
    items: @items.map(item => {
      Item { ..item, bins: bins.get(item.name) else item.bins, is_gone: not bins.has(item.name) }
    }),
  }
}

// Returns how many items have gone or come back, or have other bins or the same in another order.
pub fn Menu.count_changed_since(self, earlier: Menu) -> Size {
  proved require @is_arranged_as(earlier)

  claim (result == 0) == (@items == earlier.items)

  var changed = 0
  for i, item in @items {
    if item != earlier.items[i] { changed += 1 }
  }

  changed
}

pub fn Menu.count_names_shared_with(self, other: Menu) -> Size {
  names = Set.of(other.items.map(item => Text(item.name)))
  @items.count(item => names.has(item.name))
}

pub fn Menu.everything(self) -> Range { Range { start: 0, end: @items.size } }

pub data Button { range: Range, label: Label }

pub fn Menu.shown_key(self, item: Size) -> Text { with_small_mus(@keys[item], @items[item].name) }

pub fn Menu.shown_label(self, button: Button) -> Label {
  Label {
    ..button.label,
    from: with_small_mus(button.label.from, @items[button.range.start].name),
    to: with_small_mus(button.label.to, @items[button.range.end - 1].name),
  }
}

// Returns the buttons that are shown once the choice has been narrowed to `whole`.
pub fn Menu.buttons(self, whole: Range) -> List<Button> {
  require whole.end <= @items.size

  claim result.size == min(whole.size(), ranges.button_count)
  claim result.map(button => button.range) == @demand.divide(whole)

  // A label's ends are how its own first and last keys begin.
  claim every button in result {
    button.range.end <= whole.end
      and button.label.from.bytes.is_prefix_of(@keys[button.range.start].bytes)
      and button.label.to.bytes.is_prefix_of(@keys[button.range.end - 1].bytes)
  }

  // **Whole numbers.** A label is read in the menu's order, and its ends don't stop inside a
  // number.
  claim every button in result {
    button.label.order == @order
      and @order.is_edge(@keys[button.range.start].bytes, button.label.from.size)
      and @order.is_edge(@keys[button.range.end - 1].bytes, button.label.to.size)
  }

  // **The right button.** An item falls under the label of the button that leads to it, and under
  // no other.
  claim every button in result {
    every item in whole.start..whole.end {
      button.label.covers(@keys[item]) == button.range.has(item)
    }
  }

  // **No overlap.** No name at all falls under two labels.
  claim every j in 0..result.size {
    every i in 0..j {
      every name: Text {
        not result[i].label.covers(name) or not result[j].label.covers(name)
      }
    }
  }

  parts = @demand.divide(whole)
  buttons = parts.map(range => Button { range, label: Label.of(@keys, @order, whole, range) })

  prove every button in buttons {
    every item in whole.start..whole.end {
      button.label.covers(@keys[item]) == button.range.has(item)
    }
  } by {
    labels.labels_lead_to_their_items(@keys, whole, button.range, button.label, item)
  }

  prove every j in 0..buttons.size {
    every i in 0..j {
      every name: Text {
        not buttons[i].label.covers(name) or not buttons[j].label.covers(name)
      }
    }
  } by {
    labels.labels_never_overlap(
      @keys,
      whole,
      parts[i],
      buttons[i].label,
      parts[j],
      buttons[j].label,
      name,
    )
  }

  buttons
}
