// A plain model of which saves stay. It sees every save that was ever made, by its position, and
// calls none of the program's code, so that one slip can't change both.
import printf

// Returns the positions of the saves that aren't empty.
pub fn real_saves(texts: [Text]) -> List<Int> {
  List.filled_by(texts.size, at => Int(at)).filter(at => not texts[at].is_blank())
}

// Returns the position of the last save in this one's run of real saves with the same text.
pub fn last_repeat(texts: [Text], first: Int) -> Int {
  var last = first
  for at in first..texts.size {
    if texts[at] == texts[first] { last = at } else if not texts[at].is_blank() { break }
  }

  last
}

// The saves that always stay.
pub fn must_survive(texts: [Text]) -> List<Int> {
  starts = declines_in(texts).filter(decline => decline.is_gradual or decline.is_going_on)
  Set.of(landmarks(texts) + starts.map(decline => decline.start)).keys().sorted()
}

// Those that stay for a single step, or as the newest. It compares every save with every earlier
// one. A draft's lines are all different.
pub fn landmarks(texts: [Text]) -> List<Int> {
  var real = List<(Int, Set<Str>)>(), positions = List<Int>()
  for at, text in texts {
    if not text.is_blank() { real.push((at, Set.of(text.lines()))) }
  }

  for index, (at, this) in real {
    (_, next) = real.get(index + 1) else {
      positions.push(at)
      break
    }

    lost = this.difference(next).size
    drop = bytes_in(this) - bytes_in(next)
    is_large_deletion = lost >= 20
      or (lost >= 3 and lost >= this.size.ceil_div(4))
      or drop >= max(1000, bytes_in(this).ceil_div(4))
    step = distance(this, next)
    is_abandoned = step > 0 and real[..index].any(((_, earlier)) => {
      gap = distance(earlier, next)
      gap == 0 or (2 * gap <= step and gap + 3 <= step)
    })

    if is_large_deletion or is_abandoned { positions.push(at) }
  }

  positions
}

fn bytes_in(lines: Set<Str>) -> Int { lines.keys().sum(line => line.size) }

fn distance(a: Set<Str>, b: Set<Str>) -> Int { a.difference(b).size + b.difference(a).size }

// `start` is a position among all the saves, and `top` is that save's lines or text size.
pub data Decline {
  start: Int,
  is_in_bytes: Bool,
  top: Int,
  lowest: Int,
  is_gradual: Bool = false,
  is_going_on: Bool = true,
}

// Declines in lines come before those in text size.
pub fn declines_in(texts: [Text], least_lines: Int = 20) -> List<Decline> {
  var found = List<Decline>()
  real = real_saves(texts)
  for is_in_bytes in [false, true] {
    amounts = real.map(at => texts[at].lines().sum(line => if is_in_bytes { line.size } else { 1 }))
    var declines = List<Decline>()
    for at, amount in amounts {
      if edit declines.last() is some(decline) and decline.is_going_on {
        rise = if is_in_bytes { 250 } else { 5 }
        decline.is_going_on = amount < decline.top and amount - decline.lowest < rise
        decline.lowest = min(decline.lowest, amount)
        if decline.is_going_on { continue }
      }

      if amounts.get(at + 1) is some(next)
          and next < amount
          and (amount > 1000 or not is_in_bytes) {
        declines.push(Decline { start: real[at], is_in_bytes, top: amount, lowest: amount })
      }
    }

    found.append(declines)
  }

  for edit decline in found {
    depth = decline.top - decline.lowest
    decline.is_gradual = if decline.is_in_bytes {
      depth >= max(1000, decline.top.ceil_div(4))
    } else {
      depth >= min(least_lines, max(3, decline.top.ceil_div(4)))
    }
  }

  found
}

// Returns the labels that declines give, by the position of the save.
pub fn decline_labels(texts: [Text], least_lines: Int) -> Map<Int, Text> {
  declines = declines_in(texts, least_lines)
  var labels = Map<Int, Text>()
  for decline in declines {
    if decline.is_going_on {
      labels[decline.start] = "undecided: the piece has shrunk since this save"
    }
  }

  for decline in reverse declines {
    if not decline.is_gradual { continue }
    depth = decline.top - decline.lowest
    lost = if decline.is_in_bytes {
      "{printf.format_size(depth, :decimal)} of {printf.format_size(decline.top, :decimal)}"
    } else {
      "{depth.with_commas()} of {decline.top.with_commas()} lines"
    }

    labels[decline.start] = "before a gradual deletion: {lost} then lost"
  }

  for at in landmarks(texts) { _ = labels.swap_remove(at) }
  labels
}

// The saves that --keep-last keeps. It counts back through `readable`, which has none in place of
// each save that has been deleted or can't be opened.
pub fn last_saves(readable: [Text?], count: Int) -> List<Int> {
  var found = List<Int>(), later: Text? = none
  for at in reverse 0..readable.size {
    text = readable[at] else continue
    if text.is_blank() or text == later { continue }
    if found.size < count { found.push(at) }
    later = text
  }

  found
}
