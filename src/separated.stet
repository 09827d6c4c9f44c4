// Lemmas about values that are joined by a separator, and later split and trimmed.

// Not empty, and with no whitespace at either end.
pub spec fn is_trimmed(text: [u8]) -> Bool {
  text.size > 0 and not is_whitespace(text[0]) and not is_whitespace(text[text.size - 1])
}

spec fn is_whitespace(byte: u8) -> Bool { byte is ' ' | '\t' | '\n' | '\r' | 12 }

// Splitting and trimming leave this value as it is.
pub spec fn is_item(text: [u8], separator: u8) -> Bool {
  is_trimmed(text) and not text.has(separator)
}

pub proof fn trims_back(text: [u8]) {
  require is_trimmed(text)

  claim text.trim() == text and (" " + text).trim() == text
}

pub proof fn splits_back(items: [[u8]], separator: u8, gap: [u8]) {
  require items.size > 0, every item in items { is_item(item, separator) }
  require separator != ' ', gap == "" or gap == " "
  decreases items.size

  spec parts = items.join([separator] + gap).parts(separator)
  claim parts.size == items.size and every i in 0..items.size { parts[i].trim() == items[i] }

  last = items[items.size - 1]
  trims_back(last)
  if items.size > 1 {
    earlier = items[..items.size - 1]
    splits_back(earlier, separator, gap)
    parts_join(earlier.join([separator] + gap), separator, gap + last)
  }
}

// A list can itself be an item, under another separator.
pub proof fn joins_into_item(items: [[u8]], between: [u8], separator: u8) {
  require items.size > 0, every item in items { is_item(item, separator) }
  require not between.has(separator)
  decreases items.size

  claim is_item(items.join(between), separator) and items.join(between)[0] == items[0][0]

  if items.size > 1 { joins_into_item(items[..items.size - 1], between, separator) }
}

pub proof fn joins_no_longer(items: [[u8]], longer: [[u8]], between: [u8]) {
  require items.size == longer.size, every i, item in items { item.size <= longer[i].size }
  decreases items.size

  claim items.join(between).size <= longer.join(between).size

  if items.size > 1 {
    joins_no_longer(items[..items.size - 1], longer[..items.size - 1], between)
  }
}

// Where a word that begins `second` is, once `first + gap + second` has been trimmed.
pub spec fn offset_after(first: [u8], gap: [u8]) -> Int {
  first.size - spaces_from(first, 0) + gap.size
}

pub proof fn survives_trim(first: [u8], gap: [u8], second: [u8], word_size: Int) {
  require first.trim() != "", 0 < word_size <= second.size, not is_whitespace(second[word_size - 1])

  spec whole = (first + gap + second).trim()
  spec at = offset_after(first, gap)
  claim at > gap.size and at + word_size <= whole.size
  claim whole[at - gap.size..at] == gap and whole[at..at + word_size] == second[..word_size]
}

// Splitting a text into lines leaves this one as it is, and it isn't blank.
pub spec fn is_line(text: [u8]) -> Bool { is_item(text, '\n') }

pub proof fn lines_append(first: [u8], second: [u8]) {
  require first == "" or first.ends_with("\n")
  decreases first.size

  claim (first + second).line_list() == first.line_list() + second.line_list()

  if first != "" { lines_append(first[first.find_or_end('\n') + 1..], second) }
}

pub proof fn lines_split_back(lines: [[u8]]) {
  require lines.size > 0, every line in lines { is_line(line) }
  decreases lines.size

  claim (lines.join("\n") + "\n").line_list() == lines
  claim lines.join("\n").starts_with(lines[0])

  if lines.size > 1 { lines_split_back(lines[..lines.size - 1]) }
}

pub proof fn is_in_a_part(text: [u8], separator: u8, byte: u8) {
  require text.has(byte), byte != separator
  decreases text.size

  claim any part in text.parts(separator) { part.has(byte) }

  end = text.find_or_end(separator)
  if not text[..end].has(byte) { is_in_a_part(text[end + 1..], separator, byte) }
}

pub proof fn is_not_trimmed_off(text: [u8], byte: u8) {
  claim if text.has(byte) and not is_whitespace(byte) { text.trim().has(byte) }
}

// Text with no separator in it lands in one part, between the ends of its neighbors.
pub proof fn parts_around(before: [u8], middle: [u8], after: [u8], separator: u8) {
  require not middle.has(separator)
  decreases before.size

  spec first = before.parts(separator)
  spec last = after.parts(separator)
  claim (before + middle + after).parts(separator)
    == first[..first.size - 1] + [first[first.size - 1] + middle + last[0]] + last[1..]

  end = before.find_or_end(separator)
  if end < before.size {
    parts_around(before[end + 1..], middle, after, separator)
    parts_join(before[..end], separator, before[end + 1..] + middle + after)
  } else {
    next = after.find_or_end(separator)
    if next < after.size {
      parts_join(before + middle + after[..next], separator, after[next + 1..])
    }
  }
}

// If each part is going to be trimmed, trimming the whole first changes nothing.
pub proof fn trim_keeps_parts(text: [u8], separator: u8) {
  require not is_whitespace(separator)
  decreases text.size

  spec parts = text.parts(separator)
  spec kept = text.trim().parts(separator)
  claim kept.size == parts.size and every i, part in parts { kept[i].trim() == part.trim() }

  if text.size > 0 and is_whitespace(text[0]) {
    trim_keeps_parts(text[1..], separator)
    parts_around("", text[..1], text[1..], separator)
    drops_a_space(text[0], text[1..])
    drops_a_space(text[0], text[1..].parts(separator)[0])
  } else if text.size > 0 and is_whitespace(text[text.size - 1]) {
    rest = text[..text.size - 1]
    trim_keeps_parts(rest, separator)
    parts_around(rest, text[text.size - 1..], "", separator)
    drops_a_space(text[text.size - 1], rest)
    drops_a_space(text[text.size - 1], rest.parts(separator)[rest.parts(separator).size - 1])
  }
}

proof fn drops_a_space(space: u8, text: [u8]) {
  require is_whitespace(space)

  claim ([space] + text).trim() == text.trim() and (text + [space]).trim() == text.trim()
}
