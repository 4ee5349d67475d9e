// Reads the words of a grid's body as shares.
part proofs/share_words

import masks
import ./shares { Shares }

// The word for a cell with no data, and its number if it is one.
pub type NoData { word: Text, number: F64? } where not word.bytes.any(byte => byte.is_space())
  claim identical(@number, @word.bytes.to_float())

pub fn NoData.new(word: Str) -> NoData { NoData { word, number: word.bytes.to_float() } }

// A word that isn't a share, by its offsets in the text.
pub data BadWord { start: Int, end: Int }

// What one word means. The fast code is proved to agree with this.
fn share_of(word: [u8], no_data: NoData) -> F64? {
  claim if result is some(share) { 0.0 <= share <= 1.0 }

  number = word.to_float()

  // Comparing the text too allows for nan, which some GIS programs write.
  if word == no_data.word.bytes or (number is not none and number == no_data.number) { return 0.0 }
  if number is some(share) and 0.0 <= share <= 1.0 { share } else { none }
}

spec fn starts_word(text: [u8], at: Int) -> Bool {
  0 <= at < text.size and not text[at].is_space() and (at == 0 or text[at - 1].is_space())
}

// Whether the first space or end of the text from `start` on is at `end`.
spec fn ends_word(text: [u8], start: Int, end: Int) -> Bool {
  0 <= start <= end <= text.size
    and (end == text.size or text[end].is_space())
    and every at in start..end { not text[at].is_space() }
}

spec fn words_before(text: [u8], end: Int) -> Int {
  claim 0 <= result <= max(end, 0)
  decreases end

  if end <= 0 {
    0
  } else {
    words_before(text, end - 1) + Int(starts_word(text, end - 1))
  }
}

// What the word that starts here means.
spec fn meaning_at(text: [u8], start: Int, no_data: NoData) -> F64? {
  opaque

  if 0 <= start <= text.size { share_of(text[start..word_end(text, start)], no_data) } else { none }
}

// Whether the shares are those of the words that start before `end`, in order.
spec fn are_read(found: Shares, text: [u8], end: Int, no_data: NoData) -> Bool {
  found.count() == words_before(text, end) and every start in 0..end {
    if starts_word(text, start) {
      meaning_at(text, start, no_data) == found.at_or_zero(words_before(text, start))
    }
  }
}

spec fn is_bad(bad: BadWord, text: [u8], no_data: NoData) -> Bool {
  starts_word(text, bad.start)
    and ends_word(text, bad.start, bad.end)
    and meaning_at(text, bad.start, no_data) is none
}

fn word_end(text: [u8], start: Int) -> Int {
  proved require 0 <= start <= text.size
  claim ends_word(text, start, result)

  start + (text[start..].find_where(byte => byte.is_space()) else text.size - start)
}

fn share_at(text: [u8], start: Int, end: Int, no_data: NoData) -> F64 {
  proved require starts_word(text, start), ends_word(text, start, end)
  claim if succeeds { meaning_at(text, start, no_data) == result }
  claim if fails bad { is_bad(bad, text, no_data) }

  share_of(text[start..end], no_data) else fail BadWord { start, end }
}

// Stands for a word that has to be parsed by itself.
const unusual: u8 = 255

// The hundredths in a word such as 1, 0.5 or 0.25 that starts with these bytes, of which none is a
// control character but whitespace. The subtractions wrap, so that what's below '0' comes out
// large.
inline fn usual_hundredths(first: u8, second: u8, third: u8, fourth: u8, fifth: u8) -> u8 {
  (units, tenths, last) = (first -% '0', third -% '0', fourth -% '0')
  has_tenths = (second == '.') & (tenths <= 9)
  has_last = has_tenths & (last <= 9)
  next = if has_last { fifth } else if has_tenths { fourth } else { second }
  decimals = (if has_tenths { tenths *% 10 } else { 0 }) +% (if has_last { last } else { 0 })
  value = if units == 0 { decimals } else if (units == 1) & (decimals == 0) { 100 } else { unusual }
  if next <= ' ' { value } else { unusual }
}

// Of each 64 bytes, the last four are only for looking ahead.
const stride = 60

// Has a bit for each of the 64 offsets from `at` where the word comes next, and then a space.
inline fn places_of(word: [u8], text: [u8], at: Int) -> u64 {
  proved require 0 <= at <= text.size
  claim every k in 0..64 {
    if has_bit(result, k) { is_word_at(word, text, at + k) }
  }

  after = text.slice(at + word.size, at + word.size + 64) else return 0
  var places = masks.bitmask_x64(k => after[k].is_space())
  for offset, byte in word {
    shifted = text[at + offset..at + offset + 64]
    places &= masks.bitmask_x64(k => shifted[k] == byte)
  }

  places
}

// Works out the hundredths of the words that have a bit in `starts`, by their offsets from `at`.
// Returns false if one isn't a whole number of them.
inline fn value_words(
  text: [u8],
  at: Int,
  starts: u64,
  no_data: NoData,
  no_data_hundredths: u8,
  edit worth: [u8; 65],
) -> Bool {
  proved require 0 <= at <= text.size - 68, has_no_controls(text, at), are_starts(starts, text, at)
  proved require no_data_hundredths == hundredths_for(no_data)
  claim if succeeds and result {
    every k in 0..stride {
      if has_bit(starts, k) { is_worth(text, at + k, no_data, worth[k]) }
    }
  }

  claim if fails bad { is_bad(bad, text, no_data) }

  block = text[at..at + 68]
  var usual = [u8(0); 64]
  for k in 0..64 {
    invariant every j in 0..k { usual[j] == usual_at(text, at + j) }

    usual[k] = usual_hundredths(block[k], block[k + 1], block[k + 2], block[k + 3], block[k + 4])
  }

  for k in 0..64 {
    invariant every j in 0..k { worth[j] == usual_worth(usual[j], no_data_hundredths) }

    worth[k] = if (usual[k] == unusual) | (usual[k] == no_data_hundredths) { 0 } else { usual[k] }
  }

  prove every k in 0..stride {
    if has_bit(starts, k) and (usual[k] != unusual or is_word_at(no_data.word, text, at + k)) {
      is_worth(text, at + k, no_data, worth[k])
    }
  } by {
    quick_word_is_right(text, at, k, no_data)
  }

  var others = starts & masks.bitmask_x64(k => usual[k] == unusual)

  if others != 0 { others &= ~places_of(no_data.word, text, at) }
  while others != 0 {
    invariant every k in 0..64 {
      if has_bit(others, k) { has_bit(starts, k) }
    }

    invariant every k in 0..stride {
      if has_bit(starts, k) and not has_bit(others, k) { is_worth(text, at + k, no_data, worth[k]) }
    }

    k = masks.first_set_bit(others)
    share = share_at(text, at + k, word_end(text, at + k), no_data)
    worth[k] = shares.hundredths_of(share) else return false
    others = masks.clear_first_set_bit(others)
  }

  true
}

// Copies the worth at each set bit to the next place from `count` on. Copying a fixed number, of
// which some are spare, avoids a branch that's hard to predict.
inline fn gather(starts: u64, worth: [u8; 65], count: Size, edit found: [u8]) {
  claim every index in 0..min(count, found.size) { found[index] == (old found)[index] }
  claim every k in 0..64 {
    if has_bit(starts, k) {
      count + bits_below(starts, k) < found.size
        and found[count + bits_below(starts, k)] == worth[k]
    }
  }

  var left = starts, to: Int = count
  spec var done = 0
  while left != 0 {
    edit next = found[to..to + 16]
    for k in 0..16 {
      invariant is_gathered(starts, left, done, worth, count, to + k, found)

      proof bits_below_grow(starts)
      proof next_bit(starts, left, done)
      next[k] = worth[masks.first_set_bit(left)]
      spec done = min(masks.first_set_bit(left) + 1, 64)
      left = masks.clear_first_set_bit(left)
    }

    to += 16
  }
}

// Reads words for as long as they're whole hundredths, a block at a time, but leaves the last few.
// Returns the offset at which to go on, which isn't inside a word.
simd fn leading_hundredths(text: [u8], no_data: NoData) -> (List<u8>, Int) {
  claim if succeeds {
    (found, rest) = result
    0 <= rest <= text.size
      and (rest == 0 or rest == text.size or text[rest - 1].is_space() or text[rest].is_space())
      and found.size == words_before(text, rest)
      and are_found(found, text, rest, no_data)
  }

  claim if fails bad { is_bad(bad, text, no_data) }

  no_data_hundredths = hundredths_for(no_data)
  var found = List.filled(text.size / 2 + 32, u8(0)), count = 0
  var at = 0, follows_space: u64 = 1

  // What a word is worth if it starts at each offset. The last is for when no word is left.
  var worth = [u8(0); 65]
  while at + 68 <= text.size {
    invariant 0 <= at <= text.size and follows_space == u64(at == 0 or text[at - 1].is_space())
    invariant count == words_before(text, at)
      and count <= found.size
      and are_found(found, text, at, no_data)

    block = text[at..at + 68]
    spaces = masks.bitmask_x64(k => block[k].is_space())
    if spaces != masks.bitmask_x64(k => block[k] <= ' ') { break }
    starts = starts_of(spaces, follows_space)
    if not value_words(text, at, starts, no_data, no_data_hundredths, edit worth) { break }
    spec before = found
    gather(starts, worth, count, edit found)
    proof block_is_found(before, found, text, at, starts, worth, no_data)
    count += starts.count_ones()
    follows_space = (spaces >> (stride - 1)) & 1
    at += stride
  }

  found.truncate(count)
  rest = if follows_space == 1 { at } else { word_end(text, at) }
  proof words_before_grow(text)
  (found, rest)
}

// A bit for each of the block's offsets where a word starts, but for the ones that look ahead.
inline fn starts_of(spaces: u64, follows_space: u64) -> u64 {
  proved require follows_space <= 1
  claim every k in 0..64 {
    has_bit(result, k)
      == (k < stride
        and not has_bit(spaces, k)
        and if k == 0 { follows_space == 1 } else { has_bit(spaces, k - 1) })
  }

  ~spaces & ((spaces <<% 1) | follows_space) & ((1 << stride) - 1)
}

fn hundredths_for(no_data: NoData) -> u8 { shares.hundredths_of(no_data.number else 0.0) else 0 }

pub fn parse(text: [u8], no_data: NoData) -> Shares fails BadWord {
  // There's one share for each word, in order, and it's what that word means by itself.
  claim if succeeds { are_read(result, text, text.size, no_data) }

  // It only fails by naming a word that isn't a share.
  claim if fails bad { is_bad(bad, text, no_data) }

  (hundredths, rest) = leading_hundredths(text, no_data)
  proof words_before_grow(text)
  var found = Shares.of_hundredths(hundredths), start = rest
  for end in rest..text.size + 1 {
    invariant rest <= start <= end and are_read(found, text, start, no_data)
    invariant every at in start..min(end, text.size) { not text[at].is_space() }
    invariant start == 0
      or start >= text.size
      or text[start - 1].is_space()
      or (start == end and text[start].is_space())
    invariant if end > text.size { start == end }

    if end < text.size and not text[end].is_space() { continue }
    if start < end { found.push(share_at(text, start, end, no_data)) }
    proof no_words_between(text, start + 1, end + 1)
    start = end + 1
  }

  found
}
