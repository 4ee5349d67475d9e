// Reads the words of a grid's body as shares.
import masks
import ./shares { Shares }

// The word for a cell with no data, and its number if it is one.
pub type NoData { word: Text, number: F64? }

pub fn NoData.new(word: Str) -> NoData { NoData { word, number: word.to_float() } }

// A word that isn't a share, by its offsets in the text.
pub data BadWord { start: Int, end: Int }

fn word_end(text: [u8], start: Int) -> Int {
  start + (text[start..].find_where(byte => byte.is_space()) else text.size - start)
}

fn share_at(text: [u8], start: Int, end: Int, no_data: NoData) -> F64 {
  word = text[start..end]
  number = word.to_float()

  // Comparing the text too allows for nan, which some GIS programs write.
  if word == no_data.word.bytes or (number is not none and number == no_data.number) { return 0.0 }
  if number is some(share) and 0.0 <= share <= 1.0 { return share }
  fail BadWord { start, end }
}

// Stands for a word that has to be parsed by itself.
const unusual: u8 = 255

// The hundredths in a word such as 1, 0.5 or 0.25 that starts with these bytes, of which none is a
// control character but whitespace. The subtractions wrap, so that what's below '0' comes out
// large.
inline fn usual_hundredths(first: u8, second: u8, third: u8, fourth: u8, fifth: u8) -> u8 {
  (units, tenths, last) = (first -% '0', third -% '0', fourth -% '0')
  has_tenths = (second == '.') & (tenths <= 9)
  has_last = has_tenths & (last <= 9)
  next = if has_last { fifth } else if has_tenths { fourth } else { second }
  decimals = (if has_tenths { tenths *% 10 } else { 0 }) +% (if has_last { last } else { 0 })
  value = if units == 0 { decimals } else if (units == 1) & (decimals == 0) { 100 } else { unusual }
  if next <= ' ' { value } else { unusual }
}

// Of each 64 bytes, the last four are only for looking ahead.
const stride = 60

// Has a bit for each of the 64 offsets from `at` where the word comes next, and then a space.
inline fn places_of(word: [u8], text: [u8], at: Int) -> u64 {
  after = text.slice(at + word.size, at + word.size + 64) else return 0
  var places = masks.bitmask_x64(k => after[k].is_space())
  for offset, byte in word {
    shifted = text[at + offset..at + offset + 64]
    places &= masks.bitmask_x64(k => shifted[k] == byte)
  }

  places
}

// Reads words for as long as they're whole hundredths, a block at a time, but leaves the last few.
// Returns the offset at which to go on, which isn't inside a word.
simd fn leading_hundredths(text: [u8], no_data: NoData) -> (List<u8>, Int) {
  no_data_hundredths = shares.hundredths_of(no_data.number else 0.0) else 0
  var found = List.filled(text.size / 2 + 32, u8(0)), count = 0
  var at = 0, follows_space: u64 = 1

  // What a word is worth if it starts at each offset. The last is for when no word is left.
  var worth = [u8(0); 65]
  while at + 68 <= text.size {
    block = text[at..at + 68]
    spaces = masks.bitmask_x64(k => block[k].is_space())
    if spaces != masks.bitmask_x64(k => block[k] <= ' ') { break }
    var usual = [u8(0); 64]
    for k in 0..64 {
      usual[k] = usual_hundredths(block[k], block[k + 1], block[k + 2], block[k + 3], block[k + 4])
    }

    for k in 0..64 {
      worth[k] = if (usual[k] == unusual) | (usual[k] == no_data_hundredths) { 0 } else { usual[k] }
    }

    var starts = ~spaces & ((spaces <<% 1) | follows_space) & ((1 << stride) - 1)
    var others = starts & masks.bitmask_x64(k => usual[k] == unusual)
    if others != 0 { others &= ~places_of(no_data.word, text, at) }
    while others != 0 {
      k = masks.first_set_bit(others)
      share = share_at(text, at + k, word_end(text, at + k), no_data)
      worth[k] = shares.hundredths_of(share) else break
      others = masks.clear_first_set_bit(others)
    }

    if others != 0 { break }

    // Copying a fixed number, of which some are spare, avoids a branch that's hard to predict.
    var to = count
    count += starts.count_ones()
    while starts != 0 {
      edit next = found[to..to + 16]
      for k in 0..16 {
        next[k] = worth[masks.first_set_bit(starts)]
        starts = masks.clear_first_set_bit(starts)
      }

      to += 16
    }

    follows_space = (spaces >> (stride - 1)) & 1
    at += stride
  }

  found.truncate(count)
  (found, if follows_space == 1 { at } else { word_end(text, at) })
}

pub fn parse(text: [u8], no_data: NoData) -> Shares fails BadWord {
  (hundredths, rest) = leading_hundredths(text, no_data)
  var found = Shares.of_hundredths(hundredths), start = rest
  for end in rest..=text.size {
    if end < text.size and not text[end].is_space() { continue }
    if start < end { found.push(share_at(text, start, end, no_data)) }
    start = end + 1
  }

  found
}
