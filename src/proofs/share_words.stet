// Why the vector code reads each word as `share_of` does.
part of share_words

proof fn words_before_grow(text: [u8]) {
  claim every end in 0..text.size + 2 {
    every start in 0..end {
      words_before(text, start) + Int(starts_word(text, start)) <= words_before(text, end)
    }
  }
}

proof fn no_words_between(text: [u8], start: Int, end: Int) {
  require 0 <= start <= end, every at in start..end { not starts_word(text, at) }
  claim words_before(text, end) == words_before(text, start)
}

spec fn is_worth(text: [u8], start: Int, no_data: NoData, hundredths: u8) -> Bool {
  hundredths <= 100 and meaning_at(text, start, no_data) == F64(hundredths) / 100.0
}

// Whether the list begins with the hundredths of the words that start before `end`.
spec fn are_found(found: [u8], text: [u8], end: Int, no_data: NoData) -> Bool {
  every start in 0..end {
    if starts_word(text, start) {
      words_before(text, start) < found.size
        and is_worth(text, start, no_data, found[words_before(text, start)])
    }
  }
}

spec fn has_no_controls(text: [u8], at: Int) -> Bool {
  0 <= at <= text.size - 64 and every k in at..at + 64 { (text[k] <= ' ') == text[k].is_space() }
}

spec fn are_starts(starts: u64, text: [u8], at: Int) -> Bool {
  every k in 0..64 {
    has_bit(starts, k) == (k < stride and starts_word(text, at + k))
  }
}

spec fn is_word_at(word: [u8], text: [u8], at: Int) -> Bool {
  0 <= at < text.size - word.size
    and text[at + word.size].is_space()
    and every j in 0..word.size { text[at + j] == word[j] }
}

spec fn usual_at(text: [u8], at: Int) -> u8 {
  if not 0 <= at < text.size - 4 { return unusual }
  usual_hundredths(text[at], text[at + 1], text[at + 2], text[at + 3], text[at + 4])
}

spec fn usual_worth(usual: u8, no_data_hundredths: u8) -> u8 {
  if usual == unusual or usual == no_data_hundredths { 0 } else { usual }
}

// The prover can't run the library's parser of floats, so the build runs it on each usual word.
type Spelling { word: List<u8>, hundredths: u8 }
  claim is_spelled(@word, @hundredths) and has_digits_of(@word, @hundredths)

fn is_spelled(word: [u8], hundredths: u8) -> Bool {
  share = F64(hundredths) / 100.0
  word.to_float() == share and shares.hundredths_of(share) == hundredths
}

spec fn has_digits_of(word: [u8], hundredths: u8) -> Bool {
  1 <= word.size <= 4
    and word[0] == '0' + hundredths / 100
    and (word.size < 2 or word[1] == '.')
    and (word.size < 3 or word[2] == '0' + hundredths / 10 % 10)
    and (word.size < 4 or word[3] == '0' + hundredths % 10)
}

fn Spelling.new(hundredths: u8, size: Size) -> Spelling {
  require 1 <= size <= 4

  (units, tenths, last) = (hundredths / 100, hundredths / 10 % 10, hundredths % 10)
  word = ['0' + units, '.', '0' + tenths, '0' + last][..size].list()
  if not is_spelled(word, hundredths) { panic("the library reads a share in another way") }
  Spelling { word, hundredths }
}

const with_no_decimals = List.filled_by(2, k => Spelling(u8(100 * k), 1))
const with_one_decimal = List.filled_by(11, k => Spelling(u8(10 * k), 3))
const with_two_decimals = List.filled_by(101, k => Spelling(u8(k), 4))

proof fn spelling_means(spelling: Spelling, word: [u8], no_data: NoData) {
  spec hundredths = spelling.hundredths

  require word.size == spelling.word.size, has_digits_of(word, hundredths), hundredths <= 100

  claim share_of(word, no_data) == F64(usual_worth(hundredths, hundredths_for(no_data))) / 100.0

  prove word == spelling.word
  prove word.to_float() == F64(hundredths) / 100.0
  if hundredths > 0 and no_data.number is some(number) and number == F64(hundredths) / 100.0 {
    prove number > 0.0
    prove identical(number, F64(hundredths) / 100.0)
    prove hundredths_for(no_data) == hundredths
  }

  prove if word == no_data.word.bytes { no_data.number == F64(hundredths) / 100.0 }
}

proof fn usual_word_is_right(text: [u8], at: Int, no_data: NoData) {
  spec usual = usual_at(text, at)

  require 0 <= at < text.size - 4, usual != unusual
  require every k in at..at + 5 { (text[k] <= ' ') == text[k].is_space() }

  claim is_worth(text, at, no_data, usual_worth(usual, hundredths_for(no_data)))

  spec size = if text[at + 1] != '.' { 1 } else if text[at + 3].is_digit() { 4 } else { 3 }
  spec word = text[at..at + size]
  prove has_digits_of(word, usual)
  if size == 1 {
    spelling_means(with_no_decimals[usual / 100], word, no_data)
  } else if size == 3 {
    spelling_means(with_one_decimal[usual / 10], word, no_data)
  } else {
    prove with_two_decimals[usual].hundredths == usual
      and with_two_decimals[usual].word.size == size
    spelling_means(with_two_decimals[usual], word, no_data)
  }
}

// A word that's usual, or is the one for no data, needs no parsing.
proof fn quick_word_is_right(text: [u8], at: Int, k: Int, no_data: NoData) {
  spec usual = usual_at(text, at + k)

  require has_no_controls(text, at), 0 <= k < stride

  claim if usual != unusual or is_word_at(no_data.word, text, at + k) {
    is_worth(text, at + k, no_data, usual_worth(usual, hundredths_for(no_data)))
  }

  if usual != unusual { usual_word_is_right(text, at + k, no_data) }
}

spec fn bits_below(mask: u64, end: Int) -> Int {
  claim 0 <= result <= max(end, 0)
  decreases end

  if end <= 0 { 0 } else { bits_below(mask, end - 1) + Int(has_bit(mask, end - 1)) }
}

proof fn bits_below_grow(mask: u64) {
  claim every end in 0..65 {
    every k in 0..end {
      bits_below(mask, k) + Int(has_bit(mask, k)) <= bits_below(mask, end)
    }
  }
}

proof fn ones_are_bits(mask: u64, end: Int) {
  require 0 <= end < 64
  claim (mask & ((u64(1) << end) - 1)).count_ones() == bits_below(mask, end)
  decreases end

  if end > 0 {
    ones_are_bits(mask, end - 1)
    prove (mask & ((u64(1) << end) - 1)).count_ones()
      == (mask & ((u64(1) << (end - 1)) - 1)).count_ones() + Int(has_bit(mask, end - 1))
  }
}

// The bits below `done` have been copied, `left` has the others, and `to` is the next place.
spec fn is_gathered(
  starts: u64,
  left: u64,
  done: Int,
  worth: [u8; 65],
  count: Int,
  to: Int,
  found: [u8],
) -> Bool {
  0 <= done <= 64
    and count >= 0
    and (every k in 0..64 { has_bit(left, k) == (k >= done and has_bit(starts, k)) })
    and to >= count + bits_below(starts, done)
    and (left == 0 or to == count + bits_below(starts, done))
    and every k in 0..done {
      if has_bit(starts, k) {
        count + bits_below(starts, k) < found.size
          and found[count + bits_below(starts, k)] == worth[k]
      }
    }
}

proof fn next_bit(starts: u64, left: u64, done: Int) {
  spec next = masks.first_set_bit(left)

  require 0 <= done <= 64,
    every k in 0..64 { has_bit(left, k) == (k >= done and has_bit(starts, k)) }

  claim done <= next and bits_below(starts, next) == bits_below(starts, done)

  prove every k in done..next + 1 { bits_below(starts, k) == bits_below(starts, done) }
}

proof fn block_is_found(
  before: [u8],
  found: [u8],
  text: [u8],
  at: Int,
  starts: u64,
  worth: [u8; 65],
  no_data: NoData,
) {
  spec count = words_before(text, at)

  require 0 <= at <= text.size - 68,
    are_starts(starts, text, at),
    are_found(before, text, at, no_data)
  require count <= found.size,
    found.size == before.size,
    every index in 0..count { found[index] == before[index] }
  require every k in 0..stride {
    if has_bit(starts, k) { is_worth(text, at + k, no_data, worth[k]) }
  }

  require every k in 0..64 {
    if has_bit(starts, k) {
      count + bits_below(starts, k) < found.size
        and found[count + bits_below(starts, k)] == worth[k]
    }
  }

  claim count + starts.count_ones() == words_before(text, at + stride)
  claim words_before(text, at + stride) <= found.size
  claim are_found(found, text, at + stride, no_data)

  words_before_grow(text)
  prove every k in 0..stride + 1 { words_before(text, at + k) == count + bits_below(starts, k) }
  prove every k in 0..stride + 1 { count + bits_below(starts, k) <= found.size }
  prove starts & ((u64(1) << stride) - 1) == starts
  ones_are_bits(starts, stride)
  prove every start in at..at + stride {
    if starts_word(text, start) {
      has_bit(starts, start - at)
        and words_before(text, start) == count + bits_below(starts, start - at)
    }
  }
}
