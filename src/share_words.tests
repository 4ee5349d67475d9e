import random

type Outcome = shares(List<F64>) | bad(List<u8>)

fn plain_outcome(text: [u8], no_data: Str) -> Outcome {
  var found = List<F64>()
  for word in text.words() {
    number = word.to_float()
    if word == no_data.bytes or (number is not none and number == no_data.to_float()) {
      found.push(0.0)
    } else if number is some(share) and 0.0 <= share <= 1.0 {
      found.push(share)
    } else {
      return :bad(word.list())
    }
  }

  :shares(found)
}

fn outcome(text: [u8], no_data: Str) -> Outcome {
  found = parse(text, NoData(no_data)) catch bad { return :bad(text[bad.start..bad.end].list()) }
  :shares(found.list())
}

const spellings: List<Text> = [
  "0", "1", "1.0", ".5", "+0.5", "-0", "5e-1", "0.25000", "0.250000000",
]

const oddities: List<Text> = [
  "0.125",
  "0.2500000001",
  "1.01",
  "-9999",
  "-9999.0",
  "nan",
  "\u{0}",
  "0.5\u{b}",
  "0\u{1}1",
  "é",
]

const gaps: List<Text> = [" ", " ", " ", " ", "\n", "\r\n", "\t", "\u{c}", "    "]

test "the words are read as they would be one at a time" (seed: u32) {
  var rng = random.new(seed), text = ""
  no_data = rng.choice(["-9999", "nan", "0.5", "0\u{1}1", "é"]) else panic("there are five")
  odd_chance = rng.choice([0.0, 0.003, 0.03]) else panic("there are three")
  for _ in 0..rng.below(400) {
    text.add(gaps[rng.below(gaps.size)])
    if rng.chance(odd_chance) {
      text.add(oddities[rng.below(oddities.size)])
    } else if rng.chance(0.3) {
      text.add(if rng.chance(0.3) { no_data } else { spellings[rng.below(spellings.size)] })
    } else {
      text.add("{F64(rng.below(101)) / 100.0}")
    }
  }

  expect outcome(text, no_data) == plain_outcome(text, no_data)
  expect outcome(text.trim(), no_data) == plain_outcome(text, no_data)
}

test "every short word of likely bytes is read as it would be by itself" {
  (bytes, no_data) = ("019./: ", each("-9999", "1", "0.1"))
  for number in 0..bytes.size.pow(5) {
    word = [0, 1, 2, 3, 4].map(place => bytes[number / bytes.size.pow(place) % bytes.size])
    hundredths = usual_hundredths(word[0], word[1], word[2], word[3], word[4])
    if hundredths == unusual { continue }
    text = concat([word.cut(' ').0, " 1".repeat(40)])
    expect outcome(text, no_data) == plain_outcome(text, no_data)
    expect word.has(' ') and word.cut(' ').0.to_float() == F64(hundredths) / 100.0
  }
}

test "a word isn't taken for no data because it starts or ends like that" {
  text = "-9999 {each("-99990", "--9999", "-999", "-9999\u{b}")} " + "1 ".repeat(50)
  expect outcome(text, "-9999") is :bad(_)
}
