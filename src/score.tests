fn is_accepted(text: Str) -> Bool { json.try_decode<Score>(text) is not none }

const snare: Str = `{"limb":"left_hand","instrument":"snare"}`

fn with_notes(notes: [Str]) -> Text { `{"beats":[[` + notes.join(",") + "]]}" }

test "a note has no priority and isn't essential, unless it says so" {
  score = json.decode<Score>(with_notes([snare]))
  expect score.beats[0][0] == Note { limb: :left_hand, instrument: "snare" }
  expect score.beats[0][0].priority == 0 and not score.beats[0][0].is_essential
}

test "a beat uses each limb and each instrument once" {
  expect is_accepted(with_notes([snare, `{"limb":"right_hand","instrument":"ride"}`]))
  expect not is_accepted(with_notes([snare, `{"limb":"left_hand","instrument":"ride"}`]))
  expect not is_accepted(with_notes([snare, `{"limb":"right_hand","instrument":"snare"}`]))
}

fn with_rests(rests: Size) -> Text { `{"beats":[` + "[],".repeat(rests) + "[{snare}]]}" }

test "a score has a note, and at most 512 beats" {
  expect not is_accepted(`{"beats":[]}`) and not is_accepted(`{"beats":[[],[]]}`)
  expect is_accepted(with_rests(511)) and not is_accepted(with_rests(512))
}

test is_instrument_name {
  "practice_pad_2" => true
  ""               => false
  "Snare"          => false
  "hi hat"         => false
  "a".repeat(32)   => true
  "a".repeat(33)   => false
}

fn substitutes_for(instruments: Size, choices: Size) -> List<Substitute> {
  List.filled_by(instruments * choices, i => Substitute {
    from: "drum_{i / choices}",
    to: "pad_{i}",
  })
}

test "substitutes are limited in all, and for each instrument" {
  expect are_few_enough(substitutes_for(8, 8), max_substitutes_per_instrument)
  expect not are_few_enough(substitutes_for(1, 9), max_substitutes_per_instrument)
  expect not are_few_enough(substitutes_for(65, 1), max_substitutes_per_instrument)
}

test "a standing list has at most 64 entries, and 4 for each instrument" {
  expect StandingList.of(substitutes_for(16, 4)) is not none
  expect StandingList.of(substitutes_for(1, 5)) is none
  expect StandingList.of(substitutes_for(65, 1)) is none
}

fn with_own_substitutes_only(instruments: List<Text>) -> Text {
  "\{\"beats\":[[{snare}]],\"own_substitutes_only\":{json.encode(instruments)}}"
}

test "a score keeps at most 32 instruments to its own substitutes" {
  expect is_accepted(with_own_substitutes_only(List.filled_by(32, i => "drum_{i}")))
  expect not is_accepted(with_own_substitutes_only(List.filled_by(33, i => "drum_{i}")))
  expect not is_accepted(with_own_substitutes_only(["Hi Hat"]))
}

test "an instrument isn't its own substitute" {
  expect json.try_decode<Substitute>(`{"from":"snare","to":"pad"}`) is not none
  expect json.try_decode<Substitute>(`{"from":"snare","to":"snare"}`) is none
}
