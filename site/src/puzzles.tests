// A link holds only a carol's number, so that number has to give the same puzzle for ever. If a
// test here fails, links that people have already shared now lead somewhere else. Don't paste in
// the new answer: undo the change, or give the new carols numbers that weren't in use.
import codec
import sha256 { sha256 }
import ./carol { Number, compose }
import ./score { Tally, best_route }
import ./transcript { transcript }

// One fingerprint for `count` carols, whose numbers are `step` apart.
fn fingerprint(first: Number, count: Int, step: Int) -> Text {
  lines = List.filled_by(count, at => first + at * step).flat_map(it => transcript(compose(it)))
  codec.hex(sha256(lines.join("\n"))[..8])
}

test "carol 9 has the voices and the words that it always had" {
  lines = transcript(compose(9))
  expect lines[..9] == [
    "The Holly Bridge Carol, in a minor key",
    "Bram 44-53 breath 3",
    "Otto 46-59 breath 10",
    "Hugh 50-60 breath 7",
    "Tom 55-68 breath 12",
    "Maud 57-66 breath 9",
    "Edie 62-72 breath 8",
    "Nell 64-78 breath 6",
    "Pip 68-80 breath 4",
  ]
  expect lines[9].starts_with("tonic 72: 0+2:75/0m[Eight ] 2+2:74/10[of ] 4+2:72/8[us ] ")
}

// The first carol, the tests' own and the last, then the first hundred, and a hundred far apart.
test fingerprint {
  1, 1, 1        => "7cf2c2d1ed29a77f"
  9, 1, 1        => "0cadc62f6c501551"
  99_999, 1, 1   => "9e14672fa7f5b114"
  1, 100, 1      => "952f54ed607d0759"
  1000, 100, 997 => "17627795271134b4"
}

// The third star is part of the puzzle too, and a change to the harmony would move it.
fn best_tally(number: Number) -> Tally { best_route(compose(number)).tally }

test best_tally {
  1      => Tally { lost: 0, moved: 0, full_chords: 167 }
  2      => Tally { lost: 0, moved: 0, full_chords: 166 }
  3      => Tally { lost: 0, moved: 0, full_chords: 168 }
  7      => Tally { lost: 0, moved: 0, full_chords: 165 }
  31_416 => Tally { lost: 0, moved: 0, full_chords: 165 }
  99_999 => Tally { lost: 0, moved: 0, full_chords: 166 }
}
