import ./lineups { versus }

const title = "<title>The Cowlick That Stayed"

fn with_title_ending_at(size: Int) -> Text { "<svg{title.pad_start(size - 4)}" }

test is_replay {
  "<svg{title}"                          => true
  with_title_ending_at(1000)             => true
  concat(["<svg>{title}", [0xff]])       => true
  with_title_ending_at(1001)             => false
  ""                                     => false
  "<svg"                                 => false
  title                                  => false
  " <svg>{title}"                        => false
  "\u{feff}<svg>{title}"                 => false
  "<SVG>{title}"                         => false
  "<svg><title>The Cowlick That</title>" => false
}

test "what's drawn counts as a replay" {
  expect is_replay(draw(matches.play(versus(:esther, :doodle), 1)))
}
