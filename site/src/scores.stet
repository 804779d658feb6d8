// A hunt's score is the dives that it took beyond its par, so a lower one is better.
import ./game { Game }

pub fn score(game: Game, par: Int) -> Int { Int(game.dives) - par }

pub fn in_words(score: Int) -> Text {
  if score == 0 { return "on par" }
  "{score.abs()} {if score < 0 { "under" } else { "over" }} par"
}

test in_words {
  -2 => "2 under par"
  0  => "on par"
  3  => "3 over par"
}
