// What one run of the command makes, which is a single mat or a pack, and its files' contents.
import ./answers
import ./hints { HintCount, hinted_cuts }
import ./key
import ./lanes
import ./maker { Mat }
import ./mat
import ./pack { Pack }

pub type Batch = single(Mat) | pack(Pack)

pub fn Batch.is_giveaway(self) -> Bool {
  match self {
    :single(made) => lanes.is_giveaway(made.puzzle)
    :pack(_) => false  // A Pack can't hold one.
  }
}

pub fn Batch.draw_mats(self, hints: HintCount?) -> Text {
  match self {
    :single(made) => mat.svg(made.order, made.puzzle.pizza, hint: hinted_cuts(made.puzzle, hints))
    :pack(chosen) => chosen.mats_html(hints)
  }
}

pub fn Batch.draw_keys(self) -> Text {
  match self {
    :single(made) => key.svg(made.order, made.puzzle)
    :pack(chosen) => chosen.keys_html()
  }
}

pub fn Batch.draw_answers(self) -> Text {
  match self {
    :single(_) => panic("--answers is refused without --pack")
    :pack(chosen) => answers.svg(chosen)
  }
}
