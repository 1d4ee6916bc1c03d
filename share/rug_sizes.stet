// The rugs that a host can choose from.
import ./knots { Dye }
import ./limits { loom_count }

// Each row has `stretch_count` stretches, so singing them separately takes three times that many
// lines, and `max_lines` is always fewer.
pub table RugSize | title: Str | width: Size | dye_count: Size | stretch_count: Size
    | hint_count: Size | max_lines: Size {
  doormat | "Doormat"       | 11 | 3 | 4 | 4 | 9
  runner  | "Runner"        | 14 | 4 | 5 | 4 | 11
  palace  | "Palace carpet" | 18 | 5 | 6 | 4 | 12
}

pub fn RugSize.dyes(self) -> List<Dye> { copy Dye.all[..@dye_count] }

pub fn RugSize.perfect_score(self) -> Int { loom_count * @width }
