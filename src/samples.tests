// Programs and pieces that several modules' tests use.
import ./program { Program, Segment }

// Each tuple is a segment's rate, temperature and hold.
pub fn program_of(segments: [(Int, Int, Int)]) -> Program {
  Program.from_segments(segments.map(((rate, celsius, hold)) => Segment { rate, celsius, hold }))
    else panic("the segments are out of order")
}

// A stoneware glaze firing. It takes 130, 400 and 140 minutes for its three segments.
pub fn glaze() -> Program { program_of([(60, 120, 30), (150, 1120, 0), (60, 1220, 40)]) }
