// What several views need to know about a call, so that each is worked out in one way.
import ../../src/board { Board, Progress }
import ../../src/line { Place }

// This is the call's stage, unless its day has passed while it was open.
pub type Phase = check_in | calling | lapsed | closed

pub fn phase_of(board: Board) -> Phase {
  if board.has_lapsed { return :lapsed }
  match board.progress.stage {
    :check_in => :check_in
    :calling => :calling
    :closed => :closed
  }
}

pub fn who_is_up(board: Board) -> Place? {
  copy try board.line.first_where(place => place.standing is :up)
}

// As in "2 of 5".
pub fn filled_of_all(progress: Progress) -> Text {
  "{progress.filled} of {progress.filled + progress.open}"
}
