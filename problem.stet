// Why a call was refused.

pub type Problem = bad_radius | bad_angle

pub Problem is Shown {
  fn text(self) -> Text {
    match self {
      :bad_radius => "a tip's radius has to be from 1e-50 to 1e50"
      :bad_angle => "a cone's angle has to be from 1e-48 to 180 degrees"
    }
  }
}
