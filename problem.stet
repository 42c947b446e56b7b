// Why a call was refused.

// A bad triangle or position comes with its index in the list that was given.
pub type Problem =
  | bad_radius
  | bad_angle
  | bad_triangle(Size)
  | bad_position(Size)
  | bad_sampling
  | too_many_samples(Size)
  | too_many_points(Size)

pub Problem is Shown {
  fn text(self) -> Text {
    match self {
      :bad_radius => "a tip's radius has to be from 1e-25 to 1e25"
      :bad_angle => "a cone's angle has to be from 1e-23 to 180 degrees"
      :bad_triangle(index) => "triangle {index} has a coordinate that isn't from -1e25 to 1e25"
      :bad_position(index) => "position {index} has a coordinate that isn't from -1e25 to 1e25"
      :bad_sampling => "step, max_change and min_step have to be above 0"
      :too_many_samples(limit) => "the path needs more than max_samples, which is {limit}"
      :too_many_points(limit) => "the cut needs more than max_points, which is {limit}"
    }
  }
}
