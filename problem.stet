// Why a call was refused.

// A bad triangle or position comes with its index in the list that was given.
pub type Problem =
  | bad_radius
  | bad_angle
  | bad_triangle(Size)
  | bad_position(Size)
  | bad_sampling
  | too_many_samples(Size)
  | bad_setting(Setting)
  | floor_above_top
  | bad_enlarged_radius
  | bad_travel_height
  | bad_waypoint(Size, Size)  // The path's index, and then the waypoint's.
  | accuracy_too_fine(F64)    // With the finest that's allowed.
  | too_many_points(Size)
  | resolution_too_fine(F64)  // With the finest that's allowed.
  | accuracy_under_four_steps
  | depth_under_one_step
  | waypoint_too_far(Size, F64)  // With the furthest that's allowed.

// The numbers in a cut's settings.
pub type Setting = top | floor | depth | allowance | accuracy | clearance | resolution

table range_of(setting: Setting) -> Str {
  :top or :floor                                   => "from -1e25 to 1e25"
  :allowance                                       => "from 0 to 1e25"
  :depth or :accuracy or :clearance or :resolution => "above 0, and at most 1e25"
}

pub Problem is Shown {
  fn text(self) -> Text {
    match self {
      :bad_radius => "a tip's radius has to be from 1e-25 to 1e25"
      :bad_angle => "a cone's angle has to be from 1e-23 to 180 degrees"
      :bad_triangle(index) => "triangle {index} has a coordinate that isn't from -1e25 to 1e25"
      :bad_position(index) => "position {index} has a coordinate that isn't from -1e25 to 1e25"
      :bad_sampling => "step, max_change and min_step have to be above 0"
      :too_many_samples(limit) => "the path needs more than max_samples, which is {limit}"
      :bad_setting(setting) => "the {setting} has to be {range_of(setting)}"
      :floor_above_top => "the floor is above the top"
      :bad_enlarged_radius => "the tip's radius plus the allowance is beyond 1e25"
      :bad_travel_height => "the travel height is beyond 1e25"
      :bad_waypoint(path, index) =>
        "path {path}, waypoint {index} has a coordinate that isn't from -1e25 to 1e25"
      :accuracy_too_fine(finest) =>
        "the accuracy has to be at least {finest}, which is 1,000 times the tolerance"
      :too_many_points(limit) => "the cut needs more than max_points, which is {limit}"
      :resolution_too_fine(finest) =>
        "the resolution has to be at least {finest}, which is 1,000 times the tolerance"
      :accuracy_under_four_steps => "the accuracy has to be at least four times the resolution"
      :depth_under_one_step => "the depth has to be at least the resolution"
      :waypoint_too_far(index, limit) =>
        "waypoint {index} has a coordinate beyond ±{limit}, so rounding could hide the model"
    }
  }
}
