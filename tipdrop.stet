// Finds the height at which a flat, round or conical tip first touches a model made of triangles.

pub module

import ./geometry
import ./problem
import ./tip as tips

pub type Point = geometry.Point
pub type Position = geometry.Position
pub type Triangle = geometry.Triangle
pub type Tip = tips.Tip
pub type Problem = problem.Problem
