// Finds the height at which a flat, round or conical tip first touches a model made of triangles.

pub module

import ./cutting
import ./features
import ./geometry
import ./model
import ./passes
import ./problem
import ./tip as tips

pub type Point = geometry.Point
pub type Position = geometry.Position
pub type Triangle = geometry.Triangle
pub type Tip = tips.Tip
pub type Problem = problem.Problem
pub type Model = model.Model
pub type Contact = model.Contact
pub type Feature = features.Feature
pub type Corner = features.Corner
pub type Edge = features.Edge
pub type Sampling = model.Sampling
pub type Sample = model.Sample
pub type Cutting = cutting.Cutting
pub type Setting = problem.Setting
pub type Move = passes.Move
pub type Motion = passes.Motion
