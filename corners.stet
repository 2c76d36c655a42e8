// Rounds or bevels the corners of an outline made of lines and arcs.

pub module

import ./edges
import ./outlines

pub type Point = edges.Point
pub type Edge = edges.Edge
pub type Cut = outlines.Cut
pub type Vertex = outlines.Vertex
pub type Outline = outlines.Outline
pub type Problem = outlines.Problem
pub type Fault = outlines.Fault
