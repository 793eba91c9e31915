// Turns a graph of conclusions and their reasons into a numbered argument that a person can read.

pub module

import ./src/derivation
import ./src/problem

pub type Derivation = derivation.Derivation
pub type Block = derivation.Block
pub type Problem = problem.Problem
pub type Mention = problem.Mention
