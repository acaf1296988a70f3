// Runs recursive rules over facts until nothing new follows, and says why each fact holds.

pub module

import ./engine/problem
import ./engine/program
import ./engine/rules

pub type Relation = rules.Relation
pub type Term = rules.Term
pub type Atom = rules.Atom
pub type Rule = rules.Rule

pub type Program = program.Program

pub type Problem = problem.Problem
pub type ArityMismatch = problem.ArityMismatch
pub type UnboundTerm = problem.UnboundTerm
pub type NegationCycle = problem.NegationCycle
