// Runs recursive rules over facts until nothing new follows, and says why each fact holds.

pub module

import ./engine/comparing
import ./engine/contest
import ./engine/derivation
import ./engine/evaluation
import ./engine/facts
import ./engine/problem
import ./engine/program
import ./engine/rules
import ./engine/solution

pub type Relation = rules.Relation
pub type Term = rules.Term
pub type Atom = rules.Atom
pub type Rule = rules.Rule
pub type Comparison = rules.Comparison
pub type Operator = comparing.Operator
pub type Way = comparing.Way
pub type Choice = rules.Choice
pub type Extreme = contest.Extreme

pub type Program = program.Program
pub type Facts = facts.Facts
pub type Solution = solution.Solution
pub type Work = evaluation.Work

pub type Derivation = derivation.Derivation
pub type Step = derivation.Step
pub type Fact = derivation.Fact
pub type Reason = derivation.Reason
pub type Inference = derivation.Inference

pub type Problem = problem.Problem
pub type ArityMismatch = problem.ArityMismatch
pub type UnboundTerm = problem.UnboundTerm
pub type BadComparison = problem.BadComparison
pub type Fault = problem.Fault
pub type BadChoice = problem.BadChoice
pub type NegationCycle = problem.NegationCycle
