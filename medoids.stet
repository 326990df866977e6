// Groups items around representatives that are drawn from the items themselves (k-medoids).

pub module

import ./problem

pub type Problem = problem.Problem
