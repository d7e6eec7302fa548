// Maximizes what arrives through a network whose edges multiply what passes along them.

pub module

import ./src/fraction

pub type Fraction = fraction.Fraction
