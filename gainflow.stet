// Maximizes what arrives through a network whose edges multiply what passes along them.

pub module

import ./src/fraction
import ./src/network as networks

pub type Fraction = fraction.Fraction
pub type Network = networks.Network
pub type NodeId = networks.NodeId
pub type EdgeId = networks.EdgeId
pub type Edge = networks.Edge
pub type InputError = networks.InputError
