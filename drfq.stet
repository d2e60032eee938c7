// Dominant resource fair queueing for a processor, a disk and a graphics engine.

pub module

import ./core/resources

pub type Resource = resources.Resource
pub type Ticks = resources.Ticks
pub type Demand = resources.Demand
pub type Usage = resources.Usage
pub type Weight = resources.Weight
pub type Weights = resources.Weights
pub type VirtualTime = resources.VirtualTime
