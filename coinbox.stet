// A driver for a coin mechanism.

pub module

import ./trace

pub type Sample = trace.Sample
pub type Features = trace.Features
