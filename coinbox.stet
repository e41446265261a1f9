// A driver for a coin mechanism.

pub module

part mechanism

import ./change
import ./currency
import ./exit_sensor
import ./trace

pub type Sample = trace.Sample
pub type Threshold = trace.Threshold
pub type Features = trace.Features

pub type Currency = currency.Currency
pub type Denomination = currency.Denomination
pub type Value = currency.Value
pub type Window = currency.Window
pub type Teaching = currency.Teaching
pub type LearnError = currency.LearnError
pub type Match = currency.Match

pub type Amount = change.Amount
pub type Tube = change.Tube

pub type Beams = exit_sensor.Beams
