// Solves one equation for many parameter sets at once.

pub module
