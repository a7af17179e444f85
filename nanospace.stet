// Ship positions in nanometres, whose distances compare exactly.

pub module
