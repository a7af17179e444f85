# nanospace

A signed 256-bit integer, and ship positions in nanometres whose distances compare exactly.
