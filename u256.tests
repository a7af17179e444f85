// For the tests of the modules that work on U256s. A model takes an array, with the lowest limb
// first.

pub fn of_limbs(x: [u64; 4]) -> U256 { U256 { limb0: x[0], limb1: x[1], limb2: x[2], limb3: x[3] } }

pub fn to_limbs(x: U256) -> [u64; 4] { [x.limb0, x.limb1, x.limb2, x.limb3] }
