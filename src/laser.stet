// The light that the fringes are made with. All lengths are in nanometers.

pub type Wavelength = F64 where 400.0 <= it <= 1100.0, "must be from 400 to 1100"

// The default laser for frames, and the only one that's simulated.
pub const helium_neon: Wavelength = 632.8

// A fringe is half a wavelength of glass, since the light crosses each error twice.
pub inline fn fringe_of(wavelength: Wavelength) -> F64 { wavelength / 2.0 }

pub const helium_neon_fringe = fringe_of(helium_neon)
