// wornflash: a birthday card that's written as wear on a simulated flash chip.
import ./chip

fn main() {}
