# wornflash

Hides a greeting as wear on a simulated flash chip, and develops it by timing which cells flip first.
