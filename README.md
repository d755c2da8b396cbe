# Inside a Shock Absorber
A library, called from C, that steps the oil chambers, valves and gas cushion of a damper.
