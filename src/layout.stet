// Where a table has its currents, and in what unit.
import ./number { Places }

// `places` is how many of a current's decimal places make whole picoamps.
pub table Unit | symbol: Str | places: Places {
  amps         | "A"         | 12
  milliamps    | "mA"        | 9
  microamps    | "uA"        | 6
  nanoamps     | "nA"        | 3
  picoamps     | "pA"        | 0
}

pub data Layout { current_column: Text, current_unit: Unit }
