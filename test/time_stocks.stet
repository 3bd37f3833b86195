// Times the calls that take parts out of a stock. The timings share a program, since each program
// is proved by itself, which takes minutes.
import ./timings/filling
import ./timings/long_keys
import ./timings/moving

fn main() {
  filling.verify()
  moving.verify()
  long_keys.verify()
}
