// Runs the checks in one of this folder's modules, for the script in test/ that has its name.
//
// They share a program because each program is proved by itself, which takes minutes.
import ./arithmetic
import ./filling
import ./gathering
import ./listing
import ./long_keys
import ./moving
import ./probing
import ./sharding

type Subject = arithmetic | filling | gathering | listing | long_keys | moving | probing | sharding

fn subject() -> Subject? {
  [name] = Env.args() else return none
  Subject.from_name(name)
}

fn main() {
  match subject() else panic("name one of {Subject.all}") {
    :arithmetic => arithmetic.verify()
    :filling => filling.verify()
    :gathering => gathering.verify()
    :listing => listing.verify()
    :long_keys => long_keys.verify()
    :moving => moving.verify()
    :probing => probing.verify()
    :sharding => sharding.verify()
  }
}
