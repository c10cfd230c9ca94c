// Lists the largest band that's allowed. That takes about two minutes, so the gate doesn't run it.
import bessel { Argument }

fn main() -> u8 {
  modes = bessel.modes(:rigid, Argument.parse("2826.7743"), 9)
  last = modes.last() else panic("the band has modes")
  found = "{modes.size} modes, up to ({last.order}, {last.number}) {last.zero}"
  Console.print(found)
  u8(found != "1000000 modes, up to (1425, 305) 2826.774250509")
}
