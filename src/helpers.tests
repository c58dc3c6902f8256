import ./fraction { Fraction }
import ./numbers

pub fn number(text: Str) -> Fraction {
  numbers.parse(text) else panic("the test's number is valid")
}
