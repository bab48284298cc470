// Sources that a user could write.
import reservoir { Source }

pub type Script = List<u64> where it.size > 0

// Gives these numbers over and over, however unlikely they are, and counts the calls.
pub data Scripted { numbers: Script, calls: Int = 0 }

pub Scripted is Source {
  fn next_bits(edit self) -> u64 {
    @calls += 1
    @numbers[(@calls - 1) % @numbers.size]
  }
}

// Random numbers that give the shortest and longest gaps, and the lowest and highest tickets.
pub table Luck | bits: u64 {
  lowest       | 0
  middling     | 0x8000_0000_0000_0000
  highest      | 0xffff_ffff_ffff_ffff
}
