// The bus that a driver provides, such as I2C or SPI.

pub module

// Each call is one transfer, of registers at consecutive addresses. A transfer that doesn't answer
// `:done` may have moved any part of its values. The provider sets its own time limits.
pub port Bus {
  read(address: u32, edit values: [u32]) within forever -> done | failed
  write(address: u32, values: [u32]) within forever -> done | failed
}
